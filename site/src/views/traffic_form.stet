// The few numbers that describe the owner's term, daily traffic and backup. Each is taken when its
// field is left, or at Enter, so the page never bills a number that's half typed.
import ../refusals
import ../rules/backup { Schedule, max_gigabytes }
import ../rules/growth { Growth, first_held }
import ../rules/term { MonthCount }
import ../rules/units { max_mbps }
import ../state { change_backup, change_daily }
import ../words
import ./entry_fields { NumberField, TimeField }

pub view TermForm() {
  fn set_length(length: MonthCount) {
    if state.set_length(length) { return }
    refusals.show("Term: It has to end by December 9999.")
  }

  <section class="panel">
    <h2>"The contract"</h2>
    <div class="fields">
      <NumberField
        label="Term"
        unit="months"
        number={state.term.length}
        on.change={set_length(value)}
      />
      <p class="note">"The arrows at the top move its first month."</p>
    </div>
  </section>
}

pub view DailyForm() {
  live daily = state.traffic.daily
  live growth = state.traffic.daily_growth

  <section class="panel">
    <h2 class="keyed daily">"Daily traffic"</h2>
    <div class="fields">
      <NumberField
        label="Weekday peak"
        unit="Mbps"
        number={@daily.weekday_peak}
        on.change={change_daily(it => it.weekday_peak = value)}
      />
      <NumberField
        label="Weekend peak"
        unit="Mbps"
        number={@daily.weekend_peak}
        on.change={change_daily(it => it.weekend_peak = value)}
      />
      <NumberField
        label="Quietest"
        unit="Mbps"
        number={@daily.quiet}
        on.change={change_daily(it => it.quiet = value)}
      />
      <TimeField
        label="Busiest at"
        minute={@daily.busiest_at}
        on.change={change_daily(it => it.busiest_at = value)}
      />
      <NumberField
        label="Varies by"
        unit="± %"
        number={@daily.variation}
        on.change={change_daily(it => it.variation = value)}
      />
      <GrowthField
        label="Traffic growth"
        growth={@growth}
        on.change={state.set_daily_growth(value)}
      />
    </div>
    <Held
      what="The weekday peak"
      typed={@daily.weekday_peak}
      growth={@growth}
      limit={max_mbps}
      unit="Mbps"
    />
    <Held
      what="The weekend peak"
      typed={@daily.weekend_peak}
      growth={@growth}
      limit={max_mbps}
      unit="Mbps"
    />
    <Held
      what="The quietest rate"
      typed={@daily.quiet}
      growth={@growth}
      limit={max_mbps}
      unit="Mbps"
    />
    if @daily.quiet > min(@daily.weekday_peak, @daily.weekend_peak) {
      <p class="note warning">"A peak is below the quietest rate, so it's drawn as a dip."</p>
    }
  </section>
}

pub view BackupForm() {
  live backup = state.traffic.backup
  live growth = state.traffic.backup_growth
  live largest = state.largest_backup
  live takes = if state.does_backup_vary {
    "At its largest, {@largest.gigabytes.with_commas()} GB, it takes {words.duration(@largest.minutes())}"
  } else {
    "It takes {words.duration(@largest.minutes())}"
  }

  <section class="panel">
    <h2 class="keyed backup">"Nightly backup"</h2>
    <div class="fields">
      <NumberField
        label="Size"
        unit="GB"
        number={@backup.gigabytes}
        on.change={change_backup(it => it.gigabytes = value)}
      />
      <TimeField
        label="Starts at"
        minute={@backup.schedule.start}
        on.change={state.reschedule(Schedule { ..@backup.schedule, start: value })}
      />
      <NumberField
        label="Speed"
        unit="Mbps"
        number={@backup.schedule.speed}
        on.change={state.reschedule(Schedule { ..@backup.schedule, speed: value })}
      />
      <NumberField
        label="Fastest possible"
        unit="Mbps"
        number={@backup.top_speed}
        on.change={change_backup(it => it.top_speed = value)}
      />
      <GrowthField
        label="Backup growth"
        growth={@growth}
        on.change={state.set_backup_growth(value)}
      />
    </div>
    <Held
      what="The size"
      typed={@backup.gigabytes}
      growth={@growth}
      limit={max_gigabytes}
      unit="GB"
    />
    if state.faults.has(:too_fast) {
      <p class="note warning">
        "This speed is faster than the {@backup.top_speed.with_commas()} Mbps that's possible. It's billed as typed."
      </p>
    }
    if @backup.gigabytes == 0 {
      <p class="note">"There's no backup."</p>
    } else if state.faults.has(:over_a_day) {
      <p class="note warning">"{@takes}, so each run overlaps the next, and they add up."</p>
    } else {
      <p class="note">
        "{@takes}, and ends at {words.clock(@backup.schedule.start + @largest.minutes())}."
      </p>
    }
    <WindowFields/>
  </section>
}

view WindowFields() {
  fn refuse(label: Str) {
    refusals.show("{label}: The window can't open and close at the same time.")
  }

  <label class="switch">
    <input
      type="checkbox"
      role="switch"
      checked={state.backup_window is not none}
      on.change={state.switch_window(checked)}
    />
    "Backup window"
  </label>
  if state.backup_window is some(window) {
    <div class="fields">
      <TimeField
        label="Opens at"
        minute={window.opens}
        on.change={if not state.move_window(opens: value) { refuse("Opens at") }}
      />
      <TimeField
        label="Closes at"
        minute={window.closes}
        on.change={if not state.move_window(closes: value) { refuse("Closes at") }}
      />
    </div>
    if state.faults.has(:outside_window(window)) {
      <p class="note warning">
        "Your schedule is {words.outside(window, state.largest_backup, state.does_backup_vary)}."
      </p>
    }
  }
}

view GrowthField(label: Str, growth: Growth, on.change: Growth) {
  <NumberField
    label={label}
    unit="% a month"
    number={growth}
    misread="Enter a percentage from -20 to 20, with at most one decimal."
    is_signed={true}
    on.change={on.change(value)}
  />
}

// Says when a number that grows stops at its limit.
view Held(what: Str, typed: Size, growth: Growth, limit: Size, unit: Str) {
  live held_at = first_held(typed, growth, state.term.length, limit)

  if @held_at is some(at) {
    <p class="note warning">
      "{what} would pass the limit of {limit.with_commas()} {unit} in {words.month(state.term.month(at))}, so it stays there."
    </p>
  }
}
