// The few numbers that describe the owner's term, daily traffic and backup. Each is taken when its
// field is left, or at Enter, so the page never bills a number that's half typed.
import widgets/toasts
import ../rules/backup { Schedule }
import ../rules/term { MonthCount }
import ../state { change_backup, change_daily }
import ../words
import ./controls { TimeField }
import ./number_field { NumberField }

pub view TermForm() {
  fn set_length(length: MonthCount) {
    if state.set_length(length) { return }
    toasts.show("Term: It has to end by December 9999.", kind: :error, duration: 10s)
  }

  <section class="panel">
    <h2>"The contract"</h2>
    <div class="fields">
      <NumberField
        label="Term"
        unit="months"
        number={state.term.length}
        on.change={set_length(value)}
      />
      <p class="note">"The arrows at the top move its first month."</p>
    </div>
  </section>
}

pub view DailyForm() {
  live daily = state.traffic.daily

  <section class="panel">
    <h2 class="keyed daily">"Daily traffic"</h2>
    <div class="fields">
      <NumberField
        label="Weekday peak"
        unit="Mbps"
        number={@daily.weekday_peak}
        on.change={change_daily(it => it.weekday_peak = value)}
      />
      <NumberField
        label="Weekend peak"
        unit="Mbps"
        number={@daily.weekend_peak}
        on.change={change_daily(it => it.weekend_peak = value)}
      />
      <NumberField
        label="Quietest"
        unit="Mbps"
        number={@daily.quiet}
        on.change={change_daily(it => it.quiet = value)}
      />
      <TimeField
        label="Busiest at"
        minute={@daily.busiest_at}
        on.change={change_daily(it => it.busiest_at = value)}
      />
      <NumberField
        label="Varies by"
        unit="± %"
        number={@daily.variation}
        on.change={change_daily(it => it.variation = value)}
      />
    </div>
    if @daily.quiet > min(@daily.weekday_peak, @daily.weekend_peak) {
      <p class="note warning">"A peak is below the quietest rate, so it's drawn as a dip."</p>
    }
  </section>
}

pub view BackupForm() {
  live backup = state.traffic.backup

  <section class="panel">
    <h2 class="keyed backup">"Nightly backup"</h2>
    <div class="fields">
      <NumberField
        label="Size"
        unit="GB"
        number={@backup.gigabytes}
        on.change={change_backup(it => it.gigabytes = value)}
      />
      <TimeField
        label="Starts at"
        minute={@backup.schedule.start}
        on.change={state.reschedule(Schedule { ..@backup.schedule, start: value })}
      />
      <NumberField
        label="Speed"
        unit="Mbps"
        number={@backup.schedule.speed}
        on.change={state.reschedule(Schedule { ..@backup.schedule, speed: value })}
      />
      <NumberField
        label="Fastest possible"
        unit="Mbps"
        number={@backup.top_speed}
        on.change={change_backup(it => it.top_speed = value)}
      />
    </div>
    if @backup.is_too_fast() {
      <p class="note warning">
        "This speed is faster than the {@backup.top_speed.with_commas()} Mbps that's possible. It's billed as typed."
      </p>
    }
    if @backup.gigabytes == 0 {
      <p class="note">"There's no backup."</p>
    } else if @backup.takes_over_a_day() {
      <p class="note warning">
        "It takes {words.duration(@backup.minutes())}, so each run overlaps the next, and they add up."
      </p>
    } else {
      <p class="note">
        "It takes {words.duration(@backup.minutes())}, and ends at {words.clock(@backup.schedule.start + @backup.minutes())}."
      </p>
    }
  </section>
}
