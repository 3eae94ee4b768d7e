// The few numbers that describe the owner's daily traffic and backup. Each is taken when its field
// is left, or at Enter, so the page never bills a number that's half typed.
import ../rules/backup { Schedule }
import ../rules/units { minutes_per_day }
import ../state { change_backup, change_daily }
import ../words
import ./controls { Field, TimeField }

pub view DailyForm() {
  live daily = state.traffic.daily

  <section class="panel">
    <h2 class="keyed daily">"Daily traffic"</h2>
    <div class="fields">
      <Field label="Weekday peak" unit="Mbps">
        <input
          inputmode="numeric"
          value={@daily.weekday_peak}
          on.change={change_daily(it => it.weekday_peak = value)}
        />
      </Field>
      <Field label="Weekend peak" unit="Mbps">
        <input
          inputmode="numeric"
          value={@daily.weekend_peak}
          on.change={change_daily(it => it.weekend_peak = value)}
        />
      </Field>
      <Field label="Quietest" unit="Mbps">
        <input
          inputmode="numeric"
          value={@daily.quiet}
          on.change={change_daily(it => it.quiet = value)}
        />
      </Field>
      <TimeField
        label="Busiest at"
        minute={@daily.busiest_at}
        on.change={change_daily(it => it.busiest_at = value)}
      />
      <Field label="Varies by" unit="± %">
        <input
          inputmode="numeric"
          value={@daily.variation}
          on.change={change_daily(it => it.variation = value)}
        />
      </Field>
    </div>
    if @daily.quiet > min(@daily.weekday_peak, @daily.weekend_peak) {
      <p class="note warning">"A peak is below the quietest rate, so it's drawn as a dip."</p>
    }
  </section>
}

pub view BackupForm() {
  live backup = state.traffic.backup

  <section class="panel">
    <h2 class="keyed backup">"Nightly backup"</h2>
    <div class="fields">
      <Field label="Size" unit="GB">
        <input
          inputmode="numeric"
          value={@backup.gigabytes}
          on.change={change_backup(it => it.gigabytes = value)}
        />
      </Field>
      <TimeField
        label="Starts at"
        minute={@backup.schedule.start}
        on.change={state.reschedule(Schedule { ..@backup.schedule, start: value })}
      />
      <Field label="Speed" unit="Mbps">
        <input
          inputmode="numeric"
          value={@backup.schedule.speed}
          on.change={state.reschedule(Schedule { ..@backup.schedule, speed: value })}
        />
      </Field>
      <Field label="Fastest possible" unit="Mbps">
        <input
          inputmode="numeric"
          value={@backup.top_speed}
          on.change={change_backup(it => it.top_speed = value)}
        />
      </Field>
    </div>
    if @backup.gigabytes == 0 {
      <p class="note">"There's no backup."</p>
    } else if @backup.minutes() > minutes_per_day {
      <p class="note warning">
        "It takes {words.duration(@backup.minutes())}, so each run overlaps the next, and they add up."
      </p>
    } else {
      <p class="note">
        "It takes {words.duration(@backup.minutes())}, and ends at {words.clock(@backup.schedule.start + @backup.minutes())}."
      </p>
    }
  </section>
}
