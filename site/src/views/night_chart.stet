// One night of the month with the backup on its trial schedule, which can be dragged along.
import ../drawing { Axis, Tick, column_at, drawing_size, percent_of, skyline }
import ../rules/backup { Schedule }
import ../rules/backup_window { BackupWindow }
import ../rules/night { first_weeknight, minutes_after_noon, start_after_noon }
import ../rules/reschedule { with_backup }
import ../rules/units {
  minutes_per_day, minutes_per_reading, readings_per_day, seconds_per_reading,
}
import ../state
import ../trial
import ../words
import ./plot { Level, Plot, Stack }

pub view NightChart() {
  // While the backup is being dragged, this is the schedule to go back to if the drag is cut off.
  var before_drag: Schedule? = none

  live first = first_weeknight(state.month)
  live now = state.ranked.by_time[@first..@first + readings_per_day].map(it => it)
  live tried = with_backup(@now, trial.backup)
  live tallest = (@now + @tried).map(it => it.height).max() else 0
  live axis = Axis(max(@tallest, max(state.billed.height, trial.billed)), seconds_per_reading)

  // The middle of the run goes under the pointer.
  fn move_to(event: PointerEvent) {
    half_run = min(trial.backup.minutes(), minutes_per_day) / minutes_per_reading / 2
    reading = column_at(event.x / event.width, readings_per_day) - half_run
    trial.attempt(Schedule {
      ..trial.schedule,
      start: start_after_noon(reading * minutes_per_reading),
    })
  }

  // A press moves the backup at once. pressing.stet knows that by the class "draggable".
  <Plot
    id="night"
    class="draggable"
    role="img"
    aria-label="One night's traffic, with the backup on its trial schedule"
    across={hour_ticks()}
    up={@axis.ticks()}
    on.pointerdown={
      if event.button != 0 { return }
      @before_drag = trial.schedule
      move_to(event)
    }
    on.pointermove={if @before_drag is not none { move_to(event) }}
    on.pointerup={@before_drag = none}
    on.pointercancel={if @before_drag.take() is some(schedule) { trial.attempt(schedule) }}
  >
    if trial.is_different {
      <svg viewBox="0 0 {readings_per_day} {drawing_size}" preserveAspectRatio="none">
        <path class="ghost-run" d={skyline(@now.map(it => it.height), @axis)}/>
      </svg>
      <Level class="before" percent={@axis.percent(state.billed.height)}/>
    }
    <Stack columns={@tried} axis={@axis}/>
    if state.backup_window is some(window) {
      for i, part in open_parts(window) key i {
        <div
          class="window"
          style.left="{percent_of(part.0, minutes_per_day)}%"
          style.width="{percent_of(part.1 - part.0, minutes_per_day)}%"
        ></div>
      }
    }
    <Level class="billed" percent={@axis.percent(trial.billed)}/>
  </Plot>
  <ul class="legend">
    <li class="caption">"A night in {words.month(state.month)}"</li>
    <li class="caption">"Mbps from {words.moment(state.month, @first)}"</li>
    <li class="backup">"Backup (drag it)"</li>
    <li class="line billed">"Billed"</li>
    <li class="ghost-run">"Backup now"</li>
    <li class="line before">"Billed now"</li>
    if state.backup_window is some(window) {
      <li class="window">"Window, {words.hours(window)}"</li>
    }
  </ul>
}

// In minutes after noon. A window that passes noon is at both ends of the chart.
fn open_parts(window: BackupWindow) -> List<(Int, Int)> {
  (from, until) = (Int(minutes_after_noon(window.opens)), Int(minutes_after_noon(window.closes)))
  if from < until { return [(from, until)] }
  [(0, until), (from, minutes_per_day)].filter(part => part.0 < part.1)
}

fn hour_ticks() -> List<Tick> {
  [0, 4, 8, 12, 16, 20].map(hour => Tick {
    at: percent_of(hour, 24),
    label: words.clock(start_after_noon(hour * 60)),
  })
}
