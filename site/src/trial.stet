// The backup schedule that's being tried. It changes nothing until it's adopted.
import ./advice
import ./rules/backup { Schedule }
import ./rules/fault { faults_of }
import ./rules/load { billed_on }
import ./squares
import ./state

var tried: Schedule? = none

pub live current = state.traffic.backup.schedule
pub live schedule = @tried else @current
pub live is_different = @schedule != @current
pub live billed_by_month = billed_on(state.loads, @schedule)
pub live faults = faults_of(state.largest_backup.rescheduled(@schedule), state.backup_window)

// These two are of the open month.
pub live backup = state.month_traffic.backup.rescheduled(@schedule)
pub live billed = @billed_by_month[state.open_at]

// What "Fit to window" tries.
pub live fitted = if state.backup_window is some(window) {
  window.fit(state.largest_backup)
} else {
  none
}

pub fn attempt(next: Schedule) {
  attempt_suggestion.stop()
  set_trial(next)
}

// The click that asks for this may have just changed a number, so it waits for the map.
pub action attempt_suggestion() {
  restart if running

  await until not squares.is_out_of_date
  if advice.due is :change_to(suggested, _) { set_trial(suggested) }
}

fn set_trial(next: Schedule) {
  @tried = if next == @current { none } else { next }
}

pub fn abandon() { attempt(@current) }

pub fn adopt() {
  // So it saves nothing but a new schedule, as `Plan.reschedule` claims.
  claim never uses Storage except [state.reschedule]

  state.reschedule(@schedule)
  abandon()
}
