// The backup schedule that's being tried. It changes nothing until it's adopted.
import ./background { in_background }
import ./rules/backup { Schedule }
import ./rules/fault { can_offer, faults_of, main_fault }
import ./rules/load { billed_on }
import ./rules/offer { amount_owed }
import ./rules/suggestion { best, contenders }
import ./rules/survey { Candidate, Priced, speeds_to_try, survey_of }
import ./rules/traffic { Traffic }
import ./state

var tried: Schedule? = none

pub live current = state.traffic.backup.schedule
pub live schedule = @tried else @current
pub live is_different = @schedule != @current
pub live billed_by_month = billed_on(state.loads, @schedule)
pub live faults = faults_of(state.largest_backup.rescheduled(@schedule), state.backup_window)

// These two are of the open month.
pub live backup = state.month_traffic.backup.rescheduled(@schedule)
pub live billed = @billed_by_month[state.open_at]

// The map doesn't depend on the owner's own schedule, so adopting one doesn't make it again.
live to_survey = Traffic {
  ..state.traffic,
  backup: state.traffic.backup.rescheduled(Schedule { start: 0, speed: 1 }),
}

var surveyed: Traffic? = none
var rows: List<List<Candidate>> = []

pub live is_surveying = @surveyed != @to_survey

live priced = @rows.map(row => row.map(it => it.priced(state.offers)))

// A row for each speed that's worth trying. It's out of date while `is_surveying` is true, but a
// row that can no longer be run goes at once.
pub live survey = @priced.filter(row => state.largest_backup.can_run_at(row[0].schedule.speed))

// This goes by the plan as it is now, so a square that's outside the window goes blank at once.
pub fn can_pick(schedule: Schedule) -> Bool {
  can_offer(schedule, state.largest_backup, state.backup_window)
}

pub live squares = @survey.flat_map(row => row)

pub live suggestion = if @is_surveying {
  none
} else {
  best(
    contenders(@squares, state.largest_backup, state.backup_window, state.loads, state.offers),
    @current,
  )
}

// What the squares and the suggestion are compared with.
pub live amount_now = amount_owed(state.offers, state.billed_by_month)

pub live fault = main_fault(state.faults)

// The suggestion, if the owner has a reason to take it.
pub live offered: Priced? = if @suggestion is some(it)
    and (it.amount < @amount_now or @fault is not none) {
  it
} else {
  none
}

pub live can_finish = not speeds_to_try(state.largest_backup).is_empty()

pub live fitted = if state.backup_window is some(window) {
  window.fit(state.largest_backup)
} else {
  none
}

pub live can_suggest = if state.backup_window is none { @can_finish } else { @fitted is not none }

task keep_survey {
  run while @is_surveying
  restart on @to_survey

  traffic = copy @to_survey
  found = await in_background(traffic.term, () => survey_of(traffic))
  (@rows, @surveyed) = (found, traffic)
}

pub fn attempt(next: Schedule) {
  attempt_suggestion.stop()
  set_trial(next)
}

// The click that asks for this may have just changed a number, so it waits for the map.
pub action attempt_suggestion() {
  restart if running

  await until not @is_surveying
  if @offered is some(it) { set_trial(it.schedule) }
}

fn set_trial(next: Schedule) {
  @tried = if next == @current { none } else { next }
}

pub fn abandon() { attempt(@current) }

pub fn adopt() {
  // So it saves nothing but a new schedule, as `Plan.reschedule` claims.
  claim never uses Storage except [state.reschedule]

  state.reschedule(@schedule)
  abandon()
}
