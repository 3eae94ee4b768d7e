// The squares of the map of schedules. They take a while to bill, so they follow the plan.
import ./background { in_background }
import ./rules/backup { Schedule }
import ./rules/fault { can_offer }
import ./rules/survey { Candidate, speeds_to_try, survey_of }
import ./rules/traffic { Traffic }
import ./state

// The map doesn't depend on the owner's own schedule, so adopting one doesn't make it again.
live to_survey = Traffic {
  ..state.traffic,
  backup: state.traffic.backup.rescheduled(Schedule { start: 0, speed: 1 }),
}

var surveyed: Traffic? = none
var candidates: List<List<Candidate>> = []

pub live is_out_of_date = @surveyed != @to_survey

// There's no map if the backup needs more than a day at every possible speed.
pub live has_speeds = not speeds_to_try(state.largest_backup).is_empty()

live priced = @candidates.map(row => row.map(it => it.priced(state.offers)))

// A row for each speed that's worth trying. One that can no longer be run goes at once, even while
// the rest are out of date.
pub live rows = @priced.filter(row => state.largest_backup.can_run_at(row[0].schedule.speed))

pub live all = @rows.flat_map(row => row)

// This goes by the plan as it is now, so a square that's outside the window goes blank at once.
pub fn can_pick(schedule: Schedule) -> Bool {
  can_offer(schedule, state.largest_backup, state.backup_window)
}

task keep_surveying {
  run while @is_out_of_date
  restart on @to_survey

  traffic = copy @to_survey
  found = await in_background(traffic.term, () => survey_of(traffic))
  (@candidates, @surveyed) = (found, traffic)
}
