// The backup schedule that's being tried. It changes nothing until it's adopted.
import ./rules/backup { Schedule }
import ./rules/reschedule {
  Candidate, at_each_hour, best, billed_with, other_traffic, speeds_to_try,
}
import ./state

var tried: Schedule? = none

pub live current = state.traffic.backup.schedule
pub live schedule = @tried else @current
pub live is_different = @schedule != @current
pub live backup = state.traffic.backup.rescheduled(@schedule)
pub live other = other_traffic(state.ranked.by_time)
pub live billed = billed_with(@other, @backup)

var surveyed: List<List<Candidate>> = []
pub var is_surveying = true

// A row for each speed that's worth trying. It's out of date while `is_surveying` is true, but a
// row that can no longer be run goes at once.
pub live survey = @surveyed.filter(row => state.traffic.backup.can_run_at(row[0].schedule.speed))

pub live suggestion = if @is_surveying {
  none
} else {
  best(@survey.flat_map(row => row), @current)
}

live gigabytes = state.traffic.backup.gigabytes
live speeds = speeds_to_try(state.traffic.backup)

pub live can_finish = not @speeds.is_empty()

// This bills up to 336 months, so it does a row at a time and lets the page draw in between.
task keep_survey {
  restart on @other, @gigabytes, @speeds

  @is_surveying = true
  var rows = List<List<Candidate>>()
  for speed in copy @speeds {
    _ = await Window.next_frame()
    rows.push(at_each_hour(@other, state.traffic.backup, speed))
  }

  (@surveyed, @is_surveying) = (rows, false)
}

pub fn attempt(next: Schedule) {
  @tried = if next == @current { none } else { next }
}

pub fn abandon() { @tried = none }

pub fn adopt() {
  // So it saves nothing but a new schedule, as `Plan.reschedule` claims.
  claim never uses Storage except [state.reschedule]

  state.reschedule(@schedule)
  @tried = none
}
