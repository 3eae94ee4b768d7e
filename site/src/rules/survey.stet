// The map of schedules: which are tried, and what each would cost over the term.
import ./backup { Backup, Schedule, Speed }
import ./load { Load, billed_on, each_month_is_ranked_alone, is_billed, loads_of }
import ./night { start_after_noon }
import ./offer { Offer, amount_owed, owed }
import ./traffic { Traffic }
import ./units { Megabits }

// How long the backup might take, in minutes. Seventy is the longest that's thrown away every
// night, since five percent of a day is 72 minutes, and sixty leaves some room for spikes.
const run_lengths = [15, 30, 45, 60, 70, 90, 120, 180, 240, 360, 480, 720, 1440]

// The speeds that are worth trying, from the top speed down. There are none if even that needs more
// than a day.
pub fn speeds_to_try(backup: Backup) -> List<Speed> {
  claim result.is_empty() == (backup.gigabytes * 8000 > backup.top_speed * 24 * 60 * 60)
  claim result.is_empty() or result[0] == backup.top_speed
  claim every speed in result {
    speed <= backup.top_speed and backup.gigabytes * 8000 <= speed * 24 * 60 * 60
  }

  if not backup.can_run_at(backup.top_speed) { return [] }
  var speeds: List<Speed> = [backup.top_speed]
  for minutes in run_lengths {
    speed = Speed.of(backup.megabits().ceil_div(minutes * 60)) else continue
    if speed < speeds[speeds.size - 1] { speeds.push(speed) }
  }

  speeds
}

// `billed` has each month's billed reading on this schedule.
pub data Candidate { schedule: Schedule, billed: List<Megabits> }

// A row for each speed. This bills up to 336 terms, so the page leaves it to a worker.
pub fn survey_of(traffic: Traffic) -> List<List<Candidate>> {
  spec speeds = speeds_to_try(traffic.largest_backup())
  claim result.size == speeds.size
  claim every at, row in result {
    row.size == 24 and every hour, square in row {
      square.schedule == Schedule { start: (12 + hour) % 24 * 60, speed: speeds[at] }
        and square.billed == billed_on(loads_of(traffic), square.schedule)
    }
  }

  loads = loads_of(traffic)
  speeds_to_try(traffic.largest_backup()).map(speed => at_each_hour(loads, speed))
}

// The backup at one speed, started on each hour from noon.
fn at_each_hour(loads: [Load], speed: Speed) -> List<Candidate> {
  claim result.size == 24
  claim every hour, candidate in result {
    candidate.schedule.start == (12 + hour) % 24 * 60
      and candidate.schedule.speed == speed
      and candidate.billed == billed_on(loads, candidate.schedule)
  }

  List.filled_by(24, hour => {
    schedule = Schedule { start: start_after_noon(hour * 60), speed }
    Candidate { schedule, billed: billed_on(loads, schedule) }
  })
}

// `amount` is the cheapest total, or the sum of the billed readings until there are prices.
pub data Priced { schedule: Schedule, amount: Int, billed_sum: Megabits }

pub fn Candidate.priced(self, offers: [Offer]) -> Priced {
  claim result.schedule == @schedule
  claim result.amount == owed(offers, @billed) and result.billed_sum == @billed.sum()

  Priced { schedule: @schedule, amount: amount_owed(offers, @billed), billed_sum: @billed.sum() }
}

// Each square has the very readings that the page would bill once its schedule was adopted.
pub proof fn map_is_billed_as_the_term_would_be(traffic: Traffic, row: Size, hour: Size) {
  require row < survey_of(traffic).size and hour < 24

  spec square = survey_of(traffic)[row][hour]
  claim is_billed(traffic.on_schedule(square.schedule), square.billed)

  each_month_is_ranked_alone(traffic, square.schedule)
}

// No square takes more than a day in any month, or sends faster than is possible in any minute,
// with all of its runs together.
pub proof fn map_never_sends_too_fast(traffic: Traffic, row: Size, hour: Size, at: Size) {
  require row < survey_of(traffic).size and hour < 24 and at < traffic.term.length

  spec square = survey_of(traffic)[row][hour]
  spec backup = Backup { ..traffic.in_month(at).backup, schedule: square.schedule }
  claim not backup.takes_over_a_day()
  claim every minute in 0..1440 {
    backup.sent_in_minute(minute) <= traffic.backup.top_speed * 60
  }
}
