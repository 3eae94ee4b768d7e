// The map of schedules: which are tried, what each would cost over the term, and which is best.
import ./backup { Backup, Schedule, Speed }
import ./backup_window { BackupWindow, less_stays_inside, sends_outside }
import ./fault { can_offer }
import ./load { Load, billed_on, each_month_is_ranked_alone, is_billed, loads_of }
import ./month { MonthTraffic }
import ./offer { Offer, amount_owed, owed }
import ./reschedule { start_after_noon }
import ./traffic { Traffic }
import ./units { Megabits, MinuteOfDay, minutes_per_day }

// How long the backup might take, in minutes. Seventy is the longest that's thrown away every
// night, since five percent of a day is 72 minutes, and sixty leaves some room for spikes.
const run_lengths = [15, 30, 45, 60, 70, 90, 120, 180, 240, 360, 480, 720, 1440]

// The speeds that are worth trying, from the top speed down. There are none if even that needs more
// than a day.
pub fn speeds_to_try(backup: Backup) -> List<Speed> {
  claim result.is_empty() == (backup.gigabytes * 8000 > backup.top_speed * 24 * 60 * 60)
  claim result.is_empty() or result[0] == backup.top_speed
  claim every speed in result {
    speed <= backup.top_speed and backup.gigabytes * 8000 <= speed * 24 * 60 * 60
  }

  if not backup.can_run_at(backup.top_speed) { return [] }
  var speeds: List<Speed> = [backup.top_speed]
  for minutes in run_lengths {
    speed = Speed.of(backup.megabits().ceil_div(minutes * 60)) else continue
    if speed < speeds[speeds.size - 1] { speeds.push(speed) }
  }

  speeds
}

// `billed` has each month's billed reading on this schedule.
pub data Candidate { schedule: Schedule, billed: List<Megabits> }

// A row for each speed. This bills up to 336 terms, so the page leaves it to a worker.
pub fn survey_of(traffic: Traffic) -> List<List<Candidate>> {
  spec speeds = speeds_to_try(traffic.largest_backup())
  claim result.size == speeds.size
  claim every at, row in result {
    row.size == 24 and every hour, square in row {
      square.schedule == Schedule { start: (12 + hour) % 24 * 60, speed: speeds[at] }
        and square.billed == billed_on(loads_of(traffic), square.schedule)
    }
  }

  loads = loads_of(traffic)
  speeds_to_try(traffic.largest_backup()).map(speed => at_each_hour(loads, speed))
}

// The backup at one speed, started on each hour from noon.
fn at_each_hour(loads: [Load], speed: Speed) -> List<Candidate> {
  claim result.size == 24
  claim every hour, candidate in result {
    candidate.schedule.start == (12 + hour) % 24 * 60
      and candidate.schedule.speed == speed
      and candidate.billed == billed_on(loads, candidate.schedule)
  }

  List.filled_by(24, hour => {
    schedule = Schedule { start: start_after_noon(hour * 60), speed }
    Candidate { schedule, billed: billed_on(loads, schedule) }
  })
}

// `amount` is the cheapest total, or the sum of the billed readings until there are prices.
pub data Priced { schedule: Schedule, amount: Int, billed_sum: Megabits }

pub fn Candidate.priced(self, offers: [Offer]) -> Priced {
  claim result.schedule == @schedule
  claim result.amount == owed(offers, @billed) and result.billed_sum == @billed.sum()

  Priced { schedule: @schedule, amount: amount_owed(offers, @billed), billed_sum: @billed.sum() }
}

// What's tried from a window's opening: each of the map's speeds, and the fitted one. They're all
// inside it.
fn from_opening(largest: Backup, window: BackupWindow) -> List<Schedule> {
  claim every schedule: Schedule {
    result.has(schedule)
      == (can_offer(schedule, largest, window)
        and schedule.start == window.opens
        and (speeds_to_try(largest).has(schedule.speed) or window.fit(largest) == schedule))
  }

  var found = speeds_to_try(largest)
    .map(speed => Schedule { start: window.opens, speed })
    .filter(schedule => can_offer(schedule, largest, window))
  if window.fit(largest) is some(schedule) { found.push(schedule) }
  found
}

// What the suggestion is chosen from: the squares that are left, and the runs from the opening.
pub fn contenders(
  squares: [Priced],
  largest: Backup,
  window: BackupWindow?,
  loads: [Load],
  offers: [Offer],
) -> List<Priced> {
  spec left = squares.filter(it => can_offer(it.schedule, largest, window))
  claim if window is some(allowed) {
    result
      == left + from_opening(largest, allowed)
        .map(schedule => Candidate { schedule, billed: billed_on(loads, schedule) }.priced(offers))
  } else {
    result == left
  }

  claim every it in result { can_offer(it.schedule, largest, window) }

  // A window hides none of the map's speeds that it has room for, whenever that run would start.
  claim every schedule: Schedule {
    if window is not none
        and speeds_to_try(largest).has(schedule.speed)
        and can_offer(schedule, largest, window) {
      any it in result { it.schedule.speed == schedule.speed }
    }
  }

  var found = squares.filter(it => can_offer(it.schedule, largest, window))
  allowed = window else return found
  for schedule in from_opening(largest, allowed) {
    found.push(Candidate { schedule, billed: billed_on(loads, schedule) }.priced(offers))
  }

  found
}

// A tie goes to the lower sum of billed readings, then to the faster backup, and then to the start
// that's nearest to the present one.
pub fn best(candidates: [Priced], present: Schedule) -> Priced? {
  claim (result is none) == candidates.is_empty()
  claim if result is some(chosen) {
    candidates.has(chosen) and every other in candidates { chosen.amount <= other.amount }
  }

  claim if result is some(chosen) {
    every other in candidates {
      if other.amount == chosen.amount {
        chosen.billed_sum < other.billed_sum
          or (chosen.billed_sum == other.billed_sum
            and other.schedule.speed <= chosen.schedule.speed)
      }
    }
  }

  lowest = try candidates.map(it => it.amount).min()
  cheapest = candidates.filter(it => it.amount == lowest)
  lightest = try cheapest.map(it => it.billed_sum).min()
  tied = cheapest.filter(it => it.billed_sum == lightest)
  tied.min_by(it => (-it.schedule.speed, minutes_apart(it.schedule.start, present.start)))
}

fn minutes_apart(a: MinuteOfDay, b: MinuteOfDay) -> Int {
  min((a - b).abs(), minutes_per_day - (a - b).abs())
}

// If any schedule at all can be run, inside any window, then the map leads to a suggestion.
pub proof fn something_is_suggested(
  traffic: Traffic,
  largest: Backup,
  window: BackupWindow?,
  possible: Schedule,
  squares: [Priced],
  loads: [Load],
  offers: [Offer],
) {
  require largest == traffic.largest_backup() and can_offer(possible, largest, window)
  require every row in survey_of(traffic) {
    every square in row {
      any it in squares { it.schedule == square.schedule }
    }
  }

  claim best(contenders(squares, largest, window, loads, offers), largest.schedule) is not none
}

// Each square has the very readings that the page would bill once its schedule was adopted.
pub proof fn map_is_billed_as_the_term_would_be(traffic: Traffic, row: Size, hour: Size) {
  require row < survey_of(traffic).size and hour < 24

  spec square = survey_of(traffic)[row][hour]
  claim is_billed(traffic.on_schedule(square.schedule), square.billed)

  each_month_is_ranked_alone(traffic, square.schedule)
}

// No square takes more than a day in any month, or sends faster than is possible in any minute,
// with all of its runs together.
pub proof fn map_never_sends_too_fast(traffic: Traffic, row: Size, hour: Size, at: Size) {
  require row < survey_of(traffic).size and hour < 24 and at < traffic.term.length

  spec square = survey_of(traffic)[row][hour]
  spec backup = Backup { ..traffic.in_month(at).backup, schedule: square.schedule }
  claim not backup.takes_over_a_day()
  claim every minute in 0..1440 {
    backup.sent_in_minute(minute) <= traffic.backup.top_speed * 60
  }
}

// Whatever is picked on the map, suggested or fitted sends nothing while the window is closed, and
// never faster than is possible, in any minute of any month.
pub proof fn what_is_offered_stays_inside(
  traffic: Traffic,
  window: BackupWindow,
  schedule: Schedule,
  largest: Backup,
  at: Size,
  month: MonthTraffic,
) {
  require largest == traffic.largest_backup()
  require at < traffic.term.length and month == traffic.in_month(at)
  require can_offer(schedule, largest, window) or window.fit(largest) == schedule

  spec backup = Backup { ..month.backup, schedule }
  claim schedule.speed <= traffic.backup.top_speed
  claim every minute in 0..1440 {
    backup.sent_in_minute(minute)
      <= if window.is_open_at(minute) { traffic.backup.top_speed * 60 } else { 0 }
  }

  less_stays_inside(window, Backup { ..largest, schedule }, backup)
}
