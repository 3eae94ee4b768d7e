// What the month would be billed if the backup ran on another schedule.
import time { YearMonth }
import ./backup { Backup, Schedule, Speed }
import ./percentile { billed_height, comes_after, discard_count, less_traffic_never_bills_more }
import ./ranking { Ranking }
import ./month { MonthTraffic, Reading }
import ./units { Megabits, MinuteOfDay, minutes_per_day, minutes_per_reading, readings_per_day }

const noon = 720
const tuesday = 2

// How long the backup might take, in minutes. Seventy is the longest that's thrown away every
// night, since five percent of a day is 72 minutes, and sixty leaves some room for spikes.
const run_lengths = [15, 30, 45, 60, 70, 90, 120, 180, 240, 360, 480, 720, 1440]

// Everything but the backup.
pub fn other_traffic(readings: [Reading]) -> List<Megabits> {
  claim result == readings.map(reading => reading.daily + reading.spikes)

  readings.map(reading => reading.height - reading.backup)
}

// Whether `billed` is the billed reading once the backup has been added to every day of `other`.
pub spec fn is_billed_with(other: [Megabits], backup: Backup, billed: Megabits) -> Bool {
  day = backup.by_reading()
  heights = range_list(0, other.size).map(at => other[at] + day[at % 288])
  comes_after(heights, discard_count(other.size), billed)
}

pub fn billed_with(other: [Megabits], backup: Backup) -> Megabits {
  require other.size > 0
  claim is_billed_with(other, backup, result)

  day = backup.by_reading()
  billed_height(List.filled_by(other.size, at => other[at] + day[at % readings_per_day]))
}

// The same readings, with `backup` in place of the one that they had.
pub fn with_backup(readings: [Reading], backup: Backup) -> List<Reading> {
  claim result.size == readings.size
  claim every i, now in readings {
    result[i].at == now.at
      and result[i].daily == now.daily
      and result[i].spikes == now.spikes
      and result[i].backup == backup.by_reading()[now.at % 288]
  }

  day = backup.by_reading()
  readings.map(it => Reading(it.at, it.daily, day[it.at % readings_per_day], it.spikes))
}

// The reading at noon on the month's first Tuesday, where an ordinary night's chart can begin.
pub fn first_weeknight(month: YearMonth) -> Int {
  days_before = (tuesday - month.first_day().weekday()).floor_mod(7)
  days_before * readings_per_day + noon / minutes_per_reading
}

// The speeds that are worth trying, from the top speed down. There are none if even that needs more
// than a day.
pub fn speeds_to_try(backup: Backup) -> List<Speed> {
  claim result.is_empty() == (backup.gigabytes * 8000 > backup.top_speed * 24 * 60 * 60)
  claim result.is_empty() or result[0] == backup.top_speed
  claim every speed in result {
    speed <= backup.top_speed and backup.gigabytes * 8000 <= speed * 24 * 60 * 60
  }

  if not backup.can_run_at(backup.top_speed) { return [] }
  var speeds: List<Speed> = [backup.top_speed]
  for minutes in run_lengths {
    speed = Speed.of(backup.megabits().ceil_div(minutes * 60)) else continue
    if speed < speeds[speeds.size - 1] { speeds.push(speed) }
  }

  speeds
}

pub data Candidate { schedule: Schedule, billed: Megabits }

// The backup at one speed, started on each hour from noon.
pub fn at_each_hour(other: [Megabits], backup: Backup, speed: Speed) -> List<Candidate> {
  require other.size > 0
  claim result.size == 24
  claim every hour, candidate in result {
    candidate.schedule.start == (12 + hour) % 24 * 60
      and candidate.schedule.speed == speed
      and is_billed_with(other, Backup { ..backup, schedule: candidate.schedule }, candidate.billed)
  }

  List.filled_by(24, hour => {
    schedule = Schedule { start: start_after_noon(hour * 60), speed }
    Candidate { schedule, billed: billed_with(other, backup.rescheduled(schedule)) }
  })
}

// The lowest billed reading is also the lowest bill, under any offer. A tie goes to the faster
// backup, and then to the start that's nearest to the present one.
pub fn best(candidates: [Candidate], present: Schedule) -> Candidate? {
  claim (result is none) == candidates.is_empty()
  claim if result is some(chosen) {
    candidates.has(chosen) and every other in candidates { chosen.billed <= other.billed }
  }

  claim if result is some(chosen) {
    every other in candidates {
      if other.billed == chosen.billed { other.schedule.speed <= chosen.schedule.speed }
    }
  }

  lowest = try candidates.map(it => it.billed).min()
  tied = candidates.filter(it => it.billed == lowest)
  tied.min_by(it => (-it.schedule.speed, minutes_apart(it.schedule.start, present.start)))
}

fn minutes_apart(a: MinuteOfDay, b: MinuteOfDay) -> Int {
  min((a - b).abs(), minutes_per_day - (a - b).abs())
}

// Start times are shown from noon to noon, which keeps a night in one piece.
pub fn minutes_after_noon(start: MinuteOfDay) -> MinuteOfDay { (start + noon) % minutes_per_day }

pub fn start_after_noon(minutes: Int) -> MinuteOfDay { (minutes + noon).floor_mod(minutes_per_day) }

// A trial's readings and its figure are the very ones that the page would show once it's adopted.
pub proof fn trial_is_billed_as_the_month_would_be(traffic: MonthTraffic, schedule: Schedule) {
  spec other = other_traffic(traffic.readings())
  spec tried = traffic.backup.rescheduled(schedule)
  spec adopted = traffic.on_schedule(schedule).readings()
  claim billed_with(other, tried) == Ranking(adopted).billed().height
  claim with_backup(traffic.readings(), tried) == adopted

  only_one_figure_fits(traffic, schedule, billed_with(other, tried))
}

// So is the figure in each square of the map, and those are what `best` chooses from.
pub proof fn map_is_billed_as_the_month_would_be(traffic: MonthTraffic, speed: Speed, hour: Int) {
  require 0 <= hour < 24

  spec square = at_each_hour(other_traffic(traffic.readings()), traffic.backup, speed)[hour]
  claim square.billed == Ranking(traffic.on_schedule(square.schedule).readings()).billed().height

  only_one_figure_fits(traffic, square.schedule, square.billed)
}

// No square sends faster than is possible in any minute of the day, with all of its runs together.
pub proof fn map_never_sends_too_fast(other: [Megabits], backup: Backup, speed: Speed) {
  require other.size > 0 and speeds_to_try(backup).has(speed)
  claim every square in at_each_hour(other, backup, speed) {
    every minute in 0..1440 {
      Backup { ..backup, schedule: square.schedule }.sent_in_minute(minute) <= backup.top_speed * 60
    }
  }
}

proof fn only_one_figure_fits(traffic: MonthTraffic, schedule: Schedule, billed: Megabits) {
  spec other = other_traffic(traffic.readings())
  spec moved = Backup { ..traffic.backup, schedule }

  require is_billed_with(other, moved, billed)

  spec adopted = traffic.on_schedule(schedule).readings()
  claim billed == Ranking(adopted).billed().height

  spec day = moved.by_reading()
  spec heights = adopted.map(reading => reading.height)
  spec actual = Ranking(adopted).billed().height
  prove heights == range_list(0, other.size).map(at => other[at] + day[at % 288])
  less_traffic_never_bills_more(heights, heights, discard_count(other.size), billed, actual)
  less_traffic_never_bills_more(heights, heights, discard_count(other.size), actual, billed)
}
