// What the month would be billed if the backup ran on another schedule.
import time { YearMonth }
import ./backup { Backup, Schedule, Speed }
import ./percentile { billed_height }
import ./traffic { Reading }
import ./units { Megabits, MinuteOfDay, minutes_per_day, minutes_per_reading, readings_per_day }

const noon = 720
const tuesday = 2

// How long the backup might take, in minutes. Seventy is the longest that's thrown away every
// night, since five percent of a day is 72 minutes, and sixty leaves some room for spikes.
const run_lengths = [15, 30, 45, 60, 70, 90, 120, 180, 240, 360, 480, 720, 1440]

// Everything but the backup.
pub fn other_traffic(readings: [Reading]) -> List<Megabits> {
  readings.map(reading => reading.height - reading.backup)
}

pub fn billed_with(other: [Megabits], backup: Backup) -> Megabits {
  require other.size > 0

  day = backup.by_reading()
  billed_height(List.filled_by(other.size, at => other[at] + day[at % readings_per_day]))
}

// The same readings, with `backup` in place of the one that they had.
pub fn with_backup(readings: [Reading], backup: Backup) -> List<Reading> {
  day = backup.by_reading()
  readings.map(it => Reading(it.at, it.daily, day[it.at % readings_per_day], it.spikes))
}

// The reading at noon on the month's first Tuesday, where an ordinary night's chart can begin.
pub fn first_weeknight(month: YearMonth) -> Int {
  days_before = (tuesday - month.first_day().weekday()).floor_mod(7)
  days_before * readings_per_day + noon / minutes_per_reading
}

// The speeds that are worth trying, fastest first. The top speed is always the first.
pub fn speeds_to_try(backup: Backup) -> List<Speed> {
  claim every speed in result { speed <= backup.top_speed }

  var speeds: List<Speed> = [backup.top_speed]
  for minutes in run_lengths {
    speed = Speed.of(backup.megabits().ceil_div(minutes * 60)) else continue
    if speed < speeds[speeds.size - 1] { speeds.push(speed) }
  }

  speeds
}

pub data Candidate { schedule: Schedule, billed: Megabits }

// The backup at one speed, started on each hour from noon.
pub fn at_each_hour(other: [Megabits], backup: Backup, speed: Speed) -> List<Candidate> {
  require other.size > 0

  List.filled_by(24, hour => {
    schedule = Schedule { start: start_after_noon(hour * 60), speed }
    Candidate { schedule, billed: billed_with(other, backup.rescheduled(schedule)) }
  })
}

// The lowest billed reading is also the lowest bill, under any offer. A tie goes to the faster
// backup, and then to the start that's nearest to the present one.
pub fn best(candidates: [Candidate], present: Schedule) -> Candidate? {
  claim (result is none) == candidates.is_empty()
  claim if result is some(chosen) {
    candidates.has(chosen) and every other in candidates { chosen.billed <= other.billed }
  }

  lowest = try candidates.map(it => it.billed).min()
  tied = candidates.filter(it => it.billed == lowest)
  tied.min_by(it => (-it.schedule.speed, minutes_apart(it.schedule.start, present.start)))
}

fn minutes_apart(a: MinuteOfDay, b: MinuteOfDay) -> Int {
  min((a - b).abs(), minutes_per_day - (a - b).abs())
}

// Start times are shown from noon to noon, which keeps a night in one piece.
pub fn minutes_after_noon(start: MinuteOfDay) -> MinuteOfDay { (start + noon) % minutes_per_day }

pub fn start_after_noon(minutes: Int) -> MinuteOfDay { (minutes + noon).floor_mod(minutes_per_day) }
