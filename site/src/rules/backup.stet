// The nightly backup, and how its data falls into the readings of a day.
import json { Json }
import ./units {
  Mbps, Megabits, MinuteOfDay, megabits_per_gigabyte, minutes_per_day, minutes_per_reading,
  readings_per_day, seconds_per_reading,
}

pub type Gigabytes = Int where 0 <= it <= 100_000, "Enter a whole number from 0 to 100,000."
pub type Speed = Int where 1 <= it <= 400_000, "Enter a whole number from 1 to 400,000."

// A schedule has no size and no duration, so changing one can't change how much is sent.
pub data Schedule is Json { start: MinuteOfDay, speed: Speed }

// `top_speed` only limits which schedules are suggested.
pub data Backup is Json { gigabytes: Gigabytes, schedule: Schedule, top_speed: Speed }

pub fn Backup.megabits(self) -> Megabits { @gigabytes * megabits_per_gigabyte }

// How long one run takes, counting a minute that's only begun.
pub fn Backup.minutes(self) -> Int { @megabits().ceil_div(@schedule.speed * 60) }

pub fn Backup.rescheduled(self, schedule: Schedule) -> Backup { Backup { ..self, schedule } }

// What the backup adds to each reading of a day. A run that passes midnight comes round to the
// start of the list, since that's where the previous night's run ends. A run of more than a day
// overlaps the next, and both are counted.
pub fn Backup.by_reading(self) -> List<Megabits> {
  claim result.size == readings_per_day
  claim result.sum() == @gigabytes * megabits_per_gigabyte
  claim every sent in result { sent >= 0 }

  per_minute = @schedule.speed * 60
  whole_days = @megabits() / (per_minute * minutes_per_day)
  var day = List.filled(readings_per_day, whole_days * per_minute * minutes_per_reading)
  var unsent = @megabits() % (per_minute * minutes_per_day)
  for elapsed in 0..minutes_per_day {
    invariant day.sum() + unsent == @megabits()
    invariant 0 <= unsent <= (minutes_per_day - elapsed) * per_minute

    minute = (@schedule.start + elapsed) % minutes_per_day
    sent = min(unsent, per_minute)
    day[minute / minutes_per_reading] += sent
    unsent -= sent
  }

  day
}
