// The nightly backup, and how its data falls into the readings of a day.
import json { Json }
import ./units {
  Mbps, Megabits, MinuteOfDay, megabits_per_gigabyte, minutes_per_day, minutes_per_reading,
  readings_per_day, seconds_per_reading,
}

pub const max_gigabytes = 100_000

pub type Gigabytes = Int where 0 <= it <= max_gigabytes, "Enter a whole number from 0 to 100,000."
pub type Speed = Int where 1 <= it <= 400_000, "Enter a whole number from 1 to 400,000."

// A schedule has no size and no duration, so changing one can't change how much is sent.
pub data Schedule is Json { start: MinuteOfDay, speed: Speed }

// `top_speed` limits which schedules are suggested. The owner's own may be faster, with a warning.
pub data Backup is Json { gigabytes: Gigabytes, schedule: Schedule, top_speed: Speed }

pub fn Backup.megabits(self) -> Megabits { @gigabytes * megabits_per_gigabyte }

// How long one run takes, counting a minute that's only begun.
pub fn Backup.minutes(self) -> Int {
  claim (result - 1) * @schedule.speed * 60 < @gigabytes * 8000 <= result * @schedule.speed * 60

  @megabits().ceil_div(@schedule.speed * 60)
}

// The lowest whole speed at which a run takes 24 hours at most.
pub fn Backup.slowest_speed(self) -> Int {
  claim (result - 1) * 24 * 60 * 60 < @gigabytes * 8000 <= result * 24 * 60 * 60

  @megabits().ceil_div(minutes_per_day * 60)
}

// Whether the page may suggest this speed. A slower run would overlap the next, and they'd add up.
pub fn Backup.can_run_at(self, speed: Speed) -> Bool {
  claim result == (speed <= @top_speed and @gigabytes * 8000 <= speed * 24 * 60 * 60)

  @slowest_speed() <= speed <= @top_speed
}

pub fn Backup.is_too_fast(self) -> Bool { @gigabytes > 0 and @schedule.speed > @top_speed }

pub fn Backup.takes_over_a_day(self) -> Bool { @minutes() > minutes_per_day }

// The owner is warned of just the speeds that the page wouldn't suggest, unless there's no backup.
// So one that has no warning never sends faster than is possible.
pub proof fn warns_of_what_cannot_be_run(backup: Backup) {
  spec is_warned = backup.is_too_fast() or backup.takes_over_a_day()
  claim is_warned == (backup.gigabytes > 0 and not backup.can_run_at(backup.schedule.speed))
  claim is_warned
    or every minute in 0..1440 { backup.sent_in_minute(minute) <= backup.top_speed * 60 }
}

pub fn Backup.rescheduled(self, schedule: Schedule) -> Backup {
  claim result.schedule == schedule
  claim result.gigabytes == @gigabytes and result.top_speed == @top_speed
  claim result.by_reading().sum() == @by_reading().sum()

  Backup { ..self, schedule }
}

// What's sent in one minute of the day, by the latest run and by any earlier ones that are still
// going.
pub spec fn Backup.sent_in_minute(self, minute: Int) -> Megabits {
  per_minute = @schedule.speed * 60
  sent_by_runs(@gigabytes * 8000 - minutes_since(@schedule.start, minute) * per_minute, per_minute)
}

spec fn minutes_since(start: Int, minute: Int) -> Int {
  if minute >= start { minute - start } else { minute + 1440 - start }
}

// A run goes at full speed until nothing is `unsent`. The run before it is a day further on.
spec fn sent_by_runs(unsent: Megabits, per_minute: Megabits) -> Megabits {
  claim result >= 0

  if unsent <= 0 or per_minute <= 0 { return 0 }
  min(unsent, per_minute) + sent_by_runs(unsent - per_minute * 1440, per_minute)
}

// What the backup adds to each reading of a day. A run that passes midnight comes round to the
// start of the list, since that's where the previous night's run ends. A run of more than a day
// overlaps the next, and both are counted.
pub fn Backup.by_reading(self) -> List<Megabits> {
  claim result.size == readings_per_day
  claim result.sum() == @gigabytes * megabits_per_gigabyte
  claim every sent in result { sent >= 0 }
  claim every at, sent in result {
    sent == [0, 1, 2, 3, 4].sum(minute => @sent_in_minute(at * 5 + minute))
  }

  per_minute = @schedule.speed * 60
  whole_days = @megabits() / (per_minute * minutes_per_day)
  var day = List.filled(readings_per_day, whole_days * per_minute * minutes_per_reading)
  var unsent = @megabits() % (per_minute * minutes_per_day)
  spec rest = unsent
  for elapsed in 0..minutes_per_day {
    invariant day.sum() + unsent == @megabits()
    invariant 0 <= unsent <= (minutes_per_day - elapsed) * per_minute
    invariant unsent == max(rest - elapsed * per_minute, 0)
    invariant every at, sent in day {
      sent
        == whole_days * per_minute * 5 + [0, 1, 2, 3, 4].sum(minute => {
          since = minutes_since(@schedule.start, at * 5 + minute)
          if since < elapsed { min(max(rest - since * per_minute, 0), per_minute) } else { 0 }
        })
    }

    minute = (@schedule.start + elapsed) % minutes_per_day
    sent = min(unsent, per_minute)
    day[minute / minutes_per_reading] += sent
    unsent -= sent
  }

  prove every minute in 0..1440 {
    @sent_in_minute(minute)
      == whole_days * per_minute
        + min(max(rest - minutes_since(@schedule.start, minute) * per_minute, 0), per_minute)
  } by {
    whole_days_run_at_full_speed(
      whole_days,
      rest - minutes_since(@schedule.start, minute) * per_minute,
      per_minute,
    )
  }

  day
}

proof fn whole_days_run_at_full_speed(days: Int, rest: Megabits, per_minute: Megabits) {
  require days >= 0 and per_minute > 0 and -1439 * per_minute <= rest < 1440 * per_minute
  claim sent_by_runs(days * per_minute * 1440 + rest, per_minute)
    == days * per_minute + min(max(rest, 0), per_minute)

  if days > 0 { whole_days_run_at_full_speed(days - 1, rest, per_minute) }
}
