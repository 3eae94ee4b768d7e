// The hours in which the backup is allowed to run.
import json { Json }
import ./backup { Backup, Schedule }
import ./units { MinuteOfDay, minutes_per_day }

// It passes midnight if it closes at an earlier time of day than it opens.
pub data BackupWindow is Json { opens: MinuteOfDay, closes: MinuteOfDay } where opens != closes

pub const overnight = BackupWindow { opens: 22 * 60, closes: 6 * 60 }

// Whether it's open for the minute that begins at that time of day.
pub fn BackupWindow.is_open_at(self, minute: Int) -> Bool {
  if @opens < @closes { @opens <= minute < @closes } else { minute >= @opens or minute < @closes }
}

// How long it is from that time until the closing that follows.
fn BackupWindow.minutes_left(self, minute: MinuteOfDay) -> Int {
  (@closes - minute).floor_mod(minutes_per_day)
}

// The run starts at or after an opening, which may be yesterday's, and ends by the closing that
// follows.
spec fn runs_inside(backup: Backup, window: BackupWindow) -> Bool {
  (start, speed) = (backup.schedule.start, backup.schedule.speed)
  closing = if window.opens < window.closes { window.closes } else { window.closes + 1440 }
  any day in 0..2 {
    window.opens <= start + day * 1440
      and backup.gigabytes * 8000 <= (closing - start - day * 1440) * 60 * speed
  }
}

pub spec fn sends_outside(backup: Backup, window: BackupWindow) -> Bool {
  any minute in 0..1440 {
    not window.is_open_at(minute) and backup.sent_in_minute(minute) > 0
  }
}

// A backup of 0 GB is never outside, wherever it starts.
pub fn BackupWindow.excludes(self, backup: Backup) -> Bool {
  claim result == (backup.gigabytes > 0 and not runs_inside(backup, self))
  claim result == sends_outside(backup, self)

  start = backup.schedule.start

  // A run that's outside sends in its first minute, or in the first minute after the closing.
  prove backup.gigabytes == 0 or backup.sent_in_minute(start) > 0
  prove backup.minutes() <= @minutes_left(start) or backup.sent_in_minute(@closes) > 0
  backup.gigabytes > 0 and (not @is_open_at(start) or backup.minutes() > @minutes_left(start))
}

pub proof fn less_stays_inside(window: BackupWindow, larger: Backup, smaller: Backup) {
  require smaller.schedule == larger.schedule and smaller.gigabytes <= larger.gigabytes
  require not window.excludes(larger)
  claim not sends_outside(smaller, window)
}

// The lowest whole speed at which a run from the opening ends in time. It may not be possible.
pub fn BackupWindow.speed_needed(self, backup: Backup) -> Int {
  spec closing = if @opens < @closes { @closes } else { @closes + 1440 }
  spec seconds = (closing - @opens) * 60
  claim (result - 1) * seconds < backup.gigabytes * 8000 <= result * seconds

  backup.megabits().ceil_div(@minutes_left(@opens) * 60)
}

// The slowest run from the opening that ends in time. There's none just when no schedule that's
// possible is inside the window, since a run that's cut off at the closing would send less.
pub fn BackupWindow.fit(self, backup: Backup) -> Schedule? {
  claim if result is some(schedule) {
    schedule.start == @opens
      and backup.can_run_at(schedule.speed)
      and not @excludes(Backup { ..backup, schedule })
  }

  claim every other: Schedule {
    if other.speed <= backup.top_speed and not @excludes(Backup { ..backup, schedule: other }) {
      result is some(schedule) and schedule.speed <= other.speed
    }
  }

  // Even a backup of 0 GB has to have a speed.
  speed = max(@speed_needed(backup), 1)
  if speed > backup.top_speed { return none }
  Schedule { start: @opens, speed }
}
