// The hours in which the backup is allowed to run.
import json { Json }
import ./backup { Backup }
import ./units { MinuteOfDay, minutes_per_day }

// It passes midnight if it closes at an earlier time of day than it opens.
pub data BackupWindow is Json { opens: MinuteOfDay, closes: MinuteOfDay } where opens != closes

pub const overnight = BackupWindow { opens: 22 * 60, closes: 6 * 60 }

// Whether it's open for the minute that begins at that time of day.
pub fn BackupWindow.is_open_at(self, minute: Int) -> Bool {
  if @opens < @closes { @opens <= minute < @closes } else { minute >= @opens or minute < @closes }
}

// How long it is from that time until the closing that follows.
fn BackupWindow.minutes_left(self, minute: MinuteOfDay) -> Int {
  (@closes - minute).floor_mod(minutes_per_day)
}

pub spec fn sends_outside(backup: Backup, window: BackupWindow) -> Bool {
  any minute in 0..1440 {
    not window.is_open_at(minute) and backup.sent_in_minute(minute) > 0
  }
}

// A backup of 0 GB is never outside, wherever it starts.
pub fn BackupWindow.excludes(self, backup: Backup) -> Bool {
  claim result == sends_outside(backup, self)

  start = backup.schedule.start
  backup.gigabytes > 0 and (not @is_open_at(start) or backup.minutes() > @minutes_left(start))
}
