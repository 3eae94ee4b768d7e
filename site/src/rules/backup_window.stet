// The hours in which the backup is allowed to run.
import json { Json }
import ./units { MinuteOfDay }

// It passes midnight if it closes at an earlier time of day than it opens.
pub data BackupWindow is Json { opens: MinuteOfDay, closes: MinuteOfDay } where opens != closes

pub const overnight = BackupWindow { opens: 22 * 60, closes: 6 * 60 }
