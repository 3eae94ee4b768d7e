import ../helpers { backup_of, minute_at }

fn between(opens: Str, closes: Str) -> BackupWindow {
  BackupWindow { opens: minute_at(opens), closes: minute_at(closes) }
}

test "a run may start at the opening and end at the closing, and not a moment beyond" {
  // 360 GB takes two hours at 400 Mbps, and 18 seconds more at 399.
  window = between("22:00", "06:00")
  expect ["21:59", "22:00", "00:00", "04:00", "04:01", "06:00"].map(
    start => window.excludes(backup_of(360, start, 400))
  ) == [true, false, false, false, true, true]
  expect window.excludes(backup_of(360, "04:00", 399))
  expect not window.excludes(backup_of(0, "12:00", 400))
}

test "a run that ends in the next night's window is outside" {
  expect between("22:00", "06:00").excludes(backup_of(360, "23:00", 34))
  expect between("00:01", "00:00").excludes(backup_of(432, "00:01", 40))
}

// A run starts at or after an opening, which may be yesterday's, and ends by the closing that
// follows. This works that out on a clock that doesn't wrap.
fn is_inside_plainly(window: BackupWindow, backup: Backup) -> Bool {
  (start, speed) = (backup.schedule.start, backup.schedule.speed)
  [window.opens - 1440, window.opens].any(opening => {
    var closing = window.closes - 1440
    while closing <= opening { closing += 1440 }

    opening <= start and backup.gigabytes * 8000 <= (closing - start) * 60 * speed
  })
}

test "a backup is outside just when the plain rule says so" (window: BackupWindow, backup: Backup) {
  for start in 0..1440 {
    moved = Backup { ..backup, schedule: Schedule { ..backup.schedule, start } }
    expect window.excludes(moved) == (backup.gigabytes > 0 and not is_inside_plainly(window, moved))
  }
}

test "the fitted speed is the lowest whole one, up to the fastest possible" {
  backup = backup_of(360, "12:00", 7)
  expect between("22:00", "06:00").fit(backup) == Schedule { start: 1320, speed: 100 }
  expect between("22:01", "06:00").fit(backup) == Schedule { start: 1321, speed: 101 }
  expect between("22:00", "00:00").fit(backup) == Schedule { start: 1320, speed: 400 }
  expect between("22:00", "23:59").fit(backup) is none
  expect between("23:59", "00:00").fit(backup_of(100_000, "12:00", 7)) is none
  expect between("23:59", "00:00").fit(backup_of(0, "12:00", 7))?.speed == 1
}
