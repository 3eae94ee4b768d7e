import ../helpers { backup_of }

test "a run that starts and ends inside readings fills part of each" {
  // 9 GB is 72,000 megabits, which is twelve minutes at 100 Mbps: from 01:02 to 01:14.
  backup = backup_of(9, "01:02", 100)
  expect backup.minutes() == 12
  expect backup.by_reading()[11..16] == [0, 18_000, 30_000, 24_000, 0]
}

test "a run that passes midnight ends at the start of the day" {
  day = backup_of(9, "23:55", 100).by_reading()
  expect day[286..] == [0, 30_000]
  expect day[..3] == [30_000, 12_000, 0]
}

test "a run of more than a day overlaps the next one" {
  // 135 GB takes thirty hours at 10 Mbps, so two runs are going from midnight until six.
  expect backup_of(135, "00:00", 10).by_reading() == List.filled(72, 6000) + List.filled(216, 3000)
}

test "the largest backup at the slowest speed still sends everything" {
  expect backup_of(100_000, "23:59", 1).by_reading().sum() == 800_000_000
}

test "a day matches one run, followed minute by minute" (size: u8, start: MinuteOfDay, rate: u8) {
  speed = Int(rate) + 1
  var expected = List.filled(288, 0), unsent = Int(size) * 8000, minute: Int = start
  while unsent > 0 {
    expected[minute / 5 % 288] += min(unsent, speed * 60)
    unsent -= speed * 60
    minute += 1
  }

  backup = Backup { gigabytes: size, schedule: Schedule { start, speed }, top_speed: speed }
  expect backup.by_reading() == expected
  expect backup.minutes() == minute - start
}
