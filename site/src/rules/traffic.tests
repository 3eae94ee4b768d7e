// A flat 100 Mbps, and a backup that adds 200 Mbps from 23:30 until 00:30.
fn april(spikes: List<Spike>) -> List<Reading> {
  Traffic {
    month: YearMonth { year: 2027, month: 4 },
    daily: Daily { quiet: 100, weekday_peak: 100, weekend_peak: 100, busiest_at: 0, variation: 0 },
    backup: Backup {
      gigabytes: 90,
      schedule: Schedule { start: 1410, speed: 200 },
      top_speed: 200,
    },
    spikes,
  }.readings()
}

test "traffic that overlaps is added" {
  readings = april([
    Spike { name: "Sale", day: 2, start: 25, minutes: 10, rate: 400 },
    Spike { name: "Attack", day: 2, start: 20, minutes: 10, rate: 800 },
  ])
  expect readings[291..296].map(it => it.height / 300) == [300, 1100, 1500, 500, 100]
}

test "a month has as many whole backups as nights" {
  expect april([]).sum(it => it.backup) == 30 * 90 * 8000
}

test "the part of a spike that's after the month's end is left out" {
  readings = april([
    Spike { name: "Late", day: 30, start: 1430, minutes: 60, rate: 10 },
    Spike { name: "Never", day: 31, start: 0, minutes: 60, rate: 10 },
  ])
  expect readings.sum(it => it.spikes) == 10 * 60 * 10
}

// Follows each night's run, and each spike, a minute at a time. It starts early enough to include
// the runs that are still going when the month begins.
fn bursts_by_minute(backup: Backup, spikes: [Spike], days: Int) -> List<Int> {
  var minutes = List.filled(days * 1440, 0)
  for night in -30..days {
    var minute = night * 1440 + backup.schedule.start, unsent = backup.gigabytes * 8000
    while unsent > 0 {
      if 0 <= minute < minutes.size { minutes[minute] += min(unsent, backup.schedule.speed * 60) }
      unsent -= backup.schedule.speed * 60
      minute += 1
    }
  }

  for spike in spikes {
    start = (spike.day - 1) * 1440 + spike.start
    for minute in start..min(start + spike.minutes, minutes.size) {
      minutes[minute] += spike.rate * 60
    }
  }

  minutes
}

test "a month matches one that's followed minute by minute" (
  month: YearMonth,
  size: u8,
  schedule: Schedule,
  first: Spike,
  second: Spike,
) {
  set_time_limit(120s)
  backup = Backup { gigabytes: size, schedule, top_speed: 1 }
  daily = Daily { quiet: 7, weekday_peak: 7, weekend_peak: 7, busiest_at: 0, variation: 0 }
  readings = Traffic { month, daily, backup, spikes: [first, second] }.readings()
  minutes = bursts_by_minute(backup, [first, second], month.last_day().day)
  expected = List.filled_by(minutes.size / 5, at => 2100 + minutes[at * 5..at * 5 + 5].sum())
  expect readings.map(it => it.height) == expected
}
