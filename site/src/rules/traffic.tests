// A flat 100 Mbps, and a backup that adds 200 Mbps from 23:30 until 00:30.
fn april(spikes: List<Spike>) -> List<Reading> {
  Traffic {
    month: YearMonth { year: 2027, month: 4 },
    daily: Daily { quiet: 100, weekday_peak: 100, weekend_peak: 100, busiest_at: 0, variation: 0 },
    backup: Backup {
      gigabytes: 90,
      schedule: Schedule { start: 1410, speed: 200 },
      top_speed: 200,
    },
    spikes,
  }.readings()
}

test "traffic that overlaps is added" {
  readings = april([
    Spike { name: "Sale", day: 2, start: 25, minutes: 10, rate: 400 },
    Spike { name: "Attack", day: 2, start: 20, minutes: 10, rate: 800 },
  ])
  expect readings[291..296].map(it => it.height / 300) == [300, 1100, 1500, 500, 100]
}

test "a month has as many whole backups as nights" {
  expect april([]).sum(it => it.backup) == 30 * 90 * 8000
}

test "the part of a spike that's after the month's end is left out" {
  readings = april([
    Spike { name: "Late", day: 30, start: 1430, minutes: 60, rate: 10 },
    Spike { name: "Never", day: 31, start: 0, minutes: 60, rate: 10 },
  ])
  expect readings.sum(it => it.spikes) == 10 * 60 * 10
}
