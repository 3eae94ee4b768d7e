import ../helpers { april, backup_of }

// April's flat 100 Mbps with these spikes, and a backup that adds 200 Mbps from 23:30 until 00:30.
fn readings_with(spikes: List<Spike>) -> List<Reading> {
  Traffic { ..april().traffic, backup: backup_of(90, "23:30", 200), spikes }.in_month(0).readings()
}

test "traffic that overlaps is added" {
  readings = readings_with([
    Spike { name: "Sale", when: :monthly(2), start: 25, minutes: 10, rate: 400 },
    Spike { name: "Attack", when: :monthly(2), start: 20, minutes: 10, rate: 800 },
  ])
  expect readings[291..296].map(it => it.height / 300) == [300, 1100, 1500, 500, 100]
}

test "a month has as many whole backups as nights" {
  expect readings_with([]).sum(it => it.backup) == 30 * 90 * 8000
}

test "the part of a spike that's after the term's end is left out" {
  readings = readings_with([
    Spike { name: "Late", when: :monthly(30), start: 1430, minutes: 60, rate: 10 },
    Spike { name: "Never", when: :monthly(31), start: 0, minutes: 60, rate: 10 },
  ])
  expect readings.sum(it => it.spikes) == 10 * 60 * 10
}

fn begins_on(spike: Spike, date: time.Date) -> Bool {
  spike.when == :monthly(date.day) or spike.when == :once(date)
}

// A drawn date is seldom in the term, so this moves it to within two months of the term's start.
fn near(first: YearMonth, spike: Spike) -> Spike {
  :once(date) = spike.when else return spike
  Spike { ..spike, when: :once(first.first_day().plus_days(date.day_number() % 62) else date) }
}

// Follows each night's run, and each spike, a minute at a time. It starts early enough to include
// the runs that are still going when the month begins.
fn bursts_by_minute(backup: Backup, spikes: [Spike], month: YearMonth) -> List<Int> {
  days = month.last_day().day
  var minutes = List.filled(days * 1440, 0)
  for night in -30..days {
    var minute = night * 1440 + backup.schedule.start, unsent = backup.gigabytes * 8000
    while unsent > 0 {
      if 0 <= minute < minutes.size { minutes[minute] += min(unsent, backup.schedule.speed * 60) }
      unsent -= backup.schedule.speed * 60
      minute += 1
    }
  }

  for spike in spikes {
    date = month.first_day().through(month.last_day()).first_where(it => begins_on(spike, it))
      else continue

    start = (date.day - 1) * 1440 + spike.start
    for minute in start..min(start + spike.minutes, minutes.size) {
      minutes[minute] += spike.rate * 60
    }
  }

  minutes
}

test "a month matches one that's followed minute by minute" (
  month: YearMonth,
  size: u8,
  schedule: Schedule,
  first: Spike,
  second: Spike,
) {
  set_time_limit(120s)
  backup = Backup { gigabytes: size, schedule, top_speed: 1 }
  daily = Daily { quiet: 7, weekday_peak: 7, weekend_peak: 7, busiest_at: 0, variation: 0 }
  term = Term { first: month, length: 1 }
  spikes: List<Spike> = [near(month, first), second]
  readings = Traffic { term, daily, backup, spikes }.in_month(0).readings()
  minutes = bursts_by_minute(backup, spikes, month)
  expected = List.filled_by(minutes.size / 5, at => 2100 + minutes[at * 5..at * 5 + 5].sum())
  expect readings.map(it => it.height) == expected
}

// Walks through the calendar, and counts the runs that are going in each minute. The list goes on
// for 31 days after the term.
fn runs_by_minute(spike: Spike, term: Term) -> List<Int> {
  days = term.first.first_day().through(term.month(term.length - 1).last_day())
  var going = List.filled((days.size + 32) * 1440, 0)
  for elapsed, date in days {
    if not begins_on(spike, date) { continue }
    for minute in 0..spike.minutes { going[elapsed * 1440 + spike.start + minute] += 1 }
  }

  going
}

type Few = Int where 1 <= it <= 4

test "every minute of a run is in one month's readings, or in the overrun" (
  start: u8,
  length: Few,
  drawn: Spike,
  is_long: Bool,
) {
  set_time_limit(120s)
  term = Term { first: YearMonth { year: 2027 + start / 12 % 2, month: start % 12 + 1 }, length }
  spike = near(term.first, Spike {
    ..drawn,
    minutes: if is_long { 44_641 - drawn.minutes } else { drawn.minutes },
  })

  daily = Daily { quiet: 0, weekday_peak: 0, weekend_peak: 0, busiest_at: 0, variation: 0 }
  backup = Backup { gigabytes: 0, schedule: Schedule { start: 0, speed: 1 }, top_speed: 1 }
  months = Traffic { term, daily, backup, spikes: [spike] }.months()
  sent = months.flat_map(month => month.readings().map(it => it.height))
  going = runs_by_minute(spike, term)
  expect months.flat_map(month => month.other_traffic()) == sent
  expect sent == List.filled_by(sent.size, at => going[at * 5..at * 5 + 5].sum() * spike.rate * 60)
  expect (spike.overrun(term.months()) else 0) == going[sent.size * 5..].sum()
}

test "a run passes right through February, and the next can begin before one has ended" {
  months = Term { first: YearMonth { year: 2027, month: 1 }, length: 3 }.months()
  late = Spike { name: "Late", when: :monthly(31), start: 23 * 60, minutes: 44_640, rate: 600 }
  expect [0, 1, 2].map(at => late.runs_during(months, at).map(it => it.start))
    == [[44_580], [-60], [-60 - 28 * 1440, 44_580]]
  expect [1, 2, 3].map(count => late.overrun(months[..count])) == [743 * 60, 71 * 60, 743 * 60]
  expect Spike { ..late, when: :monthly(1) }.runs_during(months, 2).map(it => it.start)
    == [1380 - 28 * 1440, 1380]
}
