// Adds a month's daily traffic, backups and spikes together, reading by reading.
import time { YearMonth }
import ./backup { Backup, Schedule }
import ./calendar
import ./daily { Daily }
import ./run { Runs }
import ./units { Megabits, megabits_per_gigabyte, readings_per_day }

pub data MonthTraffic { month: YearMonth, daily: Daily, backup: Backup, spikes: List<Runs> }

// The same month, with nothing changed but the backup's start and speed.
pub spec fn MonthTraffic.on_schedule(self, schedule: Schedule) -> MonthTraffic {
  MonthTraffic { ..self, backup: Backup { ..@backup, schedule } }
}

// `at` is the reading's place in the month, from 0.
pub type Reading {
  pub readonly at: Size,
  pub readonly daily: Megabits,
  pub readonly backup: Megabits,
  pub readonly spikes: Megabits,
  pub readonly height: Megabits,
}
  claim @height == @daily + @backup + @spikes
  claim @daily >= 0 and @backup >= 0 and @spikes >= 0

pub fn Reading.new(at: Size, daily: Megabits, backup: Megabits, spikes: Megabits) -> Reading {
  proved require daily >= 0 and backup >= 0 and spikes >= 0

  Reading { at, daily, backup, spikes, height: daily + backup + spikes }
}

pub fn MonthTraffic.readings(self) -> List<Reading> {
  claim result.size == calendar.reading_count(@month)
  claim every at, reading in result {
    reading.daily == @daily.by_reading(@month)[at]
      and reading.backup == @backup.by_reading()[at % readings_per_day]
      and reading.spikes == @spikes.sum(runs => runs.sum(run => run.sent_in(at)))
  }

  claim every at, reading in result {
    reading.at == at
      and reading.height
        == @daily.by_reading(@month)[at]
          + @backup.by_reading()[at % readings_per_day]
          + @spikes.sum(runs => runs.sum(run => run.sent_in(at)))
  }

  // The schedule doesn't appear here, so no schedule changes what the month's backups send.
  claim result.sum(reading => reading.backup)
    == calendar.day_count(@month) * @backup.gigabytes * megabits_per_gigabyte

  // Each run sends its rate for as much of its length as is in the month.
  claim result.sum(reading => reading.spikes)
    == @spikes.sum(runs => runs.sum(run => run.sent_before(calendar.day_count(@month) * 24 * 60)))

  ordinary = @daily.by_reading(@month)
  backups = repeated(@backup.by_reading(), calendar.day_count(@month))
  readings = List.filled_by(backups.size, at => {
    Reading(at, ordinary[at], backups[at], @spikes.sum(runs => runs.sum(run => run.sent_in(at))))
  })

  proof spikes_add_up(readings, @spikes)
  readings
}

// Everything but the backup. The page needs this for every month at each change, so it only visits
// the readings that a run covers.
pub fn MonthTraffic.other_traffic(self) -> List<Megabits> {
  claim result.size == calendar.reading_count(@month)
  claim every at, sent in result {
    sent == @daily.by_reading(@month)[at] + @spikes.sum(runs => runs.sum(run => run.sent_in(at)))
  }

  var heights = @daily.by_reading(@month)
  for runs in @spikes {
    for run in runs { run.add_to(edit heights) }
  }

  heights
}

proof fn spikes_add_up(readings: [Reading], spikes: [Runs]) {
  require every at, reading in readings {
    reading.spikes == spikes.sum(runs => runs.sum(run => run.sent_in(at)))
  }

  claim readings.sum(reading => reading.spikes)
    == spikes.sum(runs => runs.sum(run => run.sent_before(readings.size * 5)))

  if readings.size > 0 { spikes_add_up(readings[..readings.size - 1], spikes) }
}

fn repeated(day: [Megabits], times: calendar.DayCount) -> List<Megabits> {
  require day.size == readings_per_day
  claim result.size == times * readings_per_day and result.sum() == times * day.sum()
  claim every at, sent in result { sent == day[at % readings_per_day] }

  var month = List<Megabits>()
  for _ in 0..times { month.extend(day) }

  month
}
