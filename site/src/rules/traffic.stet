// The traffic that the owner describes, and what it comes to in each month of the term.
import json { Json }
import time { YearMonth }
import ./backup { Backup, Schedule, max_gigabytes }
import ./calendar
import ./daily { Daily }
import ./growth { Growth, compounded, grown }
import ./month { MonthTraffic, Reading }
import ./run { a_reading_is_five_minutes }
import ./spike { Spike, each_minute_is_sent_or_told }
import ./term { Term, minutes_in }
import ./units { max_mbps }

// `daily` and `backup` are the first month's.
pub data Traffic {
  term: Term,
  daily: Daily,
  daily_growth: Growth = 0.0,
  backup: Backup,
  backup_growth: Growth = 0.0,
  spikes: List<Spike>,
}

// The new version stops a tab of an older release from billing a term as if it were one month.
pub Traffic is Json {
  version = 2
  fn upgrade(take old: TrafficV1) -> Traffic {
    Traffic {
      term: Term { first: old.month, length: 1 },
      daily: old.daily,
      backup: old.backup,
      spikes: old.spikes,
    }
  }
}

// Older saves and links hold this, which is one month.
data TrafficV1 { month: YearMonth, daily: Daily, backup: Backup, spikes: List<Spike> }
pub TrafficV1 is Json

// The same term, with nothing changed but the backup's start and speed.
pub spec fn Traffic.on_schedule(self, schedule: Schedule) -> Traffic {
  Traffic { ..self, backup: Backup { ..@backup, schedule } }
}

// `at` is the month's place in the term, from 0.
pub fn Traffic.daily_in(self, at: Size) -> Daily {
  claim result.quiet == min(compounded(@daily.quiet, @daily_growth, at), 400_000)
  claim result.weekday_peak == min(compounded(@daily.weekday_peak, @daily_growth, at), 400_000)
  claim result.weekend_peak == min(compounded(@daily.weekend_peak, @daily_growth, at), 400_000)
  claim result.busiest_at == @daily.busiest_at and result.variation == @daily.variation

  Daily {
    ..@daily,
    quiet: grown(@daily.quiet, @daily_growth, at, max_mbps),
    weekday_peak: grown(@daily.weekday_peak, @daily_growth, at, max_mbps),
    weekend_peak: grown(@daily.weekend_peak, @daily_growth, at, max_mbps),
  }
}

pub fn Traffic.backup_in(self, at: Size) -> Backup {
  claim result.gigabytes == min(compounded(@backup.gigabytes, @backup_growth, at), 100_000)
  claim result.schedule == @backup.schedule and result.top_speed == @backup.top_speed

  Backup { ..@backup, gigabytes: grown(@backup.gigabytes, @backup_growth, at, max_gigabytes) }
}

// One schedule serves the whole term, so it has to suit this one.
pub fn Traffic.largest_backup(self) -> Backup {
  claim result.schedule == @backup.schedule and result.top_speed == @backup.top_speed
  claim any at in 0..@term.length { result == @backup_in(at) }
  claim every at in 0..@term.length {
    if @backup_in(at) returns backup { backup.gigabytes <= result.gigabytes }
  }

  var largest = @backup_in(0)
  for at in 1..@term.length {
    backup = @backup_in(at)
    if backup.gigabytes > largest.gigabytes { largest = backup }
  }

  largest
}

// So a schedule that has no warning at the largest size would have none in any month.
pub proof fn the_largest_backup_speaks_for_all(traffic: Traffic, schedule: Schedule, at: Size) {
  require at < traffic.term.length
  claim if traffic.largest_backup() returns largest and traffic.backup_in(at) returns backup {
    (not Backup { ..backup, schedule }.is_too_fast()
        or Backup { ..largest, schedule }.is_too_fast())
      and (not Backup { ..backup, schedule }.takes_over_a_day()
        or Backup { ..largest, schedule }.takes_over_a_day())
  }
}

pub fn Traffic.in_month(self, at: Size) -> MonthTraffic {
  require at < @term.length
  claim @term.first.months_until(result.month) == at
  claim result.daily == @daily_in(at) and result.backup == @backup_in(at)
  claim result.spikes.size == @spikes.size
  claim every i, spike in @spikes { result.spikes[i] == spike.runs_during(@term.months(), at) }

  months = @term.months()
  MonthTraffic {
    month: months[at],
    daily: @daily_in(at),
    backup: @backup_in(at),
    spikes: @spikes.map(spike => spike.runs_during(months, at)),
  }
}

pub fn Traffic.months(self) -> List<MonthTraffic> {
  claim result.size == @term.length and every at, month in result { month == @in_month(at) }

  List.filled_by(@term.length, at => @in_month(at))
}

// Whether these are the readings of the term's month at `at`, as far as its spikes go: each has
// what every run sends in its five minutes of the term, and they add up to what's sent in the
// month.
pub spec fn Traffic.has_spikes_of(self, months: [YearMonth], at: Int, readings: [Reading]) -> Bool {
  if not (0 <= at < months.size) { return false }
  (from, to) = (minutes_in(months[..at]), minutes_in(months[..at + 1]))
  readings.size * 5 == to - from
    and (every i, reading in readings {
      reading.spikes == @spikes.sum(spike => {
        [0, 1, 2, 3, 4].sum(minute => spike.sent_in_minute(months, from + i * 5 + minute))
      })
    })
    and readings.sum(reading => reading.spikes)
      == @spikes.sum(spike => spike.sent_before(months, to) - spike.sent_before(months, from))
}

pub proof fn a_month_has_its_own_minutes(
  traffic: Traffic,
  at: Size,
  months: List<YearMonth>,
  month: MonthTraffic,
  readings: List<Reading>,
) {
  require at < traffic.term.length and months == traffic.term.months()
  require month == traffic.in_month(at) and readings == month.readings()
  claim traffic.has_spikes_of(months, at, readings)

  spec (from, to) = (minutes_in(months[..at]), minutes_in(months[..at + 1]))
  prove month.month == months[at]
  prove to - from == calendar.day_count(month.month) * 24 * 60
  prove every i, spike in traffic.spikes {
    month.spikes[i].sum(run => run.sent_before(to - from))
      == spike.sent_before(months, to) - spike.sent_before(months, from)
  }

  prove every i, spike in traffic.spikes {
    every minute in 0..to - from {
      month.spikes[i].sum(run => run.sent_in_minute(minute))
        == spike.sent_in_minute(months, from + minute)
    }
  }

  prove month.spikes.map(runs => runs.sum(run => run.sent_before(to - from)))
    == traffic.spikes.map(spike => spike.sent_before(months, to) - spike.sent_before(months, from))
  prove every i, reading in readings {
    reading.spikes == traffic.spikes.sum(spike => {
      [0, 1, 2, 3, 4].sum(minute => spike.sent_in_minute(months, from + i * 5 + minute))
    })
  } by {
    prove every j, runs in month.spikes {
      runs.sum(run => run.sent_in(i)) == [0, 1, 2, 3, 4].sum(
        minute => traffic.spikes[j].sent_in_minute(months, from + i * 5 + minute)
      )
    } by {
      a_reading_is_five_minutes(runs, i)
    }

    prove month.spikes.map(runs => runs.sum(run => run.sent_in(i))) == traffic.spikes.map(spike => {
      [0, 1, 2, 3, 4].sum(minute => spike.sent_in_minute(months, from + i * 5 + minute))
    })
  }
}

// So all that the spikes' runs send is in the months' readings, once, or else in an overrun.
pub proof fn no_part_of_a_spike_is_lost(
  traffic: Traffic,
  months: [YearMonth],
  readings: [List<Reading>],
) {
  require readings.size == months.size
  require every at, month in readings { traffic.has_spikes_of(months, at, month) }
  claim readings.sum(month => month.sum(reading => reading.spikes)) == traffic.spikes.sum(it => {
    it.rate * 60 * (it.starts(months).size * it.minutes - it.minutes_past_end(months))
  })

  prove every spike in traffic.spikes {
    spike.sent_before(months, 0) == 0
      and spike.sent_before(months, minutes_in(months))
        == spike.rate * 60
          * (spike.starts(months).size * spike.minutes - spike.minutes_past_end(months))
  } by {
    each_minute_is_sent_or_told(spike, months)
  }

  months_add_up(traffic, months, readings, months.size)
}

proof fn months_add_up(
  traffic: Traffic,
  months: [YearMonth],
  readings: [List<Reading>],
  count: Int,
) {
  require 0 <= count <= readings.size and readings.size == months.size
  require every at, month in readings { traffic.has_spikes_of(months, at, month) }
  require every spike in traffic.spikes { spike.sent_before(months, 0) == 0 }
  claim readings[..count].sum(month => month.sum(reading => reading.spikes))
    == traffic.spikes.sum(it => it.sent_before(months, minutes_in(months[..count])))

  if count > 0 {
    months_add_up(traffic, months, readings, count - 1)
    prove traffic.has_spikes_of(months, count - 1, readings[count - 1])
  }
}
