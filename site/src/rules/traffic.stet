// The traffic that the owner describes, and what it comes to in each month of the term.
import json { Json }
import time { YearMonth }
import ./backup { Backup, Schedule, max_gigabytes }
import ./backup_window { BackupWindow, less_stays_inside, sends_outside }
import ./calendar
import ./daily { Daily }
import ./growth { Growth, compounded, grown }
import ./month { MonthTraffic, Reading }
import ./run { a_reading_is_five_minutes }
import ./spike { Spike, each_minute_is_sent_or_told }
import ./term { Term, minutes_in }
import ./units { max_mbps }

part proofs/traffic

// `daily` and `backup` are the first month's.
pub data Traffic {
  term: Term,
  daily: Daily,
  daily_growth: Growth = 0.0,
  backup: Backup,
  backup_growth: Growth = 0.0,
  spikes: List<Spike>,
}

// The new version stops a tab of an older release from billing a term as if it were one month.
pub Traffic is Json {
  version = 2
  fn upgrade(take old: TrafficV1) -> Traffic {
    Traffic {
      term: Term { first: old.month, length: 1 },
      daily: old.daily,
      backup: old.backup,
      spikes: old.spikes,
    }
  }
}

// Older saves and links hold this, which is one month.
data TrafficV1 { month: YearMonth, daily: Daily, backup: Backup, spikes: List<Spike> }
pub TrafficV1 is Json

// The same term, with nothing changed but the backup's start and speed.
pub spec fn Traffic.on_schedule(self, schedule: Schedule) -> Traffic {
  Traffic { ..self, backup: Backup { ..@backup, schedule } }
}

// `at` is the month's place in the term, from 0.
pub fn Traffic.daily_in(self, at: Size) -> Daily {
  claim result.quiet == min(compounded(@daily.quiet, @daily_growth, at), 400_000)
  claim result.weekday_peak == min(compounded(@daily.weekday_peak, @daily_growth, at), 400_000)
  claim result.weekend_peak == min(compounded(@daily.weekend_peak, @daily_growth, at), 400_000)
  claim result.busiest_at == @daily.busiest_at and result.variation == @daily.variation

  Daily {
    ..@daily,
    quiet: grown(@daily.quiet, @daily_growth, at, max_mbps),
    weekday_peak: grown(@daily.weekday_peak, @daily_growth, at, max_mbps),
    weekend_peak: grown(@daily.weekend_peak, @daily_growth, at, max_mbps),
  }
}

pub fn Traffic.backup_in(self, at: Size) -> Backup {
  claim result.gigabytes == min(compounded(@backup.gigabytes, @backup_growth, at), 100_000)
  claim result.schedule == @backup.schedule and result.top_speed == @backup.top_speed

  Backup { ..@backup, gigabytes: grown(@backup.gigabytes, @backup_growth, at, max_gigabytes) }
}

// One schedule serves the whole term, so it has to suit this one.
pub fn Traffic.largest_backup(self) -> Backup {
  claim result.schedule == @backup.schedule and result.top_speed == @backup.top_speed
  claim any at in 0..@term.length { result == @backup_in(at) }
  claim every at in 0..@term.length {
    if @backup_in(at) returns backup { backup.gigabytes <= result.gigabytes }
  }

  var largest = @backup_in(0)
  for at in 1..@term.length {
    backup = @backup_in(at)
    if backup.gigabytes > largest.gigabytes { largest = backup }
  }

  largest
}

// So a schedule that has no warning at the largest size would have none in any month.
pub proof fn the_largest_backup_speaks_for_all(traffic: Traffic, schedule: Schedule, at: Size) {
  require at < traffic.term.length
  claim if traffic.largest_backup() returns largest and traffic.backup_in(at) returns backup {
    (not Backup { ..backup, schedule }.is_too_fast()
        or Backup { ..largest, schedule }.is_too_fast())
      and (not Backup { ..backup, schedule }.takes_over_a_day()
        or Backup { ..largest, schedule }.takes_over_a_day())
  }
}

// A schedule is warned of being outside the window just when it sends outside it in some month.
pub proof fn warns_of_what_is_outside(
  traffic: Traffic,
  window: BackupWindow,
  schedule: Schedule,
  largest: Backup,
) {
  require largest == traffic.largest_backup()

  spec is_warned = window.excludes(Backup { ..largest, schedule })
  claim if is_warned {
    any at in 0..traffic.term.length {
      sends_outside(Backup { ..traffic.backup_in(at), schedule }, window)
    }
  } else {
    every at in 0..traffic.term.length {
      if traffic.backup_in(at) returns backup {
        not sends_outside(Backup { ..backup, schedule }, window)
      }
    }
  }

  if not is_warned {
    prove every at in 0..traffic.term.length {
      if traffic.backup_in(at) returns backup {
        not sends_outside(Backup { ..backup, schedule }, window)
      }
    } by {
      if traffic.backup_in(at) returns backup {
        less_stays_inside(window, Backup { ..largest, schedule }, Backup { ..backup, schedule })
      }
    }
  }
}

pub fn Traffic.in_month(self, at: Size) -> MonthTraffic {
  require at < @term.length
  claim @term.first.months_until(result.month) == at
  claim result.daily == @daily_in(at) and result.backup == @backup_in(at)
  claim result.spikes.size == @spikes.size
  claim every i, spike in @spikes { result.spikes[i] == spike.runs_during(@term.months(), at) }

  months = @term.months()
  MonthTraffic {
    month: months[at],
    daily: @daily_in(at),
    backup: @backup_in(at),
    spikes: @spikes.map(spike => spike.runs_during(months, at)),
  }
}

pub fn Traffic.months(self) -> List<MonthTraffic> {
  claim result.size == @term.length and every at, month in result { month == @in_month(at) }

  List.filled_by(@term.length, at => @in_month(at))
}
