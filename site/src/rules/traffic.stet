// The traffic that the owner describes, and what it comes to in each month of the term.
import json { Json }
import time { YearMonth }
import ./backup { Backup, Schedule }
import ./daily { Daily }
import ./month { MonthTraffic, Reading }
import ./spike { Spike }
import ./term { Term, minutes_in }

pub data Traffic { term: Term, daily: Daily, backup: Backup, spikes: List<Spike> }

// The new version stops a tab of an older release from billing a term as if it were one month.
pub Traffic is Json {
  version = 2
  fn upgrade(take old: TrafficV1) -> Traffic {
    Traffic {
      term: Term { first: old.month, length: 1 },
      daily: old.daily,
      backup: old.backup,
      spikes: old.spikes,
    }
  }
}

// Older saves and links hold this, which is one month.
data TrafficV1 { month: YearMonth, daily: Daily, backup: Backup, spikes: List<Spike> }
pub TrafficV1 is Json

// The same term, with nothing changed but the backup's start and speed.
pub spec fn Traffic.on_schedule(self, schedule: Schedule) -> Traffic {
  Traffic { ..self, backup: Backup { ..@backup, schedule } }
}

// `at` is the month's place in the term, from 0.
pub fn Traffic.in_month(self, at: Size) -> MonthTraffic {
  require at < @term.length
  claim @term.first.months_until(result.month) == at
  claim result.spikes.size == @spikes.size
  claim every i, spike in @spikes { result.spikes[i] == spike.runs_during(@term.months(), at) }

  months = @term.months()
  MonthTraffic {
    month: months[at],
    daily: @daily,
    backup: @backup,
    spikes: @spikes.map(spike => spike.runs_during(months, at)),
  }
}

pub fn Traffic.months(self) -> List<MonthTraffic> {
  claim result.size == @term.length and every at, month in result { month == @in_month(at) }

  List.filled_by(@term.length, at => @in_month(at))
}

// All that the spikes' runs send is in the months' readings, once, or else in an overrun.
pub proof fn no_part_of_a_spike_is_lost(traffic: Traffic, readings: [List<Reading>]) {
  require readings.size == traffic.term.length
  require every at, month in readings { month == traffic.in_month(at).readings() }

  spec months = traffic.term.months()
  claim readings.sum(month => month.sum(reading => reading.spikes)) == traffic.spikes.sum(it => {
    it.rate * 60 * (it.starts(months).size * it.minutes - it.minutes_past_end(months))
  })
}
