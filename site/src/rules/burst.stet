// Traffic that comes on top of the daily traffic, and that the owner might do without.
import ./backup { Backup }
import ./month { MonthTraffic, Reading }
import ./run { Runs }
import ./traffic { Traffic }
import ./units { Megabits }

pub type Burst = backup | spike(Runs)

pub fn Burst.share_of(self, reading: Reading) -> Megabits {
  claim result >= 0

  match self {
    :backup => reading.backup
    :spike(runs) => runs.sum(run => run.sent_in(reading.at))
  }
}

// Taking a burst's share off each reading gives the month that the page shows once it's removed.
pub proof fn removing_a_spike_takes_its_share(
  traffic: MonthTraffic,
  at: Size,
  fewer: MonthTraffic,
) {
  require at < traffic.spikes.size and fewer.spikes == traffic.spikes.without(at)
  require fewer == MonthTraffic { ..traffic, spikes: fewer.spikes }
  claim every i, reading in traffic.readings() {
    fewer.readings()[i].height == reading.height - Burst.spike(traffic.spikes[at]).share_of(reading)
  }
}

pub proof fn removing_the_backup_takes_its_share(traffic: MonthTraffic) {
  spec fewer = MonthTraffic { ..traffic, backup: Backup { ..traffic.backup, gigabytes: 0 } }
  claim every i, reading in traffic.readings() {
    fewer.readings()[i].height == reading.height - Burst.backup.share_of(reading)
  }
}

// Deleting a burst from the term takes just that burst out of each month, and nothing else.
pub proof fn a_spike_goes_from_every_month(
  traffic: Traffic,
  spike: Size,
  fewer: Traffic,
  at: Size,
) {
  require spike < traffic.spikes.size and fewer.spikes == traffic.spikes.without(spike)
  require fewer == Traffic { ..traffic, spikes: fewer.spikes } and at < traffic.term.length

  claim if traffic.in_month(at) returns before and fewer.in_month(at) returns after {
    after.spikes == before.spikes.without(spike)
      and after == MonthTraffic { ..before, spikes: after.spikes }
  }
}

pub proof fn the_backup_goes_from_every_month(traffic: Traffic, at: Size) {
  require at < traffic.term.length

  spec fewer = Traffic { ..traffic, backup: Backup { ..traffic.backup, gigabytes: 0 } }
  claim if traffic.in_month(at) returns before and fewer.in_month(at) returns after {
    after == MonthTraffic { ..before, backup: Backup { ..before.backup, gigabytes: 0 } }
  }
}
