// Traffic that comes on top of the daily traffic, and that the owner might do without.
import ./backup { Backup }
import ./month { MonthTraffic, Reading }
import ./run { Runs }
import ./units { Megabits }

pub type Burst = backup | spike(Runs)

pub fn Burst.share_of(self, reading: Reading) -> Megabits {
  claim result >= 0

  match self {
    :backup => reading.backup
    :spike(runs) => runs.sum(run => run.sent_in(reading.at))
  }
}

// Taking a burst's share off each reading gives the month that the page shows once it's removed.
pub proof fn removing_a_spike_takes_its_share(
  traffic: MonthTraffic,
  at: Size,
  fewer: MonthTraffic,
) {
  require at < traffic.spikes.size and fewer.spikes == traffic.spikes.without(at)
  require fewer == MonthTraffic { ..traffic, spikes: fewer.spikes }
  claim every i, reading in traffic.readings() {
    fewer.readings()[i].height == reading.height - Burst.spike(traffic.spikes[at]).share_of(reading)
  }
}

pub proof fn removing_the_backup_takes_its_share(traffic: MonthTraffic) {
  spec fewer = MonthTraffic { ..traffic, backup: Backup { ..traffic.backup, gigabytes: 0 } }
  claim every i, reading in traffic.readings() {
    fewer.readings()[i].height == reading.height - Burst.backup.share_of(reading)
  }
}
