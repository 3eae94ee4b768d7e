part of traffic

// Whether these are the readings of the term's month at `at`, as far as its spikes go: each has
// what every run sends in its five minutes of the term, and they add up to what's sent in the
// month.
pub spec fn Traffic.has_spikes_of(self, months: [YearMonth], at: Int, readings: [Reading]) -> Bool {
  if not (0 <= at < months.size) { return false }
  (from, to) = (minutes_in(months[..at]), minutes_in(months[..at + 1]))
  readings.size * 5 == to - from
    and (every i, reading in readings {
      reading.spikes == @spikes.sum(spike => {
        [0, 1, 2, 3, 4].sum(minute => spike.sent_in_minute(months, from + i * 5 + minute))
      })
    })
    and readings.sum(reading => reading.spikes)
      == @spikes.sum(spike => spike.sent_before(months, to) - spike.sent_before(months, from))
}

pub proof fn a_month_has_its_own_minutes(
  traffic: Traffic,
  at: Size,
  months: List<YearMonth>,
  month: MonthTraffic,
  readings: List<Reading>,
) {
  require at < traffic.term.length and months == traffic.term.months()
  require month == traffic.in_month(at) and readings == month.readings()
  claim traffic.has_spikes_of(months, at, readings)

  spec (from, to) = (minutes_in(months[..at]), minutes_in(months[..at + 1]))
  prove month.month == months[at]
  prove to - from == calendar.day_count(month.month) * 24 * 60
  prove every i, spike in traffic.spikes {
    month.spikes[i].sum(run => run.sent_before(to - from))
      == spike.sent_before(months, to) - spike.sent_before(months, from)
  }

  prove every i, spike in traffic.spikes {
    every minute in 0..to - from {
      month.spikes[i].sum(run => run.sent_in_minute(minute))
        == spike.sent_in_minute(months, from + minute)
    }
  }

  prove month.spikes.map(runs => runs.sum(run => run.sent_before(to - from)))
    == traffic.spikes.map(spike => spike.sent_before(months, to) - spike.sent_before(months, from))
  prove every i, reading in readings {
    reading.spikes == traffic.spikes.sum(spike => {
      [0, 1, 2, 3, 4].sum(minute => spike.sent_in_minute(months, from + i * 5 + minute))
    })
  } by {
    prove every j, runs in month.spikes {
      runs.sum(run => run.sent_in(i)) == [0, 1, 2, 3, 4].sum(
        minute => traffic.spikes[j].sent_in_minute(months, from + i * 5 + minute)
      )
    } by {
      a_reading_is_five_minutes(runs, i)
    }

    prove month.spikes.map(runs => runs.sum(run => run.sent_in(i))) == traffic.spikes.map(spike => {
      [0, 1, 2, 3, 4].sum(minute => spike.sent_in_minute(months, from + i * 5 + minute))
    })
  }
}

// So all that the spikes' runs send is in the months' readings, once, or else in an overrun.
pub proof fn no_part_of_a_spike_is_lost(
  traffic: Traffic,
  months: [YearMonth],
  readings: [List<Reading>],
) {
  require readings.size == months.size
  require every at, month in readings { traffic.has_spikes_of(months, at, month) }
  claim readings.sum(month => month.sum(reading => reading.spikes)) == traffic.spikes.sum(it => {
    it.rate * 60 * (it.starts(months).size * it.minutes - it.minutes_past_end(months))
  })

  prove every spike in traffic.spikes {
    spike.sent_before(months, 0) == 0
      and spike.sent_before(months, minutes_in(months))
        == spike.rate * 60
          * (spike.starts(months).size * spike.minutes - spike.minutes_past_end(months))
  } by {
    each_minute_is_sent_or_told(spike, months)
  }

  months_add_up(traffic, months, readings, months.size)
}

proof fn months_add_up(
  traffic: Traffic,
  months: [YearMonth],
  readings: [List<Reading>],
  count: Int,
) {
  require 0 <= count <= readings.size and readings.size == months.size
  require every at, month in readings { traffic.has_spikes_of(months, at, month) }
  require every spike in traffic.spikes { spike.sent_before(months, 0) == 0 }
  claim readings[..count].sum(month => month.sum(reading => reading.spikes))
    == traffic.spikes.sum(it => it.sent_before(months, minutes_in(months[..count])))

  if count > 0 { months_add_up(traffic, months, readings, count - 1) }
}
