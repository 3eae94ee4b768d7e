// What the month would be billed if the backup ran on another schedule.
import ./backup { Backup, Schedule }
import ./percentile { billed_height, comes_after, discard_count, less_traffic_never_bills_more }
import ./ranking { Ranking }
import ./month { MonthTraffic, Reading }
import ./units { Megabits, readings_per_day }

// Whether `billed` is the billed reading once the backup has been added to every day of `other`.
pub spec fn is_billed_with(other: [Megabits], backup: Backup, billed: Megabits) -> Bool {
  day = backup.by_reading()
  heights = range_list(0, other.size).map(at => other[at] + day[at % 288])
  comes_after(heights, discard_count(other.size), billed)
}

pub fn billed_with(other: [Megabits], backup: Backup) -> Megabits {
  require other.size > 0
  claim is_billed_with(other, backup, result)

  day = backup.by_reading()
  billed_height(List.filled_by(other.size, at => other[at] + day[at % readings_per_day]))
}

// The same readings, with `backup` in place of the one that they had.
pub fn with_backup(readings: [Reading], backup: Backup) -> List<Reading> {
  claim result.size == readings.size
  claim every i, now in readings {
    result[i].at == now.at
      and result[i].daily == now.daily
      and result[i].spikes == now.spikes
      and result[i].backup == backup.by_reading()[now.at % 288]
  }

  day = backup.by_reading()
  readings.map(it => Reading(it.at, it.daily, day[it.at % readings_per_day], it.spikes))
}

// A trial's readings are the very ones that the page would show once it's adopted.
pub proof fn trial_is_drawn_as_the_month_would_be(traffic: MonthTraffic, schedule: Schedule) {
  claim with_backup(traffic.readings(), traffic.backup.rescheduled(schedule))
    == traffic.on_schedule(schedule).readings()
}

// So the figure that `billed_with` gives is the one that ranking the whole month would.
pub proof fn only_one_figure_fits(
  traffic: MonthTraffic,
  other: List<Megabits>,
  schedule: Schedule,
  billed: Megabits,
) {
  spec moved = Backup { ..traffic.backup, schedule }

  require other == traffic.other_traffic()
  require is_billed_with(other, moved, billed)

  spec adopted = traffic.on_schedule(schedule).readings()
  claim billed == Ranking(adopted).billed().height

  spec day = moved.by_reading()
  spec heights = adopted.map(reading => reading.height)
  spec actual = Ranking(adopted).billed().height
  prove heights == range_list(0, other.size).map(at => other[at] + day[at % 288])
  less_traffic_never_bills_more(heights, heights, discard_count(other.size), billed, actual)
  less_traffic_never_bills_more(heights, heights, discard_count(other.size), actual, billed)
}
