// Bills each month of a term, with the backup on any schedule. This is quicker than ranking them.
import ./backup { Backup, Schedule }
import ./ranking { Ranking }
import ./reschedule { billed_with, is_billed_with, only_one_figure_fits }
import ./traffic { Traffic }
import ./units { Megabits }

// One month's backup, and what everything else adds to each of its readings.
pub data Load { backup: Backup, other: List<Megabits> } where other.size > 0

pub fn loads_of(traffic: Traffic) -> List<Load> {
  claim result.size == traffic.term.length
  claim every at, load in result {
    traffic.in_month(at) returns _
      and traffic.in_month(at).other_traffic() returns _
      and load.backup == traffic.in_month(at).backup
      and load.other == traffic.in_month(at).other_traffic()
  }

  traffic.months().map(month => Load { backup: month.backup, other: month.other_traffic() })
}

pub fn billed_on(loads: [Load], schedule: Schedule) -> List<Megabits> {
  claim result.size == loads.size
  claim every at, load in loads {
    is_billed_with(load.other, Backup { ..load.backup, schedule }, result[at])
  }

  loads.map(load => billed_with(load.other, load.backup.rescheduled(schedule)))
}

// Whether `billed` has the very reading that the page marks in each month, once that's open.
pub spec fn is_billed(traffic: Traffic, billed: [Megabits]) -> Bool {
  billed.size == traffic.term.length and every at, height in billed {
    if traffic.in_month(at) returns month
        and month.readings() returns readings
        and Ranking(readings) returns ranked {
      height == ranked.billed().height
    }
  }
}

// Each month is ranked alone. That goes for the owner's schedule, and for any that's tried.
pub proof fn each_month_is_ranked_alone(traffic: Traffic, schedule: Schedule) {
  claim if loads_of(traffic) returns loads and billed_on(loads, schedule) returns billed {
    is_billed(traffic.on_schedule(schedule), billed)
  }

  if loads_of(traffic) returns loads and billed_on(loads, schedule) returns billed {
    prove every at, height in billed {
      if traffic.on_schedule(schedule).in_month(at) returns month
          and month.readings() returns readings
          and Ranking(readings) returns ranked {
        height == ranked.billed().height
      }
    } by {
      if traffic.on_schedule(schedule).in_month(at) returns month
          and month.readings() returns readings
          and Ranking(readings) returns _ {
        prove month == traffic.in_month(at).on_schedule(schedule)
        only_one_figure_fits(traffic.in_month(at), loads[at].other, schedule, height)
      }
    }
  }
}
