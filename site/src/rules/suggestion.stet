// Which schedule is suggested for the backup, from the map's squares and any window's opening.
import ./backup { Backup, Schedule }
import ./backup_window { BackupWindow, less_stays_inside }
import ./fault { can_offer }
import ./load { Load, billed_on }
import ./month { MonthTraffic }
import ./offer { Offer }
import ./survey { Candidate, Priced, speeds_to_try, survey_of }
import ./traffic { Traffic }
import ./units { MinuteOfDay, minutes_per_day }

// What's tried from a window's opening: each of the map's speeds, and the fitted one. They're all
// inside it.
fn from_opening(largest: Backup, window: BackupWindow) -> List<Schedule> {
  claim every schedule: Schedule {
    result.has(schedule)
      == (can_offer(schedule, largest, window)
        and schedule.start == window.opens
        and (speeds_to_try(largest).has(schedule.speed) or window.fit(largest) == schedule))
  }

  var found = speeds_to_try(largest)
    .map(speed => Schedule { start: window.opens, speed })
    .filter(schedule => can_offer(schedule, largest, window))
  if window.fit(largest) is some(schedule) { found.push(schedule) }
  found
}

// What the suggestion is chosen from: the squares that are left, and the runs from the opening.
pub fn contenders(
  squares: [Priced],
  largest: Backup,
  window: BackupWindow?,
  loads: [Load],
  offers: [Offer],
) -> List<Priced> {
  spec left = squares.filter(it => can_offer(it.schedule, largest, window))
  claim if window is some(allowed) {
    result
      == left + from_opening(largest, allowed)
        .map(schedule => Candidate { schedule, billed: billed_on(loads, schedule) }.priced(offers))
  } else {
    result == left
  }

  claim every it in result { can_offer(it.schedule, largest, window) }

  // A window hides none of the map's speeds that it has room for, whenever that run would start.
  claim every schedule: Schedule {
    if window is not none
        and speeds_to_try(largest).has(schedule.speed)
        and can_offer(schedule, largest, window) {
      any it in result { it.schedule.speed == schedule.speed }
    }
  }

  var found = squares.filter(it => can_offer(it.schedule, largest, window))
  allowed = window else return found
  for schedule in from_opening(largest, allowed) {
    found.push(Candidate { schedule, billed: billed_on(loads, schedule) }.priced(offers))
  }

  found
}

// A tie goes to the lower sum of billed readings, then to the faster backup, and then to the start
// that's nearest to the present one.
pub fn best(candidates: [Priced], present: Schedule) -> Priced? {
  claim (result is none) == candidates.is_empty()
  claim if result is some(chosen) {
    candidates.has(chosen) and every other in candidates { chosen.amount <= other.amount }
  }

  claim if result is some(chosen) {
    every other in candidates {
      if other.amount == chosen.amount {
        chosen.billed_sum < other.billed_sum
          or (chosen.billed_sum == other.billed_sum
            and other.schedule.speed <= chosen.schedule.speed)
      }
    }
  }

  lowest = try candidates.map(it => it.amount).min()
  cheapest = candidates.filter(it => it.amount == lowest)
  lightest = try cheapest.map(it => it.billed_sum).min()
  tied = cheapest.filter(it => it.billed_sum == lightest)
  tied.min_by(it => (-it.schedule.speed, minutes_apart(it.schedule.start, present.start)))
}

fn minutes_apart(a: MinuteOfDay, b: MinuteOfDay) -> Int {
  min((a - b).abs(), minutes_per_day - (a - b).abs())
}

// If any schedule at all can be run, inside any window, then the map leads to a suggestion.
pub proof fn something_is_suggested(
  traffic: Traffic,
  largest: Backup,
  window: BackupWindow?,
  possible: Schedule,
  squares: [Priced],
  loads: [Load],
  offers: [Offer],
) {
  require largest == traffic.largest_backup() and can_offer(possible, largest, window)
  require every row in survey_of(traffic) {
    every square in row {
      any it in squares { it.schedule == square.schedule }
    }
  }

  claim best(contenders(squares, largest, window, loads, offers), largest.schedule) is not none
}

// Whatever is picked on the map, suggested or fitted sends nothing while the window is closed, and
// never faster than is possible, in any minute of any month.
pub proof fn what_is_offered_stays_inside(
  traffic: Traffic,
  window: BackupWindow,
  schedule: Schedule,
  largest: Backup,
  at: Size,
  month: MonthTraffic,
) {
  require largest == traffic.largest_backup()
  require at < traffic.term.length and month == traffic.in_month(at)
  require can_offer(schedule, largest, window) or window.fit(largest) == schedule

  spec backup = Backup { ..month.backup, schedule }
  claim schedule.speed <= traffic.backup.top_speed
  claim every minute in 0..1440 {
    backup.sent_in_minute(minute)
      <= if window.is_open_at(minute) { traffic.backup.top_speed * 60 } else { 0 }
  }

  less_stays_inside(window, Backup { ..largest, schedule }, backup)
}
