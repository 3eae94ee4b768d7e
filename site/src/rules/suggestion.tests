import ../helpers { april, billed_by_sorting, from_april }
import ./backup { Speed }
import ./load { loads_of }
import ./plan { Plan }
import ./units { Megabits }

fn candidate(start: MinuteOfDay, speed: Speed, amount: Int, billed_sum: Megabits) -> Priced {
  Priced { schedule: Schedule { start, speed }, amount, billed_sum }
}

test "the best is the cheapest, then the lowest, the fastest and the nearest, even across midnight" {
  candidates = [
    candidate(1380, 900, 8, 4), candidate(1380, 900, 7, 6), candidate(1380, 100, 7, 5),
    candidate(1200, 200, 7, 5), candidate(60, 200, 7, 5),
  ]
  expect best(candidates, Schedule { start: 1380, speed: 900 }) == candidate(60, 200, 7, 5)
}

test "a lower sum of billed readings can be the dearer schedule" {
  uneven = Candidate { schedule: Schedule { start: 0, speed: 2 }, billed: [0, 500 * 300] }
  even = Candidate { schedule: Schedule { start: 0, speed: 1 }, billed: [300 * 300, 300 * 300] }
  for (offers, expected) in [(april().offers, 1), ([], 2)] {
    priced = [uneven, even].map(it => it.priced(offers))
    expect best(priced, even.schedule)?.schedule.speed == expected
  }
}

// The lowest total of any offer, with each month ranked by sorting it.
fn total_on(plan: Plan, schedule: Schedule) -> Int? {
  var moved = copy plan
  moved.reschedule(schedule)
  billed = billed_by_sorting(moved)
  plan.offers.map(offer => offer.total(billed)).min()
}

// Near the length of a backup that's thrown away, where the speed matters most.
type WindowMinutes = Int where 1 <= it <= 240
type TopSpeed = Int where 400 <= it <= 3200

test "no speed of the map is cheaper from the window's opening than the suggestion" (
  opens: MinuteOfDay,
  minutes: WindowMinutes,
  top_speed: TopSpeed,
) {
  window = BackupWindow { opens, closes: (opens + minutes) % 1440 }
  var plan = from_april(2)
  plan.traffic.backup.top_speed = top_speed
  plan.traffic.backup_growth = 5.0
  largest = plan.traffic.largest_backup()
  squares = survey_of(plan.traffic).flat_map(row => row.map(it => it.priced(plan.offers)))
  found = contenders(squares, largest, window, loads_of(plan.traffic), plan.offers)
  suggestion = best(found, largest.schedule)

  // May's backup is 378 GB.
  fitting = speeds_to_try(largest).filter(speed => 378 * 8000 <= speed * minutes * 60)
  expect (suggestion is none) == fitting.is_empty()
  chosen = suggestion else return
  expect total_on(plan, chosen.schedule) == chosen.amount
  for speed in fitting {
    expect total_on(plan, Schedule { start: opens, speed }) is some(total)
      and chosen.amount <= total
  }
}
