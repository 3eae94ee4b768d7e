import ../helpers { april }

test "speeds run from the fastest possible down to one that takes all day" {
  // 360 GB takes two hours at 400 Mbps.
  expect speeds_to_try(april().traffic.backup) == [400, 267, 200, 134, 100, 67, 34]
  expect speeds_to_try(Backup { ..april().traffic.backup, gigabytes: 0 }) == [400]
  expect speeds_to_try(Backup { ..april().traffic.backup, top_speed: 34 }) == [34]
  expect speeds_to_try(Backup { ..april().traffic.backup, top_speed: 5 }) == []
}

fn candidate(start: MinuteOfDay, speed: Speed, amount: Int, billed_sum: Megabits) -> Priced {
  Priced { schedule: Schedule { start, speed }, amount, billed_sum }
}

test "the best is the cheapest, then the lowest, the fastest and the nearest, even across midnight" {
  candidates = [
    candidate(1380, 900, 8, 4), candidate(1380, 900, 7, 6), candidate(1380, 100, 7, 5),
    candidate(1200, 200, 7, 5), candidate(60, 200, 7, 5),
  ]
  expect best(candidates, Schedule { start: 1380, speed: 900 }) == candidate(60, 200, 7, 5)
}

test "a lower sum of billed readings can be the dearer schedule" {
  uneven = Candidate { schedule: Schedule { start: 0, speed: 2 }, billed: [0, 500 * 300] }
  even = Candidate { schedule: Schedule { start: 0, speed: 1 }, billed: [300 * 300, 300 * 300] }
  for (offers, expected) in [(april().offers, 1), ([], 2)] {
    priced = [uneven, even].map(it => it.priced(offers))
    expect best(priced, even.schedule)?.schedule.speed == expected
  }
}
