import ../helpers { april }
import ./plan { example }
import ./ranking { Ranking }

test "a trial is billed just as the month would be on that schedule" {
  schedule = Schedule { start: each(0, 899, 1439), speed: each(1, 333, 5000) }
  var traffic = example(april().traffic.term.first).traffic.in_month(0)
  other = other_traffic(traffic.readings())
  traffic.backup.schedule = schedule
  expect billed_with(other, traffic.backup) == Ranking(traffic.readings()).billed().height
}

test "speeds run from the fastest possible down to one that takes all day" {
  // 360 GB takes two hours at 400 Mbps.
  expect speeds_to_try(april().traffic.backup) == [400, 267, 200, 134, 100, 67, 34]
  expect speeds_to_try(Backup { ..april().traffic.backup, gigabytes: 0 }) == [400]
  expect speeds_to_try(Backup { ..april().traffic.backup, top_speed: 34 }) == [34]
  expect speeds_to_try(Backup { ..april().traffic.backup, top_speed: 5 }) == []
}

test "a start time comes back from its place after noon" (start: MinuteOfDay) {
  expect start_after_noon(minutes_after_noon(start)) == start
}

fn candidate(start: MinuteOfDay, speed: Speed, billed: Megabits) -> Candidate {
  Candidate { schedule: Schedule { start, speed }, billed }
}

test "the best is the lowest, then the fastest, then the nearest, even across midnight" {
  candidates = [
    candidate(1380, 900, 6), candidate(1380, 100, 5), candidate(1200, 200, 5),
    candidate(60, 200, 5),
  ]
  expect best(candidates, Schedule { start: 1380, speed: 900 }) == candidate(60, 200, 5)
}
