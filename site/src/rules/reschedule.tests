import ../helpers { april }
import ./plan { example }
import ./ranking { Ranking }

test "a trial is billed just as the month would be on that schedule" {
  schedule = Schedule { start: each(0, 899, 1439), speed: each(1, 333, 5000) }
  var traffic = example(april().traffic.month).traffic
  other = other_traffic(traffic.readings())
  traffic.backup.schedule = schedule
  expect billed_with(other, traffic.backup) == Ranking(traffic.readings()).billed().height
}

test "speeds run from the fastest possible down to one that takes all day" {
  // 360 GB takes two hours at 400 Mbps.
  expect speeds_to_try(april().traffic.backup) == [400, 267, 200, 134, 100, 67, 34]
  expect speeds_to_try(Backup { ..april().traffic.backup, gigabytes: 0 }) == [400]
  expect speeds_to_try(Backup { ..april().traffic.backup, top_speed: 5 }) == [5]
}

test "a start time comes back from its place after noon" (start: MinuteOfDay) {
  expect start_after_noon(minutes_after_noon(start)) == start
}
