import ../helpers { april }

test "speeds run from the fastest possible down to one that takes all day" {
  // 360 GB takes two hours at 400 Mbps.
  expect speeds_to_try(april().traffic.backup) == [400, 267, 200, 134, 100, 67, 34]
  expect speeds_to_try(Backup { ..april().traffic.backup, gigabytes: 0 }) == [400]
  expect speeds_to_try(Backup { ..april().traffic.backup, top_speed: 34 }) == [34]
  expect speeds_to_try(Backup { ..april().traffic.backup, top_speed: 5 }) == []
}
