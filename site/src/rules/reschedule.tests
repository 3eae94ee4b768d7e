import ../helpers { busy_april }
import ./ranking { Ranking }

test "a trial is billed just as the month would be on that schedule" {
  schedule = Schedule { start: each(0, 899, 1439), speed: each(1, 333, 5000) }
  var traffic = busy_april().traffic.in_month(0)
  other = traffic.other_traffic()
  traffic.backup.schedule = schedule
  expect billed_with(other, traffic.backup) == Ranking(traffic.readings()).billed().height
}
