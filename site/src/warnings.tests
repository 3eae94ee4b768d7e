// The warnings on the owner's schedule and on the trial.
import test_tabs { css, open_tab }
import ./helpers {
  advice, all_warnings, april, enter, form_warnings, growing_backup, open_plan, saved_plan,
  trial_warnings, with_window,
}
import ./rules/backup { Schedule }

with test_tabs

const too_fast = "The trial is too fast, since only 300 Mbps is possible."
const too_long = "The trial takes more than a day, so each run overlaps the next, and they add up."

test "a speed above the fastest possible is billed as typed, with a warning" {
  tab = open_plan(april())
  enter(tab, "Speed", "401")
  expect form_warnings(tab)
    == ["This speed is faster than the 400 Mbps that's possible. It's billed as typed."]
  expect tab.texts(css(".figure"))[0] == "501 Mbps" and tab.texts(css(".total")) == ["€401.00"]
  enter(tab, "Speed", "400")
  expect tab.count(css(".warning")) == 0
}

test "a backup can have both warnings, and has neither once its size is 0" {
  tab = open_plan(april())
  enter(tab, "Speed", "20")
  enter(tab, "Fastest possible", "10")
  expect form_warnings(tab) == [
    "This speed is faster than the 10 Mbps that's possible. It's billed as typed.",
    "It takes 40 h, so each run overlaps the next, and they add up.",
  ]
  enter(tab, "Size", "0")
  expect tab.count(css(".warning")) == 0
}

test "a trial that has become too fast warns, and can still be adopted" {
  var plan = april()
  tab = open_plan(plan)
  tab.type("Trial start", "780")
  expect trial_warnings(tab) == []
  enter(tab, "Fastest possible", "300")
  expect trial_warnings(tab) == [too_fast]

  tab.click("Adopt this schedule")
  plan.traffic.backup.schedule = Schedule { start: 60, speed: 400 }
  plan.traffic.backup.top_speed = 300
  expect saved_plan(tab) == plan
  expect form_warnings(tab)
    == ["This speed is faster than the 300 Mbps that's possible. It's billed as typed."]
}

test "a trial of more than a day warns, and can still be adopted" {
  tab = open_plan(april())
  tab.type("Trial speed", "34")
  expect trial_warnings(tab) == []
  tab.type("Trial speed", "33")
  expect trial_warnings(tab) == [too_long] and tab.count(css("aside .warning")) == 0
  tab.click("Adopt this schedule")
  expect saved_plan(tab).traffic.backup.schedule.speed == 33
}

test "a trial's warnings follow the numbers that are changed after it began" {
  tab = open_plan(april())
  tab.type("Trial speed", "350")

  // At 350 Mbps, 3,780 GB takes exactly 24 hours.
  enter(tab, "Size", "3780")
  expect trial_warnings(tab) == []
  enter(tab, "Size", "3781")
  expect trial_warnings(tab) == [too_long]
  enter(open_tab("/"), "Fastest possible", "300")
  expect trial_warnings(tab) == [too_fast, too_long]
  enter(tab, "Size", "0")
  expect trial_warnings(tab) == []
}

test "a schedule that starts too early is warned of, and isn't moved" {
  tab = open_plan(with_window(april(), "22:00", "05:30"))
  enter(tab, "Opens at", "22:30")
  told = "is outside the window of 22:30 to 05:30, since it starts while that's closed."
  expect all_warnings(tab) == ["Your schedule {told}", "The trial {told}"]
  expect saved_plan(tab) == with_window(april(), "22:30", "05:30")
  expect tab.texts(css(".total")) == ["€400.00"]
}

test "a trial that ends seconds late is warned of, isn't moved, and can still be adopted" {
  var plan = with_window(april(), "22:00", "00:00")
  tab = open_plan(april())
  tab.type("Trial speed", "399")
  tab.click("Backup window")
  expect all_warnings(tab) == []
  enter(tab, "Closes at", "00:00")
  told = "is outside the window of 22:00 to 00:00, since it runs past the closing."
  expect all_warnings(tab) == ["The trial {told}"]

  tab.click("Adopt this schedule")
  plan.traffic.backup.schedule.speed = 399
  expect saved_plan(tab) == plan
    and all_warnings(tab) == ["Your schedule {told}", "The trial {told}"]
  tab.click("Backup window")
  expect all_warnings(tab) == []
}

test "the warnings go by the largest backup, whichever month is open" {
  var plan = growing_backup()
  plan.traffic.backup.schedule = Schedule { start: 23 * 60, speed: 400 }
  tab = open_plan(plan)
  tab.type("Open month", each("April 2027", "July 2027"))
  expect all_warnings(tab) == []

  // At 67 Mbps, April's run ends at 04:59.
  tab.type("Trial speed", "67")
  told = "is outside the window of 23:00 to 05:00, since it runs past the closing when the backup is 240 GB."
  expect all_warnings(tab) == ["The trial {told}"]
  tab.click("Adopt this schedule")
  expect all_warnings(tab) == ["Your schedule {told}", "The trial {told}"]
  enter(tab, "Term", "1")
  expect all_warnings(tab) == []
}

test "a backup of 0 GB isn't warned of" {
  tab = open_plan(with_window(april(), "09:00", "17:00"))
  expect all_warnings(tab).size == 2
  enter(tab, "Size", "0")
  expect tab.count(css(".warning")) == 0 and advice(tab) == ""
}

test "a schedule that has every fault has three warnings, in the form and in the trial" {
  tab = open_plan(with_window(april(), "22:00", "06:00"))
  enter(tab, "Speed", "20")
  enter(tab, "Fastest possible", "10")
  expect tab.texts(css(".advice h2, .total")) == ["Commit to 100 Mbps with Small", "€180.00"]
  outside = "is outside the window of 22:00 to 06:00, since it runs past the closing."
  expect form_warnings(tab) == [
    "This speed is faster than the 10 Mbps that's possible. It's billed as typed.",
    "It takes 40 h, so each run overlaps the next, and they add up.",
    "Your schedule {outside}",
  ]
  expect trial_warnings(tab)
    == ["The trial is too fast, since only 10 Mbps is possible.", too_long, "The trial {outside}"]
}
