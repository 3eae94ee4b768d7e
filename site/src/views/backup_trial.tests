import test_tabs { BrowserTab, css, open_tab }
import ../helpers {
  april, busy_april, enter, form_warnings, open_plan, own_figures, saved_plan, trial_figures,
  trial_warnings, wait_for_map_and_verdicts,
}
import ../rules/backup { Schedule }
import ../rules/plan { Plan }

with test_tabs

fn decision(tab: BrowserTab) -> Text { tab.texts(css(".decision p"))[0] }

test "slowing the backup lowers the trial's bill, and sends just as much" {
  tab = open_plan(april())
  tab.type("Trial speed", "100")
  expect trial_figures(tab)
    == ["8 h from 22:00", "360 GB a night", "200 Mbps", "300 Mbps, Medium", "€200.00"]
  expect own_figures(tab)
    == ["2 h from 22:00", "360 GB a night", "500 Mbps", "300 Mbps, Medium", "€400.00"]
  expect decision(tab) == "This saves €200.00 a month."
  expect tab.texts(css(".total")) == ["€400.00"]
}

test "a saving that needs another commitment says what staying would cost" {
  tab = open_plan(april())
  tab.type("Trial speed", "40")
  expect trial_figures(tab)[2..] == ["140 Mbps", "100 Mbps, Small", "€180.00"]
  expect decision(tab)
    == "This saves €220.00 a month. If you stay on 300 Mbps with Medium, the bill is €200.00."
}

test "moving the backup onto the daily peak costs more" {
  var plan = april()
  plan.traffic.daily.weekday_peak = 140
  plan.traffic.daily.weekend_peak = 140
  plan.traffic.backup.schedule.start = 2 * 60
  tab = open_plan(plan)

  // The slider counts minutes from noon. The curve is within half an Mbps of its ends for 45
  // minutes either side of 03:00 and 15:00.
  tab.type("Trial start", "120")
  expect trial_figures(tab)[..3] == ["2 h from 14:00", "360 GB a night", "540 Mbps"]
  expect decision(tab) == "This costs €40.00 more a month."
}

test "a trial is reset, or adopted as one step that can be undone" {
  tab = open_plan(april())
  expect tab.is_disabled("Adopt this schedule")
  tab.type("Trial start", "780")
  expect decision(tab) == "The bill stays the same."
  tab.click("Reset the trial")
  expect trial_figures(tab)[0] == "2 h from 22:00"

  tab.type("Trial start", "780")
  tab.type("Trial speed", "100")
  tab.click("Adopt this schedule")
  expect ["Starts at", "Speed", "Size"].map(it => tab.value(it)) == ["01:00", "100", "360"]
  expect tab.texts(css(".total")) == ["€200.00"] and tab.is_disabled("Adopt this schedule")
  tab.click("Undo")
  expect trial_figures(tab)[0] == "2 h from 22:00"
}

test "a trial follows the backup's size, and works without offers" {
  tab = open_plan(Plan { ..april(), offers: [] })
  tab.type("Trial speed", "100")
  enter(tab, "Size", "45")
  expect trial_figures(tab) == ["1 h from 22:00", "45 GB a night", "100 Mbps"]
  expect decision(tab) == "Add an offer to see what this would cost."
  enter(tab, "Size", "0")
  expect trial_figures(tab).is_empty()
}

test "adopting saves just the schedule, and bills what the trial and the map said" {
  var plan = busy_april()
  tab = open_plan(plan)
  wait_for_map_and_verdicts(tab)
  tab.click(css(`.square[aria-label^="17:00 at 400 Mbps"]`))
  label = tab.name_of(css(".square[aria-pressed=true]"))
  [_, _, reading, _, bill] = trial_figures(tab) else panic("a trial has five figures")
  expect label == "17:00 at 400 Mbps: {bill}" and tab.texts(css(".figure"))[0] != reading

  tab.click("Adopt this schedule")
  expect tab.texts(css(".figure"))[0] == reading and tab.texts(css(".total")) == [bill]
  plan.traffic.backup.schedule = Schedule { start: 17 * 60, speed: 400 }
  expect saved_plan(tab) == plan
}

test "adopting keeps a size that another tab has changed during the trial" {
  tab = open_plan(april())
  tab.type("Trial speed", "100")
  enter(open_tab("/"), "Size", "90")
  tab.click("Adopt this schedule")
  expect saved_plan(tab).traffic.backup.gigabytes == 90
  expect trial_figures(tab)[..2] == ["2 h from 22:00", "90 GB a night"]
}

const too_fast = "The trial is too fast, since only 300 Mbps is possible."
const too_long = "The trial takes more than a day, so each run overlaps the next, and they add up."

test "a trial that has become too fast warns, and can still be adopted" {
  var plan = april()
  tab = open_plan(plan)
  tab.type("Trial start", "780")
  expect trial_warnings(tab) == []
  enter(tab, "Fastest possible", "300")
  expect trial_warnings(tab) == [too_fast]

  tab.click("Adopt this schedule")
  plan.traffic.backup.schedule = Schedule { start: 60, speed: 400 }
  plan.traffic.backup.top_speed = 300
  expect saved_plan(tab) == plan
  expect form_warnings(tab)
    == ["This speed is faster than the 300 Mbps that's possible. It's billed as typed."]
}

test "a trial of more than a day warns, and can still be adopted" {
  tab = open_plan(april())
  tab.type("Trial speed", "34")
  expect trial_warnings(tab) == []
  tab.type("Trial speed", "33")
  expect trial_warnings(tab) == [too_long] and tab.count(css("aside .warning")) == 0
  tab.click("Adopt this schedule")
  expect saved_plan(tab).traffic.backup.schedule.speed == 33
}

test "a trial's warnings follow the numbers that are changed after it began" {
  tab = open_plan(april())
  tab.type("Trial speed", "350")

  // At 350 Mbps, 3,780 GB takes exactly 24 hours.
  enter(tab, "Size", "3780")
  expect trial_warnings(tab) == []
  enter(tab, "Size", "3781")
  expect trial_warnings(tab) == [too_long]
  enter(open_tab("/"), "Fastest possible", "300")
  expect trial_warnings(tab) == [too_fast, too_long]
  enter(tab, "Size", "0")
  expect trial_warnings(tab) == []
}
