import test_tabs { css, open_tab }
import ../helpers {
  all_warnings, april, billed_by_sorting, busy_april, decision, enter, growing_backup, open_plan,
  own_figures, saved_plan, sliders, trial_figures, wait_for_map_and_verdicts, with_window,
}
import ../rules/backup { Schedule }
import ../rules/plan { Plan }

with test_tabs

test "slowing the backup lowers the trial's bill, and sends just as much" {
  tab = open_plan(april())
  tab.type("Trial speed", "100")
  expect trial_figures(tab)
    == ["8 h from 22:00", "360 GB a night", "200 Mbps", "300 Mbps, Medium", "€200.00"]
  expect own_figures(tab)
    == ["2 h from 22:00", "360 GB a night", "500 Mbps", "300 Mbps, Medium", "€400.00"]
  expect decision(tab) == "This saves €200.00 a month."
  expect tab.texts(css(".total")) == ["€400.00"]
}

test "a saving that needs another commitment says what staying would cost" {
  tab = open_plan(april())
  tab.type("Trial speed", "40")
  expect trial_figures(tab)[2..] == ["140 Mbps", "100 Mbps, Small", "€180.00"]
  expect decision(tab)
    == "This saves €220.00 a month. If you stay on 300 Mbps with Medium, the bill is €200.00."
}

test "moving the backup onto the daily peak costs more" {
  var plan = april()
  plan.traffic.daily.weekday_peak = 140
  plan.traffic.daily.weekend_peak = 140
  plan.traffic.backup.schedule.start = 2 * 60
  tab = open_plan(plan)

  // The slider counts minutes from noon. The curve is within half an Mbps of its ends for 45
  // minutes either side of 03:00 and 15:00.
  tab.type("Trial start", "120")
  expect trial_figures(tab)[..3] == ["2 h from 14:00", "360 GB a night", "540 Mbps"]
  expect decision(tab) == "This costs €40.00 more a month."
}

test "a trial is reset, or adopted as one step that can be undone" {
  tab = open_plan(april())
  expect tab.is_disabled("Adopt this schedule")
  tab.type("Trial start", "780")
  expect decision(tab) == "The bill stays the same."
  tab.click("Reset the trial")
  expect trial_figures(tab)[0] == "2 h from 22:00"

  tab.type("Trial start", "780")
  tab.type("Trial speed", "100")
  tab.click("Adopt this schedule")
  expect ["Starts at", "Speed", "Size"].map(it => tab.value(it)) == ["01:00", "100", "360"]
  expect tab.texts(css(".total")) == ["€200.00"] and tab.is_disabled("Adopt this schedule")
  tab.click("Undo")
  expect trial_figures(tab)[0] == "2 h from 22:00"
}

test "a trial follows the backup's size, and works without offers" {
  tab = open_plan(Plan { ..april(), offers: [] })
  tab.type("Trial speed", "100")
  enter(tab, "Size", "45")
  expect trial_figures(tab) == ["1 h from 22:00", "45 GB a night", "100 Mbps"]
  expect decision(tab) == "Add an offer to see what this would cost."
  enter(tab, "Size", "0")
  expect trial_figures(tab).is_empty()
}

test "adopting saves just the schedule, and bills what the trial and the map said" {
  var plan = busy_april()
  tab = open_plan(plan)
  wait_for_map_and_verdicts(tab)
  tab.click(css(`.square[aria-label^="17:00 at 400 Mbps"]`))
  label = tab.name_of(css(".square[aria-pressed=true]"))
  [_, _, reading, _, bill] = trial_figures(tab) else panic("a trial has five figures")
  expect label == "17:00 at 400 Mbps: {bill}" and tab.texts(css(".figure"))[0] != reading

  tab.click("Adopt this schedule")
  expect tab.texts(css(".figure"))[0] == reading and tab.texts(css(".total")) == [bill]
  plan.traffic.backup.schedule = Schedule { start: 17 * 60, speed: 400 }
  expect saved_plan(tab) == plan
}

test "adopting keeps a size that another tab has changed during the trial" {
  tab = open_plan(april())
  tab.type("Trial speed", "100")
  enter(open_tab("/"), "Size", "90")
  tab.click("Adopt this schedule")
  expect saved_plan(tab).traffic.backup.gigabytes == 90
  expect trial_figures(tab)[..2] == ["2 h from 22:00", "90 GB a night"]
}

test "a fitted trial starts at the opening, and is adopted like any other" {
  tab = open_plan(with_window(april(), "22:30", "05:30"))
  tab.click("Fit to window")
  expect sliders(tab) == ["22:30", "115 Mbps"] and tab.value("Speed") == "400"
  tab.click("Adopt this schedule")
  expect tab.is_visible("It takes 6 h 58 min, and ends at 05:28.") and all_warnings(tab) == []
  expect tab.texts(css(".figure"))[0] == "215 Mbps" and tab.texts(css(".total")) == ["€200.00"]
  tab.click("Backup window")
  expect not tab.is_visible("Fit to window")
}

test "a growing backup is fitted at its largest, whichever month is open" {
  tab = open_plan(growing_backup())
  tab.type("Open month", each("April 2027", "June 2027", "July 2027"))
  tab.click("Fit to window")
  expect sliders(tab) == ["23:00", "89 Mbps"]
  tab.click("Adopt this schedule")
  expect billed_by_sorting(saved_plan(tab)) == List.filled(4, 189 * 300)
  expect tab.texts(css(".figure"))[0] == "189 Mbps" and all_warnings(tab) == []
  expect tab.texts(css(".advice h2, .total")) == ["Commit to 300 Mbps with Medium", "€800.00"]
}
