import codec
import test_tabs { css, open_tab }
import ./rules/backup { Schedule }
import ./rules/plan { Plan }
import ./helpers {
  advice, all_warnings, april, billed_by_sorting, enter, growing_backup, open_older, open_plan,
  press_keys, saved_plan, share, sliders, with_window,
}

with test_tabs

// April, as it was saved and shared before there were windows.
const windowless_april = `{"traffic":{"stet_version":2,"term":{"first":"2027-04","length":1},"daily":{"quiet":100,"weekday_peak":100,"weekend_peak":100,"busiest_at":900,"variation":0},"daily_growth":0.0,"backup":{"gigabytes":360,"schedule":{"start":1320,"speed":400},"top_speed":400},"backup_growth":0.0,"spikes":[{"stet_version":2,"name":"Sale","when":{"monthly":10},"start":1290,"minutes":60,"rate":600}]},"offers":[{"stet_version":2,"supplier":"Small","commitment":100,"fee":100.00,"excess_price":2.0000,"setup_fee":0.00},{"stet_version":2,"supplier":"Medium","commitment":300,"fee":200.00,"excess_price":1.0000,"setup_fee":0.00},{"stet_version":2,"supplier":"Large","commitment":1000,"fee":450.00,"excess_price":0.5000,"setup_fee":0.00}]}`

test "older numbers have no window, and switching one on changes no bill and can be undone" {
  tab = open_older(windowless_april)
  all_day = "Run the backup at 34 Mbps from 22:00, and the cheapest bill falls by €232.00."
  expect saved_plan(tab) == april() and advice(tab) == all_day and tab.count(css(".square")) == 168
  expect not tab.is_checked("Backup window") and not tab.is_visible("Opens at")

  tab.click("Backup window")
  expect ["Opens at", "Closes at"].map(it => tab.value(it)) == ["22:00", "06:00"]
  expect saved_plan(tab) == with_window(april(), "22:00", "06:00")
  expect tab.texts(css(".total")) == ["€400.00"] and all_warnings(tab) == []
  expect tab.count(css(".square")) == 22 and tab.count(css(".out-of-date")) == 0
  expect advice(tab)
    == "Run the backup at 100 Mbps from 22:00, and the cheapest bill falls by €200.00."

  tab.click("Undo")
  expect saved_plan(tab) == april() and not tab.is_checked("Backup window")
  expect advice(tab) == all_day
}

test "the example has no window" { expect not open_tab("/").is_checked("Backup window") }

test "a reload and a copied link keep the window, and so does undoing its removal" {
  tab = open_plan(april())
  tab.click("Backup window")
  enter(tab, "Opens at", "22:30")
  enter(tab, "Closes at", "05:30")
  tab.reload()
  theirs = share(tab)
  expect ["Opens at", "Closes at"].map(it => theirs.value(it)) == ["22:30", "05:30"]

  tab.click("Backup window")
  expect saved_plan(tab) == april()
  tab.click("Undo")
  expect ["Opens at", "Closes at"].map(it => tab.value(it)) == ["22:30", "05:30"]
}

test "equal times are refused with a notice, and the window stays as it was" {
  (label, other_time) = each(("Closes at", "09:00"), ("Opens at", "17:00"))
  plan = with_window(april(), "09:00", "17:00")
  tab = open_plan(plan)
  enter(tab, label, other_time)
  expect tab.has_text(css(".toast"), "{label}: The window can't open and close at the same time.")
  expect ["Opens at", "Closes at"].map(it => tab.value(it)) == ["09:00", "17:00"]
  expect saved_plan(tab) == plan and tab.is_disabled("Undo")
}

test "a time may equal the other one until it's entered" {
  tab = open_plan(with_window(april(), "09:00", "11:00"))
  press_keys(tab, "Closes at", "0 9 3 0 enter")
  expect tab.count(css(".toast")) == 0 and tab.value("Closes at") == "09:30"
}

test "two tabs that each change one time keep both, unless they'd be equal" {
  (typed, closes) = each(("05:00", "05:00"), ("23:00", "06:00"))
  tab = open_plan(with_window(april(), "22:00", "06:00"))
  other = open_tab("/")
  tab.type("Closes at", typed)
  enter(other, "Opens at", "23:00")
  tab.press("enter")
  expect saved_plan(tab) == with_window(april(), "23:00", closes)
}

test "a schedule that starts too early is warned of, and isn't moved" {
  tab = open_plan(with_window(april(), "22:00", "05:30"))
  enter(tab, "Opens at", "22:30")
  told = "is outside the window of 22:30 to 05:30, since it starts while that's closed."
  expect all_warnings(tab) == ["Your schedule {told}", "The trial {told}"]
  expect saved_plan(tab) == with_window(april(), "22:30", "05:30")
  expect tab.texts(css(".total")) == ["€400.00"]
}

test "a trial that ends seconds late is warned of, isn't moved, and can still be adopted" {
  var plan = with_window(april(), "22:00", "00:00")
  tab = open_plan(april())
  tab.type("Trial speed", "399")
  tab.click("Backup window")
  expect all_warnings(tab) == []
  enter(tab, "Closes at", "00:00")
  told = "is outside the window of 22:00 to 00:00, since it runs past the closing."
  expect all_warnings(tab) == ["The trial {told}"]

  tab.click("Adopt this schedule")
  plan.traffic.backup.schedule.speed = 399
  expect saved_plan(tab) == plan
    and all_warnings(tab) == ["Your schedule {told}", "The trial {told}"]
  tab.click("Backup window")
  expect all_warnings(tab) == []
}

test "the warnings go by the largest backup, whichever month is open" {
  var plan = growing_backup()
  plan.traffic.backup.schedule = Schedule { start: 23 * 60, speed: 400 }
  tab = open_plan(plan)
  tab.type("Open month", each("April 2027", "July 2027"))
  expect all_warnings(tab) == []

  // At 67 Mbps, April's run ends at 04:59.
  tab.type("Trial speed", "67")
  told = "is outside the window of 23:00 to 05:00, since it runs past the closing when the backup is 240 GB."
  expect all_warnings(tab) == ["The trial {told}"]
  tab.click("Adopt this schedule")
  expect all_warnings(tab) == ["Your schedule {told}", "The trial {told}"]
  enter(tab, "Term", "1")
  expect all_warnings(tab) == []
}

test "a backup of 0 GB isn't warned of" {
  tab = open_plan(with_window(april(), "09:00", "17:00"))
  expect all_warnings(tab).size == 2
  enter(tab, "Size", "0")
  expect tab.count(css(".warning")) == 0 and advice(tab) == ""
}

test "a fitted trial starts at the opening, and is adopted like any other" {
  tab = open_plan(with_window(april(), "22:30", "05:30"))
  tab.click("Fit to window")
  expect sliders(tab) == ["22:30", "115 Mbps"] and tab.value("Speed") == "400"
  tab.click("Adopt this schedule")
  expect tab.is_visible("It takes 6 h 58 min, and ends at 05:28.") and all_warnings(tab) == []
  expect tab.texts(css(".figure"))[0] == "215 Mbps" and tab.texts(css(".total")) == ["€200.00"]
  tab.click("Backup window")
  expect not tab.is_visible("Fit to window")
}

test "a growing backup is fitted at its largest, whichever month is open" {
  tab = open_plan(growing_backup())
  tab.type("Open month", each("April 2027", "June 2027", "July 2027"))
  tab.click("Fit to window")
  expect sliders(tab) == ["23:00", "89 Mbps"]
  tab.click("Adopt this schedule")
  expect billed_by_sorting(saved_plan(tab)) == List.filled(4, 189 * 300)
  expect tab.texts(css(".figure"))[0] == "189 Mbps" and all_warnings(tab) == []
  expect tab.texts(css(".advice h2, .total")) == ["Commit to 300 Mbps with Medium", "€800.00"]
}
