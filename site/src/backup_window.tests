import codec
import test_tabs { css, open_tab }
import ./rules/backup { Schedule }
import ./rules/plan { Plan }
import ./helpers {
  advice, all_warnings, april, billed_by_sorting, enter, from_april, open_older, open_plan,
  press_keys, saved_plan, share, sliders, trial_figures, wait_for_map_and_verdicts, with_window,
}

with test_tabs

// The backup is 180, 198, 218 and 240 GB.
fn growing() -> Plan {
  var plan = with_window(from_april(4), "23:00", "05:00")
  plan.traffic.backup.gigabytes = 180
  plan.traffic.backup_growth = 10.0
  plan
}

// April, as it was saved and shared before there were windows.
const windowless_april = `{"traffic":{"stet_version":2,"term":{"first":"2027-04","length":1},"daily":{"quiet":100,"weekday_peak":100,"weekend_peak":100,"busiest_at":900,"variation":0},"daily_growth":0.0,"backup":{"gigabytes":360,"schedule":{"start":1320,"speed":400},"top_speed":400},"backup_growth":0.0,"spikes":[{"stet_version":2,"name":"Sale","when":{"monthly":10},"start":1290,"minutes":60,"rate":600}]},"offers":[{"stet_version":2,"supplier":"Small","commitment":100,"fee":100.00,"excess_price":2.0000,"setup_fee":0.00},{"stet_version":2,"supplier":"Medium","commitment":300,"fee":200.00,"excess_price":1.0000,"setup_fee":0.00},{"stet_version":2,"supplier":"Large","commitment":1000,"fee":450.00,"excess_price":0.5000,"setup_fee":0.00}]}`

test "older numbers have no window, and switching one on changes no bill and can be undone" {
  tab = open_older(windowless_april)
  all_day = "Run the backup at 34 Mbps from 22:00, and the cheapest bill falls by €232.00."
  expect saved_plan(tab) == april() and advice(tab) == all_day and tab.count(css(".square")) == 168
  expect not tab.is_checked("Backup window") and not tab.is_visible("Opens at")

  tab.click("Backup window")
  expect ["Opens at", "Closes at"].map(it => tab.value(it)) == ["22:00", "06:00"]
  expect saved_plan(tab) == with_window(april(), "22:00", "06:00")
  expect tab.texts(css(".total")) == ["€400.00"] and all_warnings(tab) == []
  expect tab.count(css(".square")) == 22 and tab.count(css(".out-of-date")) == 0
  expect advice(tab)
    == "Run the backup at 100 Mbps from 22:00, and the cheapest bill falls by €200.00."

  tab.click("Undo")
  expect saved_plan(tab) == april() and not tab.is_checked("Backup window")
  expect advice(tab) == all_day
}

test "the example has no window" { expect not open_tab("/").is_checked("Backup window") }

test "a reload and a copied link keep the window, and so does undoing its removal" {
  tab = open_plan(april())
  tab.click("Backup window")
  enter(tab, "Opens at", "22:30")
  enter(tab, "Closes at", "05:30")
  tab.reload()
  theirs = share(tab)
  expect ["Opens at", "Closes at"].map(it => theirs.value(it)) == ["22:30", "05:30"]

  tab.click("Backup window")
  expect saved_plan(tab) == april()
  tab.click("Undo")
  expect ["Opens at", "Closes at"].map(it => tab.value(it)) == ["22:30", "05:30"]
}

test "equal times are refused with a notice, and the window stays as it was" {
  (label, other_time) = each(("Closes at", "09:00"), ("Opens at", "17:00"))
  plan = with_window(april(), "09:00", "17:00")
  tab = open_plan(plan)
  enter(tab, label, other_time)
  expect tab.has_text(css(".toast"), "{label}: The window can't open and close at the same time.")
  expect ["Opens at", "Closes at"].map(it => tab.value(it)) == ["09:00", "17:00"]
  expect saved_plan(tab) == plan and tab.is_disabled("Undo")
}

test "a time may equal the other one until it's entered" {
  tab = open_plan(with_window(april(), "09:00", "11:00"))
  press_keys(tab, "Closes at", "0 9 3 0 enter")
  expect tab.count(css(".toast")) == 0 and tab.value("Closes at") == "09:30"
}

test "two tabs that each change one time keep both, unless they'd be equal" {
  (typed, closes) = each(("05:00", "05:00"), ("23:00", "06:00"))
  tab = open_plan(with_window(april(), "22:00", "06:00"))
  other = open_tab("/")
  tab.type("Closes at", typed)
  enter(other, "Opens at", "23:00")
  tab.press("enter")
  expect saved_plan(tab) == with_window(april(), "23:00", closes)
}

test "a schedule that starts too early is warned of, and isn't moved" {
  tab = open_plan(with_window(april(), "22:00", "05:30"))
  enter(tab, "Opens at", "22:30")
  told = "is outside the window of 22:30 to 05:30, since it starts while that's closed."
  expect all_warnings(tab) == ["Your schedule {told}", "The trial {told}"]
  expect saved_plan(tab) == with_window(april(), "22:30", "05:30")
  expect tab.texts(css(".total")) == ["€400.00"]
}

test "a trial that ends seconds late is warned of, isn't moved, and can still be adopted" {
  var plan = with_window(april(), "22:00", "00:00")
  tab = open_plan(april())
  tab.type("Trial speed", "399")
  tab.click("Backup window")
  expect all_warnings(tab) == []
  enter(tab, "Closes at", "00:00")
  told = "is outside the window of 22:00 to 00:00, since it runs past the closing."
  expect all_warnings(tab) == ["The trial {told}"]

  tab.click("Adopt this schedule")
  plan.traffic.backup.schedule.speed = 399
  expect saved_plan(tab) == plan
    and all_warnings(tab) == ["Your schedule {told}", "The trial {told}"]
  tab.click("Backup window")
  expect all_warnings(tab) == []
}

test "the warnings go by the largest backup, whichever month is open" {
  var plan = growing()
  plan.traffic.backup.schedule = Schedule { start: 23 * 60, speed: 400 }
  tab = open_plan(plan)
  tab.type("Open month", each("April 2027", "July 2027"))
  expect all_warnings(tab) == []

  // At 67 Mbps, April's run ends at 04:59.
  tab.type("Trial speed", "67")
  told = "is outside the window of 23:00 to 05:00, since it runs past the closing when the backup is 240 GB."
  expect all_warnings(tab) == ["The trial {told}"]
  tab.click("Adopt this schedule")
  expect all_warnings(tab) == ["Your schedule {told}", "The trial {told}"]
  enter(tab, "Term", "1")
  expect all_warnings(tab) == []
}

test "a backup of 0 GB isn't warned of" {
  tab = open_plan(with_window(april(), "09:00", "17:00"))
  expect all_warnings(tab).size == 2
  enter(tab, "Size", "0")
  expect tab.count(css(".warning")) == 0 and advice(tab) == ""
}

test "a fitted trial starts at the opening, and is adopted like any other" {
  tab = open_plan(with_window(april(), "22:30", "05:30"))
  tab.click("Fit to window")
  expect sliders(tab) == ["22:30", "115 Mbps"] and tab.value("Speed") == "400"
  tab.click("Adopt this schedule")
  expect tab.is_visible("It takes 6 h 58 min, and ends at 05:28.") and all_warnings(tab) == []
  expect tab.texts(css(".figure"))[0] == "215 Mbps" and tab.texts(css(".total")) == ["€200.00"]
  tab.click("Backup window")
  expect not tab.is_visible("Fit to window")
}

test "a growing backup is fitted at its largest, whichever month is open" {
  tab = open_plan(growing())
  tab.type("Open month", each("April 2027", "June 2027", "July 2027"))
  tab.click("Fit to window")
  expect sliders(tab) == ["23:00", "89 Mbps"]
  tab.click("Adopt this schedule")
  expect billed_by_sorting(saved_plan(tab)) == List.filled(4, 189 * 300)
  expect tab.texts(css(".figure"))[0] == "189 Mbps" and all_warnings(tab) == []
  expect tab.texts(css(".advice h2, .total")) == ["Commit to 300 Mbps with Medium", "€800.00"]
}

test "a backup that can't fit isn't fitted, and says what the window needs" {
  // The first of these can't finish within a day either.
  top_speed = each(33, 99)
  tab = open_plan(with_window(april(), "22:00", "06:00"))
  enter(tab, "Fastest possible", "{top_speed}")
  wait_for_map_and_verdicts(tab)
  told = "The backup can't finish inside its window at {top_speed} Mbps. Finishing inside it needs 100 Mbps."
  expect tab.texts(css(".saving p, #trial .unfinished")) == [told, told]
  expect tab.is_disabled("Fit to window") and tab.count(css(".square, .out-of-date")) == 0
  expect not tab.is_visible("Show me") and not tab.is_visible("Try the best")

  enter(tab, "Fastest possible", "100")
  tab.click("Fit to window")
  expect sliders(tab) == ["22:00", "100 Mbps"] and not tab.is_visible(told)
  wait_for_map_and_verdicts(tab)
  expect tab.is_visible("Show me") and tab.is_visible("Try the best")
}

test "the map keeps its rows and hours, and is blank outside the window" {
  tab = open_plan(with_window(april(), "22:00", "06:00"))
  wait_for_map_and_verdicts(tab)
  expect tab.count(css(".speed")) == 7 and tab.count(css(".hour")) == 6

  // The columns run from noon, so 22:00 is the eleventh.
  rows = [("400", 7), ("267", 6), ("200", 5), ("200", 3), ("200", 1), ("", 0), ("", 0)]
  expect tab.texts(css(".square, .outside")) == rows.flat_map(((figure, count)) => {
    List<Text>.filled_by(24, hour => if 10 <= hour < 10 + count { figure } else { "" })
  })

  tab.click(css(".outside:nth-child(2)"))
  expect sliders(tab) == ["22:00", "400 Mbps"]
  tab.click("04:00 at 400 Mbps: €400.00")
  expect sliders(tab) == ["04:00", "400 Mbps"]
}

test "the suggestion is the best of the squares that are left and the fitted schedule" {
  (opens, closes, squares, speed, saving) = each(
    ("22:30", "05:30", 13, 115, "€200.00"),
    ("22:15", "00:30", 0, 356, "€44.00"),
    ("09:00", "17:00", 22, 100, "€200.00"),
  )
  tab = open_plan(with_window(april(), opens, closes))
  expect advice(tab)
    == "Run the backup at {speed} Mbps from {opens}, and the cheapest bill falls by {saving}."
  expect tab.count(css(".square")) == squares
  tab.click("Try the best")
  expect sliders(tab) == ["{opens}", "{speed} Mbps"]
  expect trial_figures(tab)[2] == "{100 + speed} Mbps"
}

test "a square or a run from the opening beats the fitted schedule, and a tie goes to the nearer" {
  (own, nearest) = each(("22:00", "22:30"), ("22:50", "23:00"))
  tab = open_plan(with_window(april(), "22:30", "05:30"))
  enter(tab, "Fastest possible", "800")
  enter(tab, "Starts at", own)
  expect advice(tab)
    == "Run the backup at 800 Mbps from {nearest}, and the cheapest bill falls by €300.00."
}

test "a window that's too short for any square is tried at the map's speeds from its opening" {
  (months, growth, noun) = each((1, "0", "bill"), (3, "5", "total"))
  tab = open_plan(with_window(from_april(months), "22:15", "23:45"))
  enter(tab, "Fastest possible", "800")
  enter(tab, "Backup growth", growth)
  expect advice(tab)
    == "Run the backup at 800 Mbps from 22:15, and the cheapest {noun} falls by €{300 * months}.00."
  expect tab.count(css(".square")) == 0
  expect tab.texts(css(".total")) == ["€{(400 * months).with_commas()}.00"]
  tab.click("Fit to window")
  expect sliders(tab) == ["22:15", if months == 1 { "534 Mbps" } else { "589 Mbps" }]

  tab.click(each("Show me", "Try the best"))
  expect sliders(tab) == ["22:15", "800 Mbps"]
  tab.click("Adopt this schedule")
  expect tab.texts(css(".advice h2, .total"))
    == ["Commit to 100 Mbps with Small", "€{100 * months}.00"]
  expect tab.texts(css(".figure"))[0] == "100 Mbps"
  expect months > 1 or tab.is_visible("It takes 1 h, and ends at 23:15.")
}

test "the fitted schedule isn't called unbeaten when a faster one from the opening is cheaper" {
  var plan = with_window(april(), "22:15", "23:59")
  plan.traffic.spikes = []
  plan.traffic.backup.top_speed = 700
  plan.traffic.backup.schedule = Schedule { start: 22 * 60 + 15, speed: 462 }
  tab = open_plan(plan)
  expect tab.texts(css(".total")) == ["€450.00"]
  expect advice(tab)
    == "Run the backup at 700 Mbps from 22:15, and the cheapest bill falls by €350.00."
}

test "a schedule that just fills the window is the only square, and the fitted one too" {
  tab = open_plan(with_window(april(), "22:00", "00:00"))
  expect advice(tab)
    == "None of the other backup schedules that were tried inside the window is cheaper."
  expect tab.is_visible("None of these beats your schedule") and all_warnings(tab) == []
  expect tab.name_of(css(".square")) == "22:00 at 400 Mbps: €400.00"
  tab.type("Trial speed", "399")
  tab.click("Fit to window")
  expect sliders(tab) == ["22:00", "400 Mbps"] and tab.is_disabled("Adopt this schedule")
}

test "a square that a larger backup no longer fits goes blank before the map is made again" {
  tab = open_plan(with_window(april(), "22:00", "06:00"))
  wait_for_map_and_verdicts(tab)
  expect tab.is_visible("04:00 at 400 Mbps: €400.00")
  enter(tab, "Size", "361")
  expect tab.count(css("#trial .out-of-date")) == 1 and not tab.is_visible("Show me")

  // Each row but the one for 134 Mbps loses its latest start.
  expect tab.count(css(".square")) == 18 and not tab.is_visible("04:00 at 400 Mbps: €400.00")
}

test "the map and the suggestion go by the largest backup" {
  tab = open_plan(growing())
  expect advice(tab)
    == "Run the backup at 89 Mbps from 23:00, and the cheapest total falls by €213.33."

  // At 400 Mbps, April's run takes an hour, and July's takes 20 minutes more.
  expect tab.is_visible("03:00 at 400 Mbps: €1,013.33")
  expect not tab.is_visible("04:00 at 400 Mbps: €1,013.33")
}

test "a schedule that's outside is offered a dearer one, and told what that costs" {
  (months, extra) = each((1, "€32.00 more a month"), (3, "€96.00 more over the term"))
  tab = open_plan(from_april(months))
  enter(tab, "Speed", "34")
  expect tab.texts(css(".total")) == ["€{168 * months}.00"]
  tab.click("Backup window")
  expect all_warnings(tab).size == 2
  expect advice(tab)
    == "Run the backup at 100 Mbps from 22:00 to keep it inside its window. That costs {extra}."

  tab.click(each("Show me", "Try the best"))
  expect sliders(tab) == ["22:00", "100 Mbps"]
  tab.click("Adopt this schedule")
  expect all_warnings(tab) == [] and tab.is_visible("None of these beats your schedule")
  expect not tab.is_visible("Show me")
}

test "a schedule that's outside is offered one that costs the same, and one that's inside isn't" {
  tab = open_plan(with_window(april(), "22:00", "06:00"))
  enter(tab, "Speed", "200")
  wait_for_map_and_verdicts(tab)
  expect not tab.is_visible("Show me") and not tab.is_visible("Try the best")
  enter(tab, "Starts at", "03:00")
  expect advice(tab)
    == "Run the backup at 100 Mbps from 22:00 to keep it inside its window. That costs the same."
  expect tab.is_visible("Show me") and tab.is_visible("Try the best")
}

test "a schedule that's outside is offered another before there are any prices" {
  tab = open_plan(Plan { ..with_window(april(), "22:00", "06:00"), offers: [] })
  expect advice(tab) == ""
  enter(tab, "Speed", each("34", "399"))
  enter(tab, "Starts at", "21:00")
  expect advice(tab)
    == "Run the backup at 100 Mbps from 22:00 to keep it inside its window. Add an offer to see what that costs."
  expect tab.is_visible("Show me") and tab.is_visible("Try the best")
}
