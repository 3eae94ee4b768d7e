// The advice on the backup, as the summary and the map's heading give it.
import sim { always }
import test_tabs { BrowserTab, css }
import ./helpers {
  advice, advice_so_far, all_warnings, april, cells, decision, enter, form_warnings, from_april,
  growing_backup, in_bursts, open_plan, own_figures, saved_plan, sliders, trial_figures,
  wait_for_map_and_verdicts, with_window,
}
import ./rules/backup { Schedule }
import ./rules/plan { Plan }

with test_tabs

test "the summary points to a saving, for as long as there is one" {
  tab = open_plan(april())
  expect advice(tab)
    == "Run the backup at 34 Mbps from 22:00, and the cheapest bill falls by €232.00."
  tab.click("Show me")
  tab.click("Adopt this schedule")
  expect advice(tab) == "None of the other backup schedules that were tried is cheaper."
}

test "the best schedule is offered until it's adopted" {
  tab = open_plan(april())
  wait_for_map_and_verdicts(tab)
  tab.click("Try the best")
  expect sliders(tab) == ["22:00", "34 Mbps"]
  tab.click("Adopt this schedule")
  wait_for_map_and_verdicts(tab)
  expect tab.texts(css(".total")) == ["€168.00"]
  expect tab.is_visible("None of these beats your schedule")
  expect tab.count(css(".dearer")) == 6 * 24
}

test "a faster link makes a backup short enough to be free" {
  tab = open_plan(april())
  enter(tab, "Fastest possible", "2000")
  enter(tab, "Fastest possible", "800")
  wait_for_map_and_verdicts(tab)
  tab.click("Try the best")
  expect sliders(tab) == ["22:00", "800 Mbps"]
  expect tab.texts(css(".outcome strong")) == ["€400.00", "€100.00"]
}

test "a tie goes to the start nearest the saved one, whatever is being tried" {
  tab = open_plan(april())
  wait_for_map_and_verdicts(tab)
  tab.click("03:00 at 267 Mbps: €267.00")
  tab.click("Try the best")
  expect sliders(tab) == ["22:00", "34 Mbps"]
}

test "after Show me, Tab goes on from the trial" {
  tab = open_plan(april())
  wait_for_map_and_verdicts(tab)
  tab.press_in("Show me", "enter")
  tab.press("tab")
  expect tab.is_focused("Trial start")
  expect 0.0 <= tab.bounding_box(css("#trial")).y < 400.0
}

test "a run of exactly 24 hours is suggested" {
  tab = open_plan(april())
  enter(tab, "Size", "432")
  enter(tab, "Fastest possible", "40")
  expect advice(tab)
    == "Run the backup at 40 Mbps from 22:00, and the cheapest bill falls by €220.00."
}

test "the map and the saving are for the whole term, and say when they're out of date" {
  tab = open_plan(april())
  wait_for_map_and_verdicts(tab)
  expect tab.count(css("#trial .out-of-date")) == 0
  enter(tab, "Term", "12")
  expect tab.count(css("#trial .out-of-date")) == 1
  expect advice_so_far(tab) == "Trying other backup schedules…"

  wait_for_map_and_verdicts(tab)
  expect tab.count(css("#trial .out-of-date")) == 0
  expect advice_so_far(tab)
    == "Run the backup at 34 Mbps from 22:00, and the cheapest total falls by €2,784.00."
  expect tab.is_visible("03:00 at 267 Mbps: €3,204.00")
  tab.click("Show me")
  expect decision(tab)
    == "This saves €2,784.00 over the term. If you stay on 300 Mbps with Medium, the total is €2,400.00."
}

test "the advice on a growing backup goes by its largest size, whichever month is open" {
  tab = open_plan(from_april(4))
  enter(tab, "Size", "180")
  enter(tab, "Backup growth", "10")
  expect tab.texts(css(".advice h2, .total")) == ["Commit to 300 Mbps with Medium", "€1,013.33"]
  expect in_bursts(tab, "td")[2..4] == ["No higher", "Adds €613.33"]
  expect tab.is_visible("At its largest, 240 GB, it takes 1 h 20 min, and ends at 23:20.")
  for (month, size, billed) in [
    ("July", 240, "500"), ("June", 218, "313.33"), ("May", 198, "100"), ("April", 180, "100"),
  ] {
    tab.type("Open month", "{month} 2027")
    expect own_figures(tab)[1..3] == ["{size} GB a night", "{billed} Mbps"]
    expect tab.texts(css(".figure"))[0] == "{billed} Mbps"
  }

  enter(tab, "Fastest possible", "22")
  expect advice(tab)
    == "The backup can't finish within a day at 22 Mbps. Finishing within a day needs 23 Mbps."
  expect tab.count(css(".square")) == 0
  enter(tab, "Fastest possible", "23")
  expect advice(tab)
    == "Run the backup at 23 Mbps from 22:00, and the cheapest total falls by €429.33."
  expect tab.texts(css(".speed strong")) == ["23 h 12 min"]

  enter(tab, "Speed", "22")
  expect all_warnings(tab) == [
    "At its largest, 240 GB, it takes 24 h 15 min, so each run overlaps the next, and they add up.",
    "The trial takes more than a day when the backup is 240 GB, so each run overlaps the next, and they add up.",
  ]
}

test "a backup that shrinks is at its largest in the first month, whichever is open" {
  var plan = from_april(3)
  plan.traffic.backup_growth = -20.0
  tab = open_plan(plan)
  tab.type("Open month", "June 2027")
  expect tab.is_visible("At its largest, 360 GB, it takes 2 h, and ends at 00:00.")
  expect tab.has_text(css("#trial"), "The lengths are for the largest backup, of 360 GB.")
  expect own_figures(tab)[..2] == ["1 h 17 min from 22:00", "230 GB a night"]
  expect cells(tab, "#months", 2) == List<Text>.filled(3, "Above 500 Mbps")
  expect tab.texts(css(".total")) == ["€1,200.00"]
  expect advice(tab)
    == "Run the backup at 34 Mbps from 22:00, and the cheapest total falls by €696.00."
}

test "the suggestion is the best of the squares that are left and the fitted schedule" {
  (opens, closes, squares, speed, saving) = each(
    ("22:30", "05:30", 13, 115, "€200.00"),
    ("22:15", "00:30", 0, 356, "€44.00"),
    ("09:00", "17:00", 22, 100, "€200.00"),
  )
  tab = open_plan(with_window(april(), opens, closes))
  expect advice(tab)
    == "Run the backup at {speed} Mbps from {opens}, and the cheapest bill falls by {saving}."
  expect tab.count(css(".square")) == squares
  tab.click("Try the best")
  expect sliders(tab) == ["{opens}", "{speed} Mbps"]
  expect trial_figures(tab)[2] == "{100 + speed} Mbps"
}

test "a square or a run from the opening beats the fitted schedule, and a tie goes to the nearer" {
  (own, nearest) = each(("22:00", "22:30"), ("22:50", "23:00"))
  tab = open_plan(with_window(april(), "22:30", "05:30"))
  enter(tab, "Fastest possible", "800")
  enter(tab, "Starts at", own)
  expect advice(tab)
    == "Run the backup at 800 Mbps from {nearest}, and the cheapest bill falls by €300.00."
}

test "a window that's too short for any square is tried at the map's speeds from its opening" {
  (months, growth, noun) = each((1, "0", "bill"), (3, "5", "total"))
  tab = open_plan(with_window(from_april(months), "22:15", "23:45"))
  enter(tab, "Fastest possible", "800")
  enter(tab, "Backup growth", growth)
  expect advice(tab)
    == "Run the backup at 800 Mbps from 22:15, and the cheapest {noun} falls by €{300 * months}.00."
  expect tab.count(css(".square")) == 0
  expect tab.texts(css(".total")) == ["€{(400 * months).with_commas()}.00"]
  tab.click("Fit to window")
  expect sliders(tab) == ["22:15", if months == 1 { "534 Mbps" } else { "589 Mbps" }]

  tab.click(each("Show me", "Try the best"))
  expect sliders(tab) == ["22:15", "800 Mbps"]
  tab.click("Adopt this schedule")
  expect tab.texts(css(".advice h2, .total"))
    == ["Commit to 100 Mbps with Small", "€{100 * months}.00"]
  expect tab.texts(css(".figure"))[0] == "100 Mbps"
  expect months > 1 or tab.is_visible("It takes 1 h, and ends at 23:15.")
}

test "the fitted schedule isn't called unbeaten when a faster one from the opening is cheaper" {
  var plan = with_window(april(), "22:15", "23:59")
  plan.traffic.spikes = []
  plan.traffic.backup.top_speed = 700
  plan.traffic.backup.schedule = Schedule { start: 22 * 60 + 15, speed: 462 }
  tab = open_plan(plan)
  expect tab.texts(css(".total")) == ["€450.00"]
  expect advice(tab)
    == "Run the backup at 700 Mbps from 22:15, and the cheapest bill falls by €350.00."
}

test "a schedule that just fills the window is the only square, and the fitted one too" {
  tab = open_plan(with_window(april(), "22:00", "00:00"))
  expect advice(tab)
    == "None of the other backup schedules that were tried inside the window is cheaper."
  expect tab.is_visible("None of these beats your schedule") and all_warnings(tab) == []
  expect tab.name_of(css(".square")) == "22:00 at 400 Mbps: €400.00"
  tab.type("Trial speed", "399")
  tab.click("Fit to window")
  expect sliders(tab) == ["22:00", "400 Mbps"] and tab.is_disabled("Adopt this schedule")
}

test "the map and the suggestion go by the largest backup" {
  tab = open_plan(growing_backup())
  expect advice(tab)
    == "Run the backup at 89 Mbps from 23:00, and the cheapest total falls by €213.33."

  // At 400 Mbps, April's run takes an hour, and July's takes 20 minutes more.
  expect tab.is_visible("03:00 at 400 Mbps: €1,013.33")
  expect not tab.is_visible("04:00 at 400 Mbps: €1,013.33")
}

test "a schedule that's too fast is given no reason if the suggestion saves money" {
  tab = open_plan(april())
  enter(tab, "Speed", "401")
  expect tab.texts(css(".total")) == ["€401.00"]
  expect form_warnings(tab)
    == ["This speed is faster than the 400 Mbps that's possible. It's billed as typed."]
  expect advice(tab)
    == "Run the backup at 34 Mbps from 22:00, and the cheapest bill falls by €233.00."
}

test "a schedule that can't be run is offered one that can, with the reason and the cost" {
  set_time_limit(120s)
  (speed, bill, why) = each(
    ("2,000", "€100.00", "is too fast. That costs €68.00 more a month."),
    ("33", "€166.00", "takes more than a day. That costs €2.00 more a month."),
    ("1", "€168.00", "takes more than a day. That costs the same."),
  )
  tab = open_plan(april())
  enter(tab, "Speed", speed)
  wait_for_map_and_verdicts(tab)
  expect tab.texts(css(".total")) == [bill]
  expect advice_so_far(tab) == "Run the backup at 34 Mbps from 22:00, since your schedule {why}"
  expect not tab.is_visible("None of these beats your schedule")

  tab.click(each("Show me", "Try the best"))
  tab.click("Adopt this schedule")
  expect tab.value("Speed") == "34" and tab.is_visible("None of these beats your schedule")
  expect not tab.is_visible("Show me")
}

test "a schedule that can't be run is offered another before there are any prices" {
  tab = open_plan(Plan { ..april(), offers: [] })
  enter(tab, "Speed", "33")
  expect advice(tab)
    == "Run the backup at 34 Mbps from 22:00, since your schedule takes more than a day. Add an offer to see what that costs."
  expect tab.is_visible("Show me") and tab.is_visible("Try the best")
  enter(tab, "Size", "0")
  wait_for_map_and_verdicts(tab)
  expect tab.count(css(".saving")) == 0
}

test "a schedule that's too fast is only said to be outside the window if it is" {
  (start, why) =
    each(("22:00", ", since your schedule is too fast"), ("03:00", " to keep it inside its window"))
  tab = open_plan(with_window(april(), "22:00", "23:30"))
  enter(tab, "Fastest possible", "600")
  enter(tab, "Speed", "2000")
  enter(tab, "Starts at", start)
  expect advice(tab)
    == "Run the backup at 534 Mbps from 22:00{why}. That costs €350.00 more a month."
}

test "a schedule that's outside is offered a dearer one, and told what that costs" {
  (months, extra) = each((1, "€32.00 more a month"), (3, "€96.00 more over the term"))
  tab = open_plan(from_april(months))
  enter(tab, "Speed", "34")
  expect tab.texts(css(".total")) == ["€{168 * months}.00"]
  tab.click("Backup window")
  expect all_warnings(tab).size == 2
  expect advice(tab)
    == "Run the backup at 100 Mbps from 22:00 to keep it inside its window. That costs {extra}."

  tab.click(each("Show me", "Try the best"))
  expect sliders(tab) == ["22:00", "100 Mbps"]
  tab.click("Adopt this schedule")
  expect all_warnings(tab) == [] and tab.is_visible("None of these beats your schedule")
  expect not tab.is_visible("Show me")
}

test "a schedule that's outside is offered one that costs the same, and one that's inside isn't" {
  tab = open_plan(with_window(april(), "22:00", "06:00"))
  enter(tab, "Speed", "200")
  wait_for_map_and_verdicts(tab)
  expect not tab.is_visible("Show me") and not tab.is_visible("Try the best")
  enter(tab, "Starts at", "03:00")
  expect advice(tab)
    == "Run the backup at 100 Mbps from 22:00 to keep it inside its window. That costs the same."
  expect tab.is_visible("Show me") and tab.is_visible("Try the best")
}

test "a schedule that's outside is offered another before there are any prices" {
  tab = open_plan(Plan { ..with_window(april(), "22:00", "06:00"), offers: [] })
  expect advice(tab) == ""
  enter(tab, "Speed", each("34", "399"))
  enter(tab, "Starts at", "21:00")
  expect advice(tab)
    == "Run the backup at 100 Mbps from 22:00 to keep it inside its window. Add an offer to see what that costs."
  expect tab.is_visible("Show me") and tab.is_visible("Try the best")
}

test "a backup that can't finish within a day has no suggestion, and says what it would need" {
  tab = open_plan(april())
  for top_speed in ["10", "33"] {
    enter(tab, "Fastest possible", top_speed)
    wait_for_map_and_verdicts(tab)
    told = "The backup can't finish within a day at {top_speed} Mbps. Finishing within a day needs 34 Mbps."
    expect advice_so_far(tab) == told and tab.texts(css("#trial .unfinished")) == [told]
    expect tab.count(css(".square")) == 0
    expect not tab.is_visible("Show me") and not tab.is_visible("Try the best")
    expect tab.texts(css(".total")) == ["€400.00"]
  }

  enter(tab, "Fastest possible", "34")
  expect advice(tab)
    == "Run the backup at 34 Mbps from 22:00, and the cheapest bill falls by €232.00."
  expect tab.count(css(".square")) == 24 and tab.count(css("#trial .unfinished")) == 0
  expect tab.is_visible("Show me") and tab.is_visible("Try the best")
}

test "a backup that can't finish says so before there are any offers, unless its size is 0" {
  tab = open_plan(Plan { ..april(), offers: [] })
  enter(tab, "Size", "100000")
  told =
    "The backup can't finish within a day at 400 Mbps. Finishing within a day needs 9,260 Mbps."
  expect advice_so_far(tab) == told and tab.texts(css("#trial .unfinished")) == [told]
  enter(tab, "Size", "0")
  expect not tab.is_visible(told)
}

test "a backup that can't fit isn't fitted, and says what the window needs" {
  // The first of these can't finish within a day either.
  top_speed = each(33, 99)
  tab = open_plan(with_window(april(), "22:00", "06:00"))
  enter(tab, "Fastest possible", "{top_speed}")
  wait_for_map_and_verdicts(tab)
  told = "The backup can't finish inside its window at {top_speed} Mbps. Finishing inside it needs 100 Mbps."
  expect tab.texts(css(".saving p, #trial .unfinished")) == [told, told]
  expect tab.is_disabled("Fit to window") and tab.count(css(".square, .out-of-date")) == 0
  expect not tab.is_visible("Show me") and not tab.is_visible("Try the best")

  enter(tab, "Fastest possible", "100")
  tab.click("Fit to window")
  expect sliders(tab) == ["22:00", "100 Mbps"] and not tab.is_visible(told)
  wait_for_map_and_verdicts(tab)
  expect tab.is_visible("Show me") and tab.is_visible("Try the best")
}

// The speed in each of the map's rows and in the summary's advice.
fn offered_speeds(tab: BrowserTab) -> List<Int> {
  suggested = advice_so_far(tab).lines().filter(it => it.starts_with("Run ")).map(it => Text(it))
  (tab.texts(css(".speed span")) + suggested).map(text => {
    number = text.cut_text(" Mbps").0.split(' ').list().last() else ""
    number.replace(",", "").to_int() else panic("there's no speed in it")
  })
}

// This goes by what's saved, so it holds the page to a number as soon as that's entered.
fn offers_only_what_can_be_run(tab: BrowserTab) -> Bool {
  backup = saved_plan(tab).traffic.backup
  offered_speeds(tab).all(speed => {
    speed <= backup.top_speed and backup.gigabytes * 8000 <= speed * 86_400
  })
}

test "only what can be run is offered, even while the map is made again" {
  set_time_limit(120s)

  // The limit is near the speed that takes a whole day, which is a whole number for 432 GB.
  gigabytes = each(1, 360, 432, 100_000)
  top_speed = max(gigabytes * 8000 / 86_400 + each(-1, 0, 1, 50), 1)
  tab = open_plan(april())
  wait_for_map_and_verdicts(tab)
  always(
    () => offers_only_what_can_be_run(tab),
    () => {
      enter(tab, "Fastest possible", "{top_speed}")
      enter(tab, "Size", "{gigabytes}")
      wait_for_map_and_verdicts(tab)
    },
  )

  expect offered_speeds(tab).is_empty() == (gigabytes * 8000 > top_speed * 86_400)
}
