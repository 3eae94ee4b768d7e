import sim { always }
import test_tabs { BrowserTab, css }
import ../helpers {
  advice, advice_so_far, april, enter, from_april, open_plan, saved_plan, sliders,
  wait_for_map_and_verdicts, with_window,
}
import ../rules/plan { Plan }

with test_tabs

test "each square has the bill for its speed, and picking one tries it" {
  tab = open_plan(april())
  wait_for_map_and_verdicts(tab)
  expect tab.texts(css(".speed strong"))
    == ["2 h", "3 h", "4 h", "5 h 59 min", "8 h", "11 h 57 min", "23 h 32 min"]

  // The daily traffic is flat, so the start doesn't matter, and 100 Mbps plus the speed is billed.
  expected =
    ["400", "267", "200", "200", "200", "200", "168"].flat_map(it => List<Text>.filled(24, it))
  expect tab.texts(css(".square")) == expected
  expect tab.count(css(".dearer")) == 0
  tab.click("03:00 at 267 Mbps: €267.00")
  expect sliders(tab) == ["03:00", "267 Mbps"]
  expect tab.texts(css(".square[aria-pressed=true]")) == ["267"]
}

test "the best schedule is offered until it's adopted" {
  tab = open_plan(april())
  wait_for_map_and_verdicts(tab)
  tab.click("Try the best")
  expect sliders(tab) == ["22:00", "34 Mbps"]
  tab.click("Adopt this schedule")
  wait_for_map_and_verdicts(tab)
  expect tab.texts(css(".total")) == ["€168.00"]
  expect tab.is_visible("None of these beats your schedule")
  expect tab.count(css(".dearer")) == 6 * 24
}

test "a faster link makes a backup short enough to be free" {
  tab = open_plan(april())
  enter(tab, "Fastest possible", "2000")
  enter(tab, "Fastest possible", "800")
  wait_for_map_and_verdicts(tab)
  tab.click("Try the best")
  expect sliders(tab) == ["22:00", "800 Mbps"]
  expect tab.texts(css(".outcome strong")) == ["€400.00", "€100.00"]
}

test "the map follows the traffic, and shows rates when there are no offers" {
  tab = open_plan(Plan { ..april(), offers: [] })
  wait_for_map_and_verdicts(tab)
  expect tab.is_visible("14:00 at 400 Mbps: 500 Mbps")
  for label in ["Weekday peak", "Weekend peak"] { enter(tab, label, "140") }
  wait_for_map_and_verdicts(tab)
  expect tab.is_visible("14:00 at 400 Mbps: 540 Mbps")
    and tab.is_visible("02:00 at 400 Mbps: 500 Mbps")
}

test "the summary points to a saving, for as long as there is one" {
  tab = open_plan(april())
  expect advice(tab)
    == "Run the backup at 34 Mbps from 22:00, and the cheapest bill falls by €232.00."
  tab.click("Show me")
  tab.click("Adopt this schedule")
  expect advice(tab) == "None of the other backup schedules that were tried is cheaper."
}

test "the columns run from noon to noon, under their labels" {
  tab = open_plan(april())
  wait_for_map_and_verdicts(tab)
  expect tab.texts(css(".hour")) == ["12:00", "16:00", "20:00", "00:00", "04:00", "08:00"]
  expect tab.bounding_box("00:00 at 400 Mbps: €400.00").x == tab.bounding_boxes(css(".hour"))[3].x
}

test "the map follows the backup's size, even when its speeds stay the same" {
  tab = open_plan(april())
  enter(tab, "Fastest possible", "2")

  // At 2 Mbps, 1 GB takes 67 minutes, which are thrown away with the sale. 2 GB takes twice that.
  for (size, fastest) in [("1", "100"), ("2", "104")] {
    enter(tab, "Size", size)
    wait_for_map_and_verdicts(tab)
    expect tab.texts(css(".speed span")) == ["2 Mbps", "1 Mbps"]
    expect tab.texts(css(".square"))
      == List<Text>.filled(24, fastest) + List<Text>.filled(24, "102")
  }
}

test "a tie goes to the start nearest the saved one, whatever is being tried" {
  tab = open_plan(april())
  wait_for_map_and_verdicts(tab)
  tab.click("03:00 at 267 Mbps: €267.00")
  tab.click("Try the best")
  expect sliders(tab) == ["22:00", "34 Mbps"]
}

test "after Show me, Tab goes on from the trial" {
  tab = open_plan(april())
  wait_for_map_and_verdicts(tab)
  tab.press_in("Show me", "enter")
  tab.press("tab")
  expect tab.is_focused("Trial start")
  expect 0.0 <= tab.bounding_box(css("#trial")).y < 400.0
}

test "a backup that can't finish within a day has no suggestion, and says what it would need" {
  tab = open_plan(april())
  for top_speed in ["10", "33"] {
    enter(tab, "Fastest possible", top_speed)
    wait_for_map_and_verdicts(tab)
    told = "The backup can't finish within a day at {top_speed} Mbps. Finishing within a day needs 34 Mbps."
    expect advice_so_far(tab) == told and tab.texts(css("#trial .unfinished")) == [told]
    expect tab.count(css(".square")) == 0
    expect not tab.is_visible("Show me") and not tab.is_visible("Try the best")
    expect tab.texts(css(".total")) == ["€400.00"]
  }

  enter(tab, "Fastest possible", "34")
  expect advice(tab)
    == "Run the backup at 34 Mbps from 22:00, and the cheapest bill falls by €232.00."
  expect tab.count(css(".square")) == 24 and tab.count(css("#trial .unfinished")) == 0
  expect tab.is_visible("Show me") and tab.is_visible("Try the best")
}

test "a backup that can't finish says so before there are any offers, unless its size is 0" {
  tab = open_plan(Plan { ..april(), offers: [] })
  enter(tab, "Size", "100000")
  told =
    "The backup can't finish within a day at 400 Mbps. Finishing within a day needs 9,260 Mbps."
  expect advice_so_far(tab) == told and tab.texts(css("#trial .unfinished")) == [told]
  enter(tab, "Size", "0")
  expect not tab.is_visible(told)
}

test "a run of exactly 24 hours is suggested" {
  tab = open_plan(april())
  enter(tab, "Size", "432")
  enter(tab, "Fastest possible", "40")
  expect advice(tab)
    == "Run the backup at 40 Mbps from 22:00, and the cheapest bill falls by €220.00."
}

test "a schedule that can't be run is offered one that can, with the reason and the cost" {
  set_time_limit(120s)
  (speed, bill, why) = each(
    ("2,000", "€100.00", "is too fast. That costs €68.00 more a month."),
    ("33", "€166.00", "takes more than a day. That costs €2.00 more a month."),
    ("1", "€168.00", "takes more than a day. That costs the same."),
  )
  tab = open_plan(april())
  enter(tab, "Speed", speed)
  wait_for_map_and_verdicts(tab)
  expect tab.texts(css(".total")) == [bill]
  expect advice_so_far(tab) == "Run the backup at 34 Mbps from 22:00, since your schedule {why}"
  expect not tab.is_visible("None of these beats your schedule")

  tab.click(each("Show me", "Try the best"))
  tab.click("Adopt this schedule")
  expect tab.value("Speed") == "34" and tab.is_visible("None of these beats your schedule")
  expect not tab.is_visible("Show me")
}

test "a schedule that's too fast is only said to be outside the window if it is" {
  (start, why) =
    each(("22:00", ", since your schedule is too fast"), ("03:00", " to keep it inside its window"))
  tab = open_plan(with_window(april(), "22:00", "23:30"))
  enter(tab, "Fastest possible", "600")
  enter(tab, "Speed", "2000")
  enter(tab, "Starts at", start)
  expect advice(tab)
    == "Run the backup at 534 Mbps from 22:00{why}. That costs €350.00 more a month."
}

test "a schedule that can't be run is offered another before there are any prices" {
  tab = open_plan(Plan { ..april(), offers: [] })
  enter(tab, "Speed", "33")
  expect advice(tab)
    == "Run the backup at 34 Mbps from 22:00, since your schedule takes more than a day. Add an offer to see what that costs."
  expect tab.is_visible("Show me") and tab.is_visible("Try the best")
  enter(tab, "Size", "0")
  wait_for_map_and_verdicts(tab)
  expect tab.count(css(".saving")) == 0
}

// The speed in each of the map's rows and in the summary's advice.
fn offered_speeds(tab: BrowserTab) -> List<Int> {
  suggested = advice_so_far(tab).lines().filter(it => it.starts_with("Run ")).map(it => Text(it))
  (tab.texts(css(".speed span")) + suggested).map(text => {
    number = text.cut_text(" Mbps").0.split(' ').list().last() else ""
    number.replace(",", "").to_int() else panic("there's no speed in it")
  })
}

// This goes by what's saved, so it holds the page to a number as soon as that's entered.
fn offers_only_what_can_be_run(tab: BrowserTab) -> Bool {
  backup = saved_plan(tab).traffic.backup
  offered_speeds(tab).all(speed => {
    speed <= backup.top_speed and backup.gigabytes * 8000 <= speed * 86_400
  })
}

test "only what can be run is offered, even while the map is made again" {
  set_time_limit(120s)

  // The limit is near the speed that takes a whole day, which is a whole number for 432 GB.
  gigabytes = each(1, 360, 432, 100_000)
  top_speed = max(gigabytes * 8000 / 86_400 + each(-1, 0, 1, 50), 1)
  tab = open_plan(april())
  wait_for_map_and_verdicts(tab)
  always(
    () => offers_only_what_can_be_run(tab),
    () => {
      enter(tab, "Fastest possible", "{top_speed}")
      enter(tab, "Size", "{gigabytes}")
      wait_for_map_and_verdicts(tab)
    },
  )

  expect offered_speeds(tab).is_empty() == (gigabytes * 8000 > top_speed * 86_400)
}

test "the map and the saving are for the whole term, and say when they're out of date" {
  tab = open_plan(april())
  wait_for_map_and_verdicts(tab)
  expect tab.count(css("#trial .out-of-date")) == 0
  enter(tab, "Term", "12")
  expect tab.count(css("#trial .out-of-date")) == 1
  expect advice_so_far(tab) == "Trying other backup schedules…"

  wait_for_map_and_verdicts(tab)
  expect tab.count(css("#trial .out-of-date")) == 0
  expect advice_so_far(tab)
    == "Run the backup at 34 Mbps from 22:00, and the cheapest total falls by €2,784.00."
  expect tab.is_visible("03:00 at 267 Mbps: €3,204.00")
  tab.click("Show me")
  expect tab.texts(css(".decision p")) == [
    "This saves €2,784.00 over the term. If you stay on 300 Mbps with Medium, the total is €2,400.00.",
  ]
}

test "without offers, the sum of the billed readings stands in for the total" {
  tab = open_plan(Plan { ..from_april(3), offers: [] })
  wait_for_map_and_verdicts(tab)
  expect tab.is_visible("14:00 at 400 Mbps: 1,500 Mbps")
  tab.click("Try the best")
  expect tab.texts(css(".outcome strong")) == ["1,500 Mbps", "402 Mbps"]
}
