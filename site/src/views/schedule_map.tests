import sim { always }
import test_tabs { css }
import ../helpers {
  advice, april, enter, from_april, open_plan, sliders, wait_for_map_and_verdicts, with_window,
}
import ../rules/plan { Plan }

with test_tabs

test "each square has the bill for its speed, and picking one tries it" {
  tab = open_plan(april())
  wait_for_map_and_verdicts(tab)
  expect tab.texts(css(".speed strong"))
    == ["2 h", "3 h", "4 h", "5 h 59 min", "8 h", "11 h 57 min", "23 h 32 min"]

  // The daily traffic is flat, so the start doesn't matter, and 100 Mbps plus the speed is billed.
  expected =
    ["400", "267", "200", "200", "200", "200", "168"].flat_map(it => List<Text>.filled(24, it))
  expect tab.texts(css(".square")) == expected
  expect tab.count(css(".dearer")) == 0
  tab.click("03:00 at 267 Mbps: €267.00")
  expect sliders(tab) == ["03:00", "267 Mbps"]
  expect tab.texts(css(".square[aria-pressed=true]")) == ["267"]
}

test "the map follows the traffic, and shows rates when there are no offers" {
  tab = open_plan(Plan { ..april(), offers: [] })
  wait_for_map_and_verdicts(tab)
  expect tab.is_visible("14:00 at 400 Mbps: 500 Mbps")
  for label in ["Weekday peak", "Weekend peak"] { enter(tab, label, "140") }
  wait_for_map_and_verdicts(tab)
  expect tab.is_visible("14:00 at 400 Mbps: 540 Mbps")
    and tab.is_visible("02:00 at 400 Mbps: 500 Mbps")
}

test "the columns run from noon to noon, under their labels" {
  tab = open_plan(april())
  wait_for_map_and_verdicts(tab)
  expect tab.texts(css(".hour")) == ["12:00", "16:00", "20:00", "00:00", "04:00", "08:00"]
  expect tab.bounding_box("00:00 at 400 Mbps: €400.00").x == tab.bounding_boxes(css(".hour"))[3].x
}

test "the map follows the backup's size, even when its speeds stay the same" {
  tab = open_plan(april())
  enter(tab, "Fastest possible", "2")

  // At 2 Mbps, 1 GB takes 67 minutes, which are thrown away with the sale. 2 GB takes twice that.
  for (size, fastest) in [("1", "100"), ("2", "104")] {
    enter(tab, "Size", size)
    wait_for_map_and_verdicts(tab)
    expect tab.texts(css(".speed span")) == ["2 Mbps", "1 Mbps"]
    expect tab.texts(css(".square"))
      == List<Text>.filled(24, fastest) + List<Text>.filled(24, "102")
  }
}

test "without offers, the sum of the billed readings stands in for the total" {
  tab = open_plan(Plan { ..from_april(3), offers: [] })
  wait_for_map_and_verdicts(tab)
  expect tab.is_visible("14:00 at 400 Mbps: 1,500 Mbps")
  tab.click("Try the best")
  expect tab.texts(css(".outcome strong")) == ["1,500 Mbps", "402 Mbps"]
}

test "the map keeps its rows and hours, and is blank outside the window" {
  tab = open_plan(with_window(april(), "22:00", "06:00"))
  wait_for_map_and_verdicts(tab)
  expect tab.count(css(".speed")) == 7 and tab.count(css(".hour")) == 6

  // The columns run from noon, so 22:00 is the eleventh.
  rows = [("400", 7), ("267", 6), ("200", 5), ("200", 3), ("200", 1), ("", 0), ("", 0)]
  expect tab.texts(css(".square, .outside")) == rows.flat_map(((figure, count)) => {
    List<Text>.filled_by(24, hour => if 10 <= hour < 10 + count { figure } else { "" })
  })

  tab.click(css(".outside:nth-child(2)"))
  expect sliders(tab) == ["22:00", "400 Mbps"]
  tab.click("04:00 at 400 Mbps: €400.00")
  expect sliders(tab) == ["04:00", "400 Mbps"]
}

test "a square that a larger backup no longer fits goes blank before the map is made again" {
  tab = open_plan(with_window(april(), "22:00", "06:00"))
  wait_for_map_and_verdicts(tab)
  expect tab.is_visible("04:00 at 400 Mbps: €400.00")
  enter(tab, "Size", "361")
  expect tab.count(css("#trial .out-of-date")) == 1 and not tab.is_visible("Show me")

  // Each row but the one for 134 Mbps loses its latest start.
  expect tab.count(css(".square")) == 18 and not tab.is_visible("04:00 at 400 Mbps: €400.00")
}

test "a backup that can't fit its window has a blank map, or none if it needs more than a day" {
  tab = open_plan(with_window(april(), "22:00", "06:00"))
  enter(tab, "Speed", "20")
  for (top_speed, maps, blanks) in [(10, 0, 0), (99, 1, 72)] {
    enter(tab, "Fastest possible", "{top_speed}")
    expect advice(tab)
      == "The backup can't finish inside its window at {top_speed} Mbps. Finishing inside it needs 100 Mbps."
    expect [".map", ".outside", ".square"].map(it => tab.count(css(it))) == [maps, blanks, 0]
  }

  expect tab.texts(css(".speed span")) == ["99 Mbps", "67 Mbps", "34 Mbps"]
}

test "a total of five figures is shortened in its square, and exact in the square's name" {
  set_time_limit(120s)
  tab = open_plan(from_april(36))
  expect advice(tab)
    == "Run the backup at 34 Mbps from 22:00, and the cheapest total falls by €8,352.00."
  rows = ["14k", "9612", "7200", "7200", "7200", "7200", "6048"]
  expect tab.texts(css(".square")) == rows.flat_map(it => List<Text>.filled(24, it))
  expect tab.name_of(css(".square:nth-child(2)")) == "12:00 at 400 Mbps: €14,400.00"
}
