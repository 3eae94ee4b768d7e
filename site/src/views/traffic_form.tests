import test_tabs { css }
import ../helpers { april, enter, open_plan }

with test_tabs

test "each number reaches the bill, and is kept" {
  tab = open_plan(april())
  enter(tab, "Speed", "800")
  expect tab.is_visible("It takes 1 h, and ends at 23:00.")
  expect tab.texts(css(".figure")) == ["100 Mbps", "432 of 8,640", "1,500 Mbps"]
  enter(tab, "Starts at", "03:00")
  expect tab.texts(css(".figure"))[2] == "900 Mbps"
  enter(tab, "Size", "720")
  for label in ["Weekday peak", "Weekend peak", "Quietest"] { enter(tab, label, "150") }
  tab.reload()
  expect tab.texts(css(".figure"))[0] == "950 Mbps"
  expect tab.texts(css(".total")) == ["€450.00"]
}

test "the peaks fall on their own days, at the busiest time" {
  tab = open_plan(april())
  enter(tab, "Busiest at", "09:30")
  enter(tab, "Weekend peak", "300000")
  expect tab.texts(css(".figures dd"))[4..] == ["300,000 Mbps", "Sat 3 Apr, 09:30"]
  enter(tab, "Weekday peak", "400000")
  expect tab.texts(css(".figures dd"))[4..] == ["400,000 Mbps", "Thu 1 Apr, 09:30"]
  enter(tab, "Varies by", "10")
  expect tab.texts(css(".figure"))[2] != "400,000 Mbps"
}

test "a speed that can't be right changes nothing" {
  typed = each("", "0", "-5", "fast", "400001")
  tab = open_plan(april())
  enter(tab, "Speed", typed)
  tab.focus("Size")
  expect tab.value("Speed") == "400"
  expect tab.texts(css(".total")) == ["€400.00"]
}

test "odd traffic is billed, with a warning" {
  tab = open_plan(april())
  expect tab.count(css(".note.warning")) == 0
  enter(tab, "Speed", "20")
  enter(tab, "Quietest", "101")
  expect tab.texts(css(".note.warning")) == [
    "A peak is below the quietest rate, so it's drawn as a dip.",
    "It takes 40 h, so each run overlaps the next, and they add up.",
  ]
}
