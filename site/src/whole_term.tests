import test_tabs { css }
import time { YearMonth }
import ./helpers { april, enter, from_april, open_plan, saved_plan, totals }

with test_tabs

test "a year is totaled, whichever month is open, and the open month is named" {
  tab = open_plan(april())
  expect tab.count(css(".leeway")) == 1
  enter(tab, "Term", "12")
  expect saved_plan(tab) == from_april(12) and tab.count(css(".leeway")) == 0
  expect totals(tab) == ["€4,800.00", "€5,400.00", "€10,800.00"]
  expect tab.texts(css(".advice p, .advice h2")) == [
    "Cheapest for April 2027 to March 2028", "Commit to 300 Mbps with Medium",
    "Total for 12 months", "€4,800.00",
  ]
  expect tab.is_visible("April 2027 in time order") and tab.is_visible("432 of 8,640")

  tab.type("Open month", "February 2028")
  expect tab.texts(css(".figure")) == ["500 Mbps", "417 of 8,352", "1,100 Mbps"]
  expect totals(tab) == ["€4,800.00", "€5,400.00", "€10,800.00"]
  for named in [
    "Billed reading in February 2028", "February 2028 in time order",
    "February 2028, tallest first", "February 2028: €400.00", "A night in February 2028",
  ] {
    expect tab.is_visible(named)
  }

  tab.click("More")
  tab.click("Download the readings as CSV (Feb 2028)")
  [file] = tab.downloads() else panic("there should be one file")
  text = file.text()
  expect file.name == "readings-2028-02.csv" and text.lines().size == 1 + 8352
  expect text.lines().count(line => line.ends_with("thrown_away")) == 417
}

test "the arrows move the whole term, and a month that's no longer in it is closed" {
  tab = open_plan(from_april(3))
  tab.type("Open month", "June 2027")
  tab.click("Next month")
  expect tab.is_visible("May 2027 to July 2027") and tab.is_visible("July 2027 in time order")
  enter(tab, "Term", "2")
  expect tab.is_visible("May 2027 in time order") and tab.texts(css(".total")) == ["€800.00"]
  for _ in 0..2 { tab.click("Undo") }
  expect saved_plan(tab) == from_april(3)
}

test "a term can't be made to pass the calendar's end" {
  var plan = from_april(2)
  plan.traffic.term.first = YearMonth { year: 9999, month: 11 }
  tab = open_plan(plan)
  tab.click("Next month")
  enter(tab, "Term", "3")
  expect tab.has_text(css(".toast"), "Term: It has to end by December 9999.")
  expect saved_plan(tab) == plan and tab.value("Term") == "2"
}
