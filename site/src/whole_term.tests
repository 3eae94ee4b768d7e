import test_tabs { css }
import time { YearMonth }
import ./helpers {
  advice, april, cells, decision, enter, from_april, in_bursts, open_plan, pick, saved_plan, totals,
  trial_figures,
}
import ./rules/plan { Plan }

with test_tabs

test "a year is totaled, whichever month is open, and the open month is named" {
  tab = open_plan(april())
  expect tab.count(css(".leeway")) == 1
  enter(tab, "Term", "12")
  expect saved_plan(tab) == from_april(12) and tab.count(css(".leeway")) == 0
  expect totals(tab) == ["€4,800.00", "€5,400.00", "€10,800.00"]
  expect tab.texts(css(".advice p, .advice h2")) == [
    "Cheapest for April 2027 to March 2028", "Commit to 300 Mbps with Medium",
    "Total for 12 months", "€4,800.00",
  ]
  expect tab.is_visible("April 2027 in time order") and tab.is_visible("432 of 8,640")

  tab.type("Open month", "February 2028")
  expect tab.texts(css(".figure")) == ["500 Mbps", "417 of 8,352", "1,100 Mbps"]
  expect totals(tab) == ["€4,800.00", "€5,400.00", "€10,800.00"]
  for named in [
    "Billed reading in February 2028", "February 2028 in time order",
    "February 2028, tallest first", "February 2028: €400.00", "A night in February 2028",
  ] {
    expect tab.is_visible(named)
  }

  expect tab.has_text(css("#offers"), "The excess and the bill are for February 2028.")
  pick(tab, "Download the readings as CSV (Feb 2028)")
  [file] = tab.downloads() else panic("there should be one file")
  text = file.text()
  expect file.name == "readings-2028-02.csv" and text.lines().size == 1 + 8352
  expect text.lines().count(line => line.ends_with("thrown_away")) == 417
}

test "the arrows move the whole term, and a month that's no longer in it is closed" {
  tab = open_plan(from_april(3))
  tab.type("Open month", "June 2027")
  tab.click("Next month")
  expect tab.is_visible("May 2027 to Jul 2027") and tab.is_visible("July 2027 in time order")
  enter(tab, "Term", "2")
  expect tab.is_visible("May 2027 in time order") and tab.texts(css(".total")) == ["€800.00"]
  for _ in 0..2 { tab.click("Undo") }
  expect saved_plan(tab) == from_april(3)
}

test "a term can't be made to pass the calendar's end" {
  var plan = from_april(2)
  plan.traffic.term.first = YearMonth { year: 9999, month: 11 }
  tab = open_plan(plan)
  tab.click("Next month")
  enter(tab, "Term", "3")
  expect tab.has_text(css(".toast"), "Term: It has to end by December 9999.")
  expect saved_plan(tab) == plan and tab.value("Term") == "2"
}

test "a growing year picks an offer that isn't the first month's, and a trial is for the year" {
  tab = open_plan(from_april(12))
  enter(tab, "Traffic growth", "10")
  expect totals(tab) == ["€5,400.00", "€5,737.00", "€12,674.00"]
  expect cells(tab, "#offers", 5) == ["€450.00", "€400.00", "€900.00"]
  expect tab.texts(css(".advice h2")) == ["Commit to 1,000 Mbps with Large"]
  expect in_bursts(tab, ".badge")[0] == "Adds €3,000.00"

  tab.type("Trial speed", "200")
  expect trial_figures(tab)[2..] == ["300 Mbps", "300 Mbps, Medium", "€3,337.00"]
  tab.click("Adopt this schedule")
  expect tab.texts(css(".advice h2, .total")) == ["Commit to 300 Mbps with Medium", "€3,337.00"]
  for _ in 0..2 { tab.click("Undo") }
  expect saved_plan(tab) == from_april(12)
}

test "one month with a setup fee has a total, and not a bill" {
  var plan = april()
  plan.offers[1].setup_fee = 10.00
  tab = open_plan(plan)
  expect tab.texts(css(".sum p")) == ["Total for 1 month, with €10.00 setup", "€410.00"]
  expect advice(tab)
    == "Run the backup at 34 Mbps from 22:00, and the cheapest total falls by €242.00."
  expect in_bursts(tab, ".badge")[0] == "Adds €310.00"
  expect in_bursts(tab, ".note")
    == ["Together, the bursts lift the billed reading by 400 Mbps and the total by €310.00."]
  expect tab.texts(css("#costs .marker, #offers .caption"))
    == ["April 2027: €410.00", "One month's bill for each billed reading, in Mbps, with setup fees"]
  tab.type("Trial speed", "100")
  expect decision(tab) == "This saves €200.00 over the term."
}

test "the headings speak of one month's bill, or of the term's total" {
  cases: List<(Int, List<Text>, Text)> = [
    (1, ["Cost", "Bill"], "The billed Mbps on each schedule"),
    (
      2,
      ["Term's cost", "Total for the term"],
      "The sum of the months' billed Mbps on each schedule",
    ),
  ]
  (months, headings, without_prices) = cases[each(0..cases.size)]
  tab = open_plan(from_april(months))
  expect in_bursts(tab, "th")[3..] + tab.texts(css(".outcome:first-child dt"))[4..] == headings
  expect open_plan(Plan { ..from_april(months), offers: [] }).is_visible(without_prices)
}
