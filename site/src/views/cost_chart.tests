import test_tabs { css }
import ../helpers { april, open_plan, tenths }
import ../rules/plan { Plan }

with test_tabs

test "each offer's line bends at its commitment" {
  tab = open_plan(april())

  // The axes run to 1,000 Mbps and €1,000, and Small leaves the chart on its way to €1,900.
  expect tab.attribute(css("#costs .chosen"), "points") == "0,800 300,800 1000,100"
  expect tab.attribute(css("#costs .other:first-child"), "points") == "0,900 100,900 1000,-900"
  expect (tenths(tab, "#costs .marker", "left"), tenths(tab, "#costs .marker", "bottom"))
    == (500, 400)

  // Small is cheaper below 150 Mbps, and Large above 550.
  expect tab.texts(css(".leeway"))
    == ["The cheapest offer holds from 70% below the billed reading to 10% above it."]
}

test "an only offer is always the cheapest" {
  tab = open_plan(Plan { ..april(), offers: [april().offers[0]] })
  expect tab.texts(css(".leeway"))
    == ["The cheapest offer holds from 100% below the billed reading to at least twice it."]
}
