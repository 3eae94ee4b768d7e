import test_tabs { css }
import ../helpers { cells, enter, from_april, open_plan, share, tenths, totals }
import ../rules/plan { Plan }

with test_tabs

fn growing_year() -> Plan {
  var plan = from_april(12)
  plan.traffic.daily_growth = 10.0
  plan
}

const billed = [500, 510, 521, 533, 546, 561, 577, 595, 614, 636, 659, 685]

test "each month has its billed reading, and its bill under the picked offer" {
  tab = open_plan(growing_year())
  expect cells(tab, "#months", 1)[8..] == ["Dec 2027", "Jan 2028", "Feb 2028", "Mar 2028"]
  expect cells(tab, "#months", 2) == billed.map(rate => "{rate} Mbps")
  expect cells(tab, "#months", 3) == List<Text>.filled(12, "€450.00")
  expect tab.count(css("#months .month.above")) == 0
  expect tab.is_visible("With Large, no month is above the commitment. Pick a month to open it.")
}

test "a tie in the totals goes to the larger commitment, and a cent of setup fee breaks it" {
  mine = open_plan(growing_year())
  mine.click("Edit Large, 1000 Mbps")
  enter(mine, "Setup fee", "337.00")
  expect totals(mine) == ["€5,737.00", "€5,737.00", "€12,674.00"]
  expect mine.texts(css(".advice h2, .sum p"))
    == ["Commit to 1,000 Mbps with Large", "Total for 12 months, with €337.00 setup", "€5,737.00"]

  mine.click("Edit Large, 1000 Mbps")
  enter(mine, "Setup fee", "337.01")
  mine.reload()
  for tab in [mine, share(mine)] {
    expect tab.texts(css(".advice h2")) == ["Commit to 300 Mbps with Medium"]
    expect totals(tab) == ["€5,737.00", "€5,737.01", "€12,674.00"]
    expect cells(tab, "#months", 2) == billed.map(rate => "Above {rate} Mbps")
    expect cells(tab, "#months", 3) == billed.map(rate => "€{rate - 100}.00")
    expect tab.count(css("#months .month.above")) == 2 * 12
  }
}

test "the bars stand for the readings and the bills, and one at the commitment isn't above it" {
  var plan = growing_year()
  plan.traffic.term.length = 3
  plan.offers = [plan.offers[1]]
  plan.offers[0].commitment = 510
  tab = open_plan(plan)
  expect cells(tab, "#months", 2) == ["500 Mbps", "510 Mbps", "Above 521 Mbps"]
  expect tab.name_of(css("#month-bills .above"))
    == "June 2027: 521 Mbps, €211.00, above the commitment"

  // The axes run to 600 Mbps and €250.
  for (chart, heights) in [
    ("#month-readings", [833, 850, 868]),
    ("#month-bills", [800, 800, 844]),
  ] {
    for at, height in heights {
      expect tenths(tab, "{chart} .month:nth-child({at + 1}) span", "height") == height
    }
  }

  expect tenths(tab, "#month-readings .commitment", "bottom") == 850
}

test "every month of the longest term has a row, and a row or a bar opens its month" {
  tab = open_plan(Plan { ..from_april(36), offers: [] })
  expect cells(tab, "#months", 2) == List<Text>.filled(36, "500 Mbps")
    and cells(tab, "#months", 3) == []
  tab.click("Open March 2030")
  expect tab.is_visible("March 2030 in time order")
  tab.click("June 2027: 500 Mbps")
  expect tab.is_visible("June 2027 in time order")
  expect tab.texts(css("#months [aria-current=true]")) == ["Jun 2027"]
  enter(tab, "Term", "2")
  expect cells(tab, "#months", 1) == ["Apr 2027", "May 2027"]
}
