import test_tabs { css }
import ../helpers { april, open_plan, tenths, top_of }

with test_tabs

// The axis runs to 1,500 Mbps, so 100, 500, 700 and 1,100 Mbps are at y = 933, 667, 533 and 267.

test "the month is drawn hour by hour, with the sale on top of the tenth backup" {
  tab = open_plan(april())
  expect tab.texts(css(".up span"))[..4] == ["0", "500", "1,000", "1,500"]
  expect top_of(tab, "#time-order .daily") == "M0 1000H0V933H720V1000"
  expect top_of(tab, "#time-order .backup").starts_with("M0 1000H0V933H22V667H24V933H46V667")
  expect top_of(tab, "#time-order .spikes").contains("H216V933H237V533H238V267H239V667H240V933")
}

test "sorted by height, the month is a staircase" {
  tab = open_plan(april())
  expect top_of(tab, "#height-order .spikes") == "M0 1000H0V267H1V667H61V933H720V1000"
  expect tab.is_visible("The first 432 are thrown away, and number 433 is billed.")
  expect tenths(tab, "#height-order .thrown-away", "width") == 50
}

test "both charts mark the billed reading and the commitment" {
  tab = open_plan(april())
  expect tab.texts(css("#time-order .marker")) == ["Billed: 500 Mbps"]

  // 23:30 on the 18th is 59.9% of the way through April.
  expect tenths(tab, "#time-order .marker", "left") == 599
  expect tenths(tab, "#height-order .marker", "left") == 50
  for chart in ["#time-order", "#height-order"] {
    expect tenths(tab, "{chart} .marker", "bottom") == 333
    expect tenths(tab, "{chart} .billed", "bottom") == 333
    expect tenths(tab, "{chart} .commitment", "bottom") == 200
  }
}
