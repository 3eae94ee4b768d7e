import test_tabs { BrowserTab, css }
import ../helpers { april, open_plan, tenths, top_of }

with test_tabs

// The axis runs to 1,500 Mbps, so 100, 500, 700 and 1,100 Mbps are at y = 933, 667, 533 and 267.

test "the month is drawn hour by hour, with the sale on top of the tenth backup" {
  tab = open_plan(april())
  expect tab.texts(css(".plot:has(#time-order) .up span")) == ["0", "500", "1,000", "1,500"]
  expect top_of(tab, "#time-order .daily") == "M0 1000H0V933H720V1000"
  expect top_of(tab, "#time-order .backup").starts_with("M0 1000H0V933H22V667H24V933H46V667")
  expect top_of(tab, "#time-order .spikes").contains("H216V933H237V533H238V267H239V667H240V933")
}

test "sorted by height, the month is a staircase" {
  tab = open_plan(april())
  expect top_of(tab, "#height-order .spikes") == "M0 1000H0V267H1V667H61V933H720V1000"
  expect tab.is_visible("The first 432 are thrown away, and number 433 is billed.")
  expect tenths(tab, "#height-order .thrown-away", "width") == 50
}

test "both charts mark the billed reading and the commitment" {
  tab = open_plan(april())
  expect tab.texts(css("#time-order .marker")) == ["Billed: 500 Mbps"]

  // 23:30 on the 18th is 59.9% of the way through April.
  expect tenths(tab, "#time-order .marker", "left") == 599
  expect tenths(tab, "#height-order .marker", "left") == 50
  for chart in ["#time-order", "#height-order"] {
    expect tenths(tab, "{chart} .marker", "bottom") == 333
    expect tenths(tab, "{chart} .billed", "bottom") == 333
    expect tenths(tab, "{chart} .commitment", "bottom") == 200
  }
}

fn point_across(tab: BrowserTab, chart: Str, fraction: F64) {
  tab.point_at(css(chart), tab.bounding_box(css(chart)).width * fraction, 20.0)
}

test "the readout starts on the billed reading, and the arrow keys move it" {
  tab = open_plan(april())
  readout = css(".readout > span")
  expect tab.texts(readout)
    == ["Sun 18 Apr, 23:30", "500 Mbps = 100 daily + 400 backup", "No. 433, the billed reading"]
  tab.click("Top 10%")
  tab.press_in(css("#height-order"), "left")
  expect tab.texts(readout)[2] == "No. 432, thrown away"
  tab.press("right")
  tab.press("right")
  expect tab.texts(readout)[2] == "No. 434, covered by the bill"
  expect tab.count(css(".cursor")) == 2
}

test "the top tenth is drawn reading by reading" {
  tab = open_plan(april())
  tab.click("Top 10%")
  expect top_of(tab, "#height-order .spikes") == "M0 1000H0V267H6V533H12V667H726V933H864V1000"
  expect tenths(tab, "#height-order .thrown-away", "width") == 500
}

test "clicking a day opens it, and pointing at a reading takes it apart" {
  tab = open_plan(april())
  point_across(tab, "#time-order", 9.5 / 30.0)
  tab.pointer_down()
  tab.pointer_up()
  expect tab.value("Days shown") == "10"
  expect top_of(tab, "#time-order .spikes") == "M0 1000H0V933H258V533H264V267H270V667H288V1000"
  expect tab.count(css("#time-order .marker")) == 0

  point_across(tab, "#time-order", 265.5 / 288.0)
  expect tab.texts(css(".readout > span")) == [
    "Sat 10 Apr, 22:05",
    "1,100 Mbps = 100 daily + 400 backup + 600 spike",
    "No. 2, thrown away",
  ]
  tab.click("Back to the month")
  expect tab.count(css("#time-order .marker")) == 1
}

test "an open day that the next month doesn't have is closed" {
  tab = open_plan(april())
  tab.click("Previous month")
  tab.type("Days shown", "Wed 31 Mar")
  tab.press_in(css("#time-order"), "right")
  tab.click("Previous month")
  expect tab.value("Days shown") == ""
  expect top_of(tab, "#time-order .daily") == "M0 1000H0V933H672V1000"
}

test "the labels and the wash line up with the readings" {
  tab = open_plan(april())
  expect tenths(tab, "#time-order .thrown-away", "bottom") == 333
  middle_day = "#time-order + .across span:nth-child(2)"
  expect tab.texts(css(middle_day)) == ["Thu 15 Apr"] and tenths(tab, middle_day, "left") == 483

  tab.type("Days shown", "Sat 10 Apr")
  noon = "#time-order + .across span:nth-child(4)"
  expect tab.texts(css(noon)) == ["12:00"] and tenths(tab, noon, "left") == 500

  five_percent = "#height-order + .across span:first-child"
  expect tab.texts(css(five_percent)) == ["5%"] and tenths(tab, five_percent, "left") == 50
}
