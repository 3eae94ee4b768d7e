import test_tabs { css, open_tab }
import ./helpers { april, open_plan }
import ./rules/plan { Plan }

with test_tabs

test "the first visit shows an example with a bill" {
  tab = open_tab("/")
  expect tab.texts(css(".advice h2")) == ["Commit to 1,250 Mbps with Liffey Transit"]
}

test "the summary has the cheapest offer and the figures behind it" {
  tab = open_plan(april())
  expect tab.texts(css(".advice h2")) == ["Commit to 300 Mbps with Medium"]
  expect tab.texts(css(".total")) == ["€400.00"]

  // The billed reading is the 421st of those at 500 Mbps. Seventeen nights have 402 of them.
  expect tab.texts(css(".figures dd")) == [
    "500 Mbps", "Sun 18 Apr, 23:30", "432 of 8,640", "36 h of readings", "1,100 Mbps",
    "Sat 10 Apr, 22:00",
  ]
}

test "the number of discarded readings follows the month, which is saved" {
  tab = open_plan(april())
  tab.click("Previous month")
  expect tab.is_visible("March 2027") and tab.is_visible("446 of 8,928")
  tab.click("Previous month")
  expect tab.is_visible("403 of 8,064")
  for _ in 0..12 { tab.click("Next month") }
  tab.reload()
  expect tab.is_visible("February 2028") and tab.is_visible("417 of 8,352")
}

test "with no offers there's a billed reading, but no bill" {
  tab = open_plan(Plan { ..april(), offers: [] })
  expect tab.texts(css(".advice h2")) == ["Add a supplier's offer to see the bill"]
  expect tab.texts(css(".figure"))[0] == "500 Mbps"
}
