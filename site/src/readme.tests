// The worked example in README.md.
import test_tabs { css }
import time { YearMonth }
import ./helpers { advice, enter, in_bursts, open_plan }
import ./rules/plan { example }

with test_tabs

test "the example in README gives its figures, however long the month is" {
  set_time_limit(120s)
  (year, month) = each((2027, 2), (2028, 2), (2027, 4), (2027, 12))
  tab = open_plan(example(YearMonth { year, month }))
  for (label, typed) in [
    ("Term", "1"), ("Weekday peak", "100"), ("Weekend peak", "100"), ("Quietest", "100"),
    ("Varies by", "0"), ("Size", "360"), ("Speed", "400"), ("Fastest possible", "400"),
  ] {
    enter(tab, label, typed)
  }

  expect tab.texts(css(".figure"))[0] == "500 Mbps"

  tab.click("Add offer")
  tab.type("Supplier", "My quote")
  tab.type("Commitment", "300")
  tab.type("Price of the commitment", "150")
  tab.type("Excess price", "0.50")
  tab.click("Save")
  expect tab.texts(css(".advice h2, .total")) == ["Commit to 300 Mbps with My quote", "€250.00"]
  expect in_bursts(tab, ".badge")[..2] == ["Adds €155.00", "Free"]
  expect advice(tab)
    == "Run the backup at 34 Mbps from 21:00, and the cheapest total falls by €129.50."

  tab.click("Show me")
  tab.click("Adopt this schedule")
  expect tab.texts(css(".figure"))[0] == "134 Mbps"
  expect tab.texts(css(".advice h2, .total"))
    == ["Commit to 100 Mbps with Atlantic Peering", "€120.50"]
}
