import test_tabs { css }
import ../helpers { april, enter, open_plan, with_spikes }
import ../rules/plan { Plan }

with test_tabs

test "each burst has its count, its lift and its cost" {
  tab = open_plan(april())
  expect tab.texts(css("#bursts td")) == [
    "Nightly backup",
    "426 of 720 readings",
    "400 Mbps higher",
    "Adds €300.00",
    "Sale",
    "12 of 12 readings",
    "No higher",
    "Free",
  ]
  expect tab.texts(css("#bursts .note"))
    == ["Together, the bursts lift the billed reading by 400 Mbps and the bill by €300.00."]
}

test "a backup of an hour is free, until it and the sale need too many readings" {
  tab = open_plan(april())
  enter(tab, "Size", "180")
  expect tab.texts(css("#bursts .badge")) == ["Free", "Free"]
  expect tab.texts(css("#bursts .note")) == ["Daily traffic alone sets the billed reading."]

  // At seventy minutes the backups take 420 readings, and the sale's 18 make that 438.
  enter(tab, "Size", "210")
  tab.click("Edit Sale")
  tab.type("Begins at", "12:00")
  enter(tab, "Lasts", "90")
  expect tab.texts(css("#bursts td"))[5..]
    == ["18 of 18 readings", "400 Mbps higher", "Adds €300.00"]
  expect tab.texts(css("#bursts .note"))[1].starts_with("A burst that's all thrown away")
}

test "a sale and a backup that each fill the free readings share the cost" {
  tab = open_plan(april())
  tab.click("Edit Sale")
  tab.type("Extra traffic", "400")
  enter(tab, "Lasts", "2400")
  expect tab.texts(css("#bursts .badge")) == ["Shared", "Shared"]
  expect tab.texts(css("#bursts .note"))[1].starts_with("Removing one burst")
}

test "a spike that could change no bill is free beside others that share a cost" {
  tab = open_plan(with_spikes([1200, 1200, 1200, 5]))
  expect tab.texts(css("#bursts .badge")) == ["No traffic", "Shared", "Shared", "Shared", "Free"]
  expect tab.count(css("#bursts .note")) == 2
}

test "a verdict that couldn't be settled says so" {
  tab = open_plan(with_spikes(List.filled(19, 200) + [5]))
  expect tab.texts(css("#bursts .badge"))[19..] == ["Shared", "Free alone"]
  expect tab.texts(css("#bursts .note"))[2].starts_with("Removing a burst that's free alone")
}

test "a burst's cost is between the cheapest offers with it and without it" {
  // At 800 Mbps for 90 minutes, Large costs €450. Without the backup, Small costs €100.
  tab = open_plan(april())
  enter(tab, "Size", "540")
  enter(tab, "Speed", "800")
  expect tab.texts(css("#bursts .badge")) == ["Adds €350.00", "Free"]
}

test "with no offers, a burst that lifts the billed reading is billed, and has no price" {
  tab = open_plan(Plan { ..april(), offers: [] })
  expect tab.texts(css("#bursts .badge")) == ["Billed", "Free"]
  expect tab.texts(css("#bursts .note"))
    == ["Together, the bursts lift the billed reading by 400 Mbps."]
}
