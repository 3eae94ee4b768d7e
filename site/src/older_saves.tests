// Numbers that older releases wrote still open, from a save or from a link.
import test_tabs { css }
import ./helpers {
  advice, all_warnings, april, enter, from_april, open_older, saved_plan, totals, with_window,
}

with test_tabs

// April, as it was saved and shared while excess prices were in whole cents.
const old_april = `{"traffic":{"month":"2027-04","daily":{"quiet":100,"weekday_peak":100,"weekend_peak":100,"busiest_at":900,"variation":0},"backup":{"gigabytes":360,"schedule":{"start":1320,"speed":400},"top_speed":400},"spikes":[{"name":"Sale","day":10,"start":1290,"minutes":60,"rate":600}]},"offers":[{"supplier":"Small","commitment":100,"fee":100.00,"excess_price":2.00},{"supplier":"Medium","commitment":300,"fee":200.00,"excess_price":1.00},{"supplier":"Large","commitment":1000,"fee":450.00,"excess_price":0.50}]}`

test "numbers that were saved or shared in whole cents open with the same bills" {
  tab = open_older(old_april)
  expect totals(tab) == ["€400.00", "€450.00", "€900.00"]
  expect saved_plan(tab) == april()

  // Saving them again doesn't convert them twice.
  enter(tab, "Fastest possible", "500")
  tab.reload()
  expect totals(tab) == ["€400.00", "€450.00", "€900.00"]
}

// April, as it was saved and shared before there were terms.
const one_month_april = `{"traffic":{"month":"2027-04","daily":{"quiet":100,"weekday_peak":100,"weekend_peak":100,"busiest_at":900,"variation":0},"backup":{"gigabytes":360,"schedule":{"start":1320,"speed":400},"top_speed":400},"spikes":[{"name":"Sale","day":10,"start":1290,"minutes":60,"rate":600}]},"offers":[{"stet_version":2,"supplier":"Small","commitment":100,"fee":100.00,"excess_price":2.0000},{"stet_version":2,"supplier":"Medium","commitment":300,"fee":200.00,"excess_price":1.0000},{"stet_version":2,"supplier":"Large","commitment":1000,"fee":450.00,"excess_price":0.5000}]}`

test "numbers from before there were terms open as one month, and can be made a year" {
  tab = open_older(one_month_april)
  expect tab.texts(css(".advice h2, .total")) == ["Commit to 300 Mbps with Medium", "€400.00"]
  expect saved_plan(tab) == april()
  enter(tab, "Term", "12")
  tab.reload()
  expect saved_plan(tab) == from_april(12) and tab.texts(css(".total")) == ["€4,800.00"]
}

// April, as it was saved and shared before there were windows.
const windowless_april = `{"traffic":{"stet_version":2,"term":{"first":"2027-04","length":1},"daily":{"quiet":100,"weekday_peak":100,"weekend_peak":100,"busiest_at":900,"variation":0},"daily_growth":0.0,"backup":{"gigabytes":360,"schedule":{"start":1320,"speed":400},"top_speed":400},"backup_growth":0.0,"spikes":[{"stet_version":2,"name":"Sale","when":{"monthly":10},"start":1290,"minutes":60,"rate":600}]},"offers":[{"stet_version":2,"supplier":"Small","commitment":100,"fee":100.00,"excess_price":2.0000,"setup_fee":0.00},{"stet_version":2,"supplier":"Medium","commitment":300,"fee":200.00,"excess_price":1.0000,"setup_fee":0.00},{"stet_version":2,"supplier":"Large","commitment":1000,"fee":450.00,"excess_price":0.5000,"setup_fee":0.00}]}`

test "older numbers have no window, and switching one on changes no bill and can be undone" {
  tab = open_older(windowless_april)
  all_day = "Run the backup at 34 Mbps from 22:00, and the cheapest bill falls by €232.00."
  expect saved_plan(tab) == april() and advice(tab) == all_day and tab.count(css(".square")) == 168
  expect not tab.is_checked("Backup window") and not tab.is_visible("Opens at")

  tab.click("Backup window")
  expect ["Opens at", "Closes at"].map(it => tab.value(it)) == ["22:00", "06:00"]
  expect saved_plan(tab) == with_window(april(), "22:00", "06:00")
  expect tab.texts(css(".total")) == ["€400.00"] and all_warnings(tab) == []
  expect tab.count(css(".square")) == 22 and tab.count(css(".out-of-date")) == 0
  expect advice(tab)
    == "Run the backup at 100 Mbps from 22:00, and the cheapest bill falls by €200.00."

  tab.click("Undo")
  expect saved_plan(tab) == april() and not tab.is_checked("Backup window")
  expect advice(tab) == all_day
}
