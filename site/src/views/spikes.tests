import test_tabs { css, open_tab, role }
import ../helpers {
  april, enter, from_april, in_bursts, once_on, open_plan, saved_plan, totals, with_spikes,
}
import ../rules/spike { Spike }

with test_tabs

test "a new spike is added to the traffic that it overlaps" {
  tab = open_plan(april())
  tab.click("Add spike")
  tab.type("Name", "Attack")
  tab.type("Day of the month", "10")
  tab.type("Begins at", "22:25")
  tab.type("Extra traffic", "2000")
  tab.click("Save")
  expect tab.is_visible("New spike")
  enter(tab, "Lasts", "90")
  expect tab.texts(css("#spikes small"))[2..] == ["Sat 10 Apr, 22:25", "+2,000 Mbps for 1 h 30 min"]
  expect tab.texts(css(".figures dd"))[4..] == ["3,100 Mbps", "Sat 10 Apr, 22:25"]
}

test "an edit that's abandoned changes nothing, and a removal does" {
  tab = open_plan(april())
  tab.click("Edit Sale")
  tab.type("Extra traffic", "9000")
  tab.press("escape")
  expect tab.texts(css(".figure"))[2] == "1,100 Mbps"
  tab.click("Edit Sale")
  expect tab.value("Extra traffic") == "600"
  tab.click("Remove")
  expect tab.texts(css(".figure"))[2] == "500 Mbps"
  expect tab.is_visible("Add a sale, an attack or a migration, to see if it's free.")
}

test "a spike keeps its day through a month that's too short for it" {
  tab = open_plan(april())
  tab.click("Next month")
  tab.click("Edit Sale")
  tab.type("Day of the month", "31")
  tab.click("Save")
  tab.click("Next month")
  expect tab.is_visible("Day 31, which this month doesn't have")
  expect tab.texts(css(".figure"))[2] == "500 Mbps"
  tab.click("Edit Sale")
  tab.click("Save")
  tab.click("Next month")
  expect tab.texts(css(".figures dd"))[4..] == ["1,100 Mbps", "Sat 31 Jul, 22:00"]
}

test "a spike that's refused says why, beside the field" {
  (label, typed, told) = each(
    ("Name", " ", "Enter a short name."),
    ("Extra traffic", "400001", "Enter a whole number from 0 to 400,000."),
    ("Lasts", "0", "Enter a whole number from 1 to 44,640."),
    ("Lasts", "44641", "Enter a whole number from 1 to 44,640."),
  )
  tab = open_plan(april())
  tab.click("Edit Sale")
  enter(tab, label, typed)
  expect tab.texts(css(".field-error")) == [told] and tab.is_focused(label)
  expect tab.value(label) == typed and saved_plan(tab) == april()
}

test "an edit changes only the field that was typed in" {
  var plan = april()
  tab = open_plan(plan)
  tab.click("Edit Sale")
  enter(tab, "Lasts", "44640")
  plan.traffic.spikes[0].minutes = 44_640
  expect saved_plan(tab) == plan
}

test "a list that another tab has filled takes no more spikes" {
  first = open_plan(with_spikes(List.filled(19, 5)))
  second = open_tab("/")
  for (tab, name) in [(first, "First"), (second, "Second")] {
    tab.click("Add spike")
    tab.type("Name", name)
    tab.type("Extra traffic", "10")
    tab.type("Lasts", "10")
  }

  first.click("Save")
  second.click("Save")
  expect second.texts(role(:alert)) == ["There's no room for another spike. Remove one first."]
  expect saved_plan(first).traffic.spikes[19..].map(it => it.name) == ["First"]
}

test "a spike that another tab has changed isn't doubled without a warning" {
  first = open_plan(april())
  second = open_tab("/")
  for tab in [first, second] { tab.click("Edit Sale") }
  enter(first, "Lasts", "70")
  expect second.texts(role(:alert)) == [
    "This spike has been changed or removed since you opened it. Saving adds yours as another spike.",
  ]
}

test "a spike that happens once runs on into the next month, if it begins in the term" {
  tab = open_plan(from_april(2))
  enter(tab, "Size", "0")
  tab.click("Edit Sale")
  tab.type("Happens", "Once")
  expect tab.value("Date") == "2027-04-10"
  tab.type("Date", "2027-04-30")
  enter(tab, "Lasts", "3000")
  expect tab.texts(css("#spikes small"))
    == ["Once, on Fri 30 Apr 2027, 21:30", "+600 Mbps for 50 h"]
  expect totals(tab) == ["€800.00", "€900.00", "€1,400.00"]
  expect in_bursts(tab, ":is(.badge, .uncounted)") == ["No traffic", "Adds €600.00"]
  expect tab.texts(css(".figure"))[0] == "100 Mbps"
  tab.type("Open month", "May 2027")
  expect tab.texts(css(".figure"))[0] == "700 Mbps"

  enter(tab, "Term", "1")
  expect tab.texts(css(".total")) == ["€100.00"]
  expect in_bursts(tab, ".badge") == ["No traffic", "Free this month"]
  expect tab.texts(css("#spikes .warning"))
    == ["Runs 47 h 30 min past the month's end, and that part isn't counted."]

  enter(tab, "Term", "2")
  tab.click("Next month")
  expect totals(tab) == ["€200.00", "€400.00", "€900.00"]
  expect tab.texts(css("#spikes .warning"))
    == ["It doesn't begin in the term, so it isn't counted."]
  expect in_bursts(tab, ".badge") == ["No traffic", "No traffic"]
}

test "spikes in different months share the cost of the commitment that either one needs" {
  var plan = with_spikes([])
  plan.traffic.term.length = 2
  for date in ["2027-04-10", "2027-05-10"] {
    plan.traffic.spikes.push(Spike {
      name: date,
      when: once_on(date),
      start: 0,
      minutes: 3000,
      rate: 900,
    })
  }

  tab = open_plan(plan)
  expect tab.texts(css(".advice h2, .total")) == ["Commit to 1,000 Mbps with Large", "€900.00"]
  expect in_bursts(tab, ".badge") == ["No traffic", "Shared", "Shared"]
  for (date, total) in [("2027-04-10", "€900.00"), ("2027-05-10", "€200.00")] {
    tab.click("Edit {date}")
    tab.click("Remove")
    expect tab.texts(css(".total")) == [total]
  }
}

test "a monthly spike says which months lack its day" {
  tab = open_plan(from_april(2))
  expect tab.count(css(".skipped")) == 0
  tab.click("Edit Sale")
  tab.type("Day of the month", "31")
  tab.click("Save")
  expect tab.texts(css("#spikes small"))
    == ["Monthly, on day 31, 21:30", "+600 Mbps for 1 h", "Skips April 2027, which has no day 31."]
  enter(tab, "Term", "12")
  expect tab.texts(css(".skipped")) == ["Skips the 5 months that have no day 31."]
}

test "a spike's date is needed, is kept through an edit, and gives its day to a monthly one" {
  var plan = april()
  plan.traffic.spikes[0].when = once_on("2028-01-31")
  tab = open_plan(plan)
  tab.click("Edit Sale")
  tab.click("Save")
  tab.click("Edit Sale")
  tab.type("Date", "")
  tab.click("Save")
  expect tab.count(css(".field-error")) == 1 and saved_plan(tab) == plan
  tab.type("Happens", "Monthly")
  tab.click("Save")
  expect saved_plan(tab).traffic.spikes[0].when == :monthly(31)
}
