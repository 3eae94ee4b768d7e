import test_tabs { css, open_tab, role }
import ../helpers { april, enter, open_plan, saved_plan, with_spikes }

with test_tabs

test "a new spike is added to the traffic that it overlaps" {
  tab = open_plan(april())
  tab.click("Add spike")
  tab.type("Name", "Attack")
  tab.type("Day of the month", "10")
  tab.type("Begins at", "22:25")
  tab.type("Extra traffic", "2000")
  tab.click("Save")
  expect tab.is_visible("New spike")
  enter(tab, "Lasts", "90")
  expect tab.texts(css("#spikes small"))[2..] == ["Sat 10 Apr, 22:25", "+2,000 Mbps for 1 h 30 min"]
  expect tab.texts(css(".figures dd"))[4..] == ["3,100 Mbps", "Sat 10 Apr, 22:25"]
}

test "an edit that's abandoned changes nothing, and a removal does" {
  tab = open_plan(april())
  tab.click("Edit Sale")
  tab.type("Extra traffic", "9000")
  tab.press("escape")
  expect tab.texts(css(".figure"))[2] == "1,100 Mbps"
  tab.click("Edit Sale")
  expect tab.value("Extra traffic") == "600"
  tab.click("Remove")
  expect tab.texts(css(".figure"))[2] == "500 Mbps"
  expect tab.is_visible("Add a sale, an attack or a migration, to see if it's free.")
}

test "a spike keeps its day through a month that's too short for it" {
  tab = open_plan(april())
  tab.click("Next month")
  tab.click("Edit Sale")
  tab.type("Day of the month", "31")
  tab.click("Save")
  tab.click("Next month")
  expect tab.is_visible("Day 31, which this month doesn't have")
  expect tab.texts(css(".figure"))[2] == "500 Mbps"
  tab.click("Edit Sale")
  tab.click("Save")
  tab.click("Next month")
  expect tab.texts(css(".figures dd"))[4..] == ["1,100 Mbps", "Sat 31 Jul, 22:00"]
}

test "a spike that's refused says why, beside the field" {
  (label, typed, told) = each(
    ("Name", " ", "Enter a short name."),
    ("Extra traffic", "400001", "Enter a whole number from 0 to 400,000."),
    ("Lasts", "0", "Enter a whole number from 1 to 44,640."),
    ("Lasts", "44641", "Enter a whole number from 1 to 44,640."),
  )
  tab = open_plan(april())
  tab.click("Edit Sale")
  enter(tab, label, typed)
  expect tab.texts(css(".field-error")) == [told] and tab.is_focused(label)
  expect tab.value(label) == typed and saved_plan(tab) == april()
}

test "an edit changes only the field that was typed in" {
  var plan = april()
  tab = open_plan(plan)
  tab.click("Edit Sale")
  enter(tab, "Lasts", "44640")
  plan.traffic.spikes[0].minutes = 44_640
  expect saved_plan(tab) == plan
}

test "a list that another tab has filled takes no more spikes" {
  first = open_plan(with_spikes(List.filled(19, 5)))
  second = open_tab("/")
  for (tab, name) in [(first, "First"), (second, "Second")] {
    tab.click("Add spike")
    tab.type("Name", name)
    tab.type("Extra traffic", "10")
    tab.type("Lasts", "10")
  }

  first.click("Save")
  second.click("Save")
  expect second.texts(role(:alert)) == ["There's no room for another spike. Remove one first."]
  expect saved_plan(first).traffic.spikes[19..].map(it => it.name) == ["First"]
}

test "a spike that another tab has changed isn't doubled without a warning" {
  first = open_plan(april())
  second = open_tab("/")
  for tab in [first, second] { tab.click("Edit Sale") }
  enter(first, "Lasts", "70")
  expect second.texts(role(:alert)) == [
    "This spike has been changed or removed since you opened it. Saving adds yours as another spike.",
  ]
}
