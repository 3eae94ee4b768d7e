import test_tabs { css, open_tab }
import ../helpers { april, enter, open_plan, pick, saved_plan, wait_for_other_tabs }

with test_tabs

test "changes are undone and redone one at a time" {
  tab = open_plan(april())
  expect tab.is_disabled("Undo") and tab.is_disabled("Redo")
  enter(tab, "Speed", "800")
  enter(tab, "Size", "720")
  tab.click("Undo")
  expect (tab.value("Speed"), tab.value("Size")) == ("800", "360")
  tab.click("Undo")
  expect tab.texts(css(".total")) == ["€400.00"] and tab.is_disabled("Undo")
  tab.click("Redo")
  tab.reload()
  expect (tab.value("Speed"), tab.value("Size")) == ("800", "360")
}

test "starting again can be undone, even if it's done twice" {
  tab = open_plan(april())
  for has_own_numbers in [true, false] {
    pick(tab, "Start again from the example")
    if has_own_numbers { tab.click("Start again") }
  }

  expect tab.value("Size") == "720"
  tab.click("Undo")
  expect tab.value("Size") == "360"
}

test "two tabs keep each other's changes, and neither can undo the other's" {
  first = open_plan(april())
  second = open_tab("/")
  first.type("Speed", "800")
  second.type("Size", "720")
  first.press("enter")
  second.press("enter")
  wait_for_other_tabs()
  for tab in [first, second] {
    expect (tab.value("Speed"), tab.value("Size")) == ("800", "720")
  }

  expect first.is_disabled("Undo")
}

test "a slip onto Start again, and then a reload, loses nothing" {
  tab = open_plan(april())
  pick(tab, "Start again from the example")
  tab.reload()
  expect saved_plan(tab) == april()
}
