import test_tabs { css, open_tab }
import ../helpers { april, enter, open_plan, wait_for_other_tabs }

with test_tabs

test "changes are undone and redone one at a time" {
  tab = open_plan(april())
  expect tab.is_disabled("Undo") and tab.is_disabled("Redo")
  enter(tab, "Speed", "800")
  enter(tab, "Size", "720")
  tab.click("Undo")
  expect (tab.value("Speed"), tab.value("Size")) == ("800", "360")
  tab.click("Undo")
  expect tab.texts(css(".total")) == ["€400.00"] and tab.is_disabled("Undo")
  tab.click("Redo")
  tab.reload()
  expect (tab.value("Speed"), tab.value("Size")) == ("800", "360")
}

test "two tabs keep each other's changes, and neither can undo the other's" {
  first = open_plan(april())
  second = open_tab("/")
  first.type("Speed", "800")
  second.type("Size", "720")
  first.press("enter")
  second.press("enter")
  wait_for_other_tabs()
  for tab in [first, second] {
    expect (tab.value("Speed"), tab.value("Size")) == ("800", "720")
  }

  expect first.is_disabled("Undo")
}

test "Undo takes back the last 200 changes, and a new change ends Redo" {
  set_time_limit(5m)
  tab = open_plan(april())
  for _ in 0..201 { tab.click("Next month") }
  for _ in 0..200 { tab.click("Undo") }
  expect tab.is_disabled("Undo") and tab.texts(css(".month strong")) == ["May 2027"]
  tab.click("Redo")
  expect tab.is_enabled("Redo") and tab.texts(css(".month strong")) == ["June 2027"]
  enter(tab, "Size", "90")
  expect tab.is_disabled("Redo")
}
