import test_tabs { BrowserTab, css, wait }
import ./helpers { april, from_april, open_plan, saved_plan, with_window }
import ./rules/plan { Plan }

with test_tabs

// Only Chromium has a layout, and asking for it moves the test there.
fn open_wide(plan: Plan) -> BrowserTab {
  tab = open_plan(plan)
  tab.resize(1400, 1000)
  _ = tab.bounding_box("More")
  wait(1s)
  tab
}

// The page is drawn while the button is down, as it is in a person's click.
fn hold_click(tab: BrowserTab, target: Str) {
  tab.hover(target)
  tab.pointer_down()
  wait(100ms)
  tab.pointer_up()
}

test "one click takes a number that changes a note, and switches the window on" {
  (months, label, typed) = each((1, "Speed", "500"), (12, "Backup growth", "5.0"))
  tab = open_wide(from_april(months))
  tab.type(label, typed)
  hold_click(tab, "Backup window")
  expect tab.is_checked("Backup window")
  tab.reload()
  expect tab.is_checked("Backup window") and tab.value(label) == typed
}

test "one click takes a number that earns a warning, and opens the dialog for a spike" {
  tab = open_wide(april())
  tab.type("Speed", "500")
  hold_click(tab, "Add spike")
  expect tab.is_visible("New spike") and saved_plan(tab).traffic.backup.schedule.speed == 500
}

test "one click at the page's end takes a size, and fits that size to the window" {
  tab = open_wide(with_window(april(), "22:00", "06:00"))
  tab.type("Size", "720")
  tab.scroll_by(css("#trial h2"), 0.0, 10_000.0)
  hold_click(tab, "Fit to window")
  expect tab.texts(css(".sliders strong")) == ["22:00", "200 Mbps"]
}
