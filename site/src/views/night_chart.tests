import test_tabs { BrowserTab, css }
import ../helpers { april, open_plan, sliders, tenths, top_of, with_window }

with test_tabs

test "the night shows the trial, with the present schedule behind it" {
  tab = open_plan(april())
  expect tab.is_visible("Mbps from Tue 6 Apr, 12:00") and tab.count(css("#night .ghost-run")) == 0
  tab.type("Trial start", "780")
  tab.type("Trial speed", "200")

  // The axis runs to 500 Mbps. The trial is from 01:00 to 05:00, in place of 22:00 to midnight.
  expect top_of(tab, "#night .backup") == "M0 1000H0V800H156V400H204V800H288V1000"
  expect top_of(tab, "#night .ghost-run") == "M0 1000H0V800H120V0H144V800H288V1000"
  expect tenths(tab, "#night .billed", "bottom") == 600
  expect tenths(tab, "#night .before", "bottom") == 1000
}

test "dragging moves the backup until the button is let go" {
  tab = open_plan(april())
  reading = tab.bounding_box(css("#night")).width / 288.0
  tab.point_at(css("#night"), 132.5 * reading, 50.0)
  tab.pointer_down()
  tab.point_at(css("#night"), 180.5 * reading, 50.0)
  tab.pointer_up()
  tab.point_at(css("#night"), 20.5 * reading, 50.0)
  expect sliders(tab) == ["02:00", "400 Mbps"]
}

test "a touch that turns into a scroll leaves the backup where it was" {
  tab = open_plan(april())
  tab.finger_down(css("#night"), 20.0, 50.0)
  expect tab.is_enabled("Reset the trial")
  tab.cancel_touch()
  expect sliders(tab) == ["22:00", "400 Mbps"]
}

test "midnight is in the middle of the night" {
  tab = open_plan(april())
  midnight = "#night + .across span:nth-child(4)"
  expect tab.texts(css(midnight)) == ["00:00"] and tenths(tab, midnight, "left") == 500
}

// Where each part of the window begins and how long it is, in hours after noon.
fn window_parts(tab: BrowserTab) -> List<(F64, F64)> {
  night = tab.bounding_box(css("#night"))
  tab.bounding_boxes(css("#night .window")).map(part => {
    (
      ((part.x - night.x) / night.width * 96.0).round() / 4.0,
      (part.width / night.width * 96.0).round() / 4.0,
    )
  })
}

test "the night shows the window, at both ends if it passes noon" {
  cases: List<(Text, Text, List<(F64, F64)>)> = [
    ("22:30", "05:15", [(10.5, 6.75)]),
    ("09:00", "17:00", [(0.0, 5.0), (21.0, 3.0)]),
    ("09:00", "12:00", [(21.0, 3.0)]),
    ("12:00", "17:00", [(0.0, 5.0)]),
  ]
  (opens, closes, parts) = cases[each(0..cases.size)]
  tab = open_plan(with_window(april(), opens, closes))
  expect window_parts(tab) == parts and tab.is_visible("Window, {opens} to {closes}")
  tab.click("Backup window")
  expect tab.count(css(".window")) == 0
}
