import test_tabs { BrowserTab, css, wait }
import ./helpers {
  advice, april, backup_of, from_april, open_plan, saved_plan, sliders, wait_for_map_and_verdicts,
  with_window,
}
import ./rules/backup { Backup }
import ./rules/plan { Plan }

with test_tabs

// Only Chromium has a layout, and asking for it moves the test there.
fn open_wide(plan: Plan) -> BrowserTab {
  tab = open_plan(plan)
  tab.resize(1400, 1000)
  _ = tab.bounding_box("More")
  wait_for_map_and_verdicts(tab)
  tab
}

// The page is drawn while the button is down, as it is in a person's click.
fn hold_click(tab: BrowserTab, target: Str) {
  tab.hover(target)
  tab.pointer_down()
  wait(100ms)
  tab.pointer_up()
}

test "one click takes a number that changes a note, and switches the window on" {
  (months, label, typed) = each((1, "Speed", "500"), (12, "Backup growth", "5.0"))
  tab = open_wide(from_april(months))
  tab.type(label, typed)
  hold_click(tab, "Backup window")
  expect tab.is_checked("Backup window")
  tab.reload()
  expect tab.is_checked("Backup window") and tab.value(label) == typed
}

test "one click takes a number that earns a warning, and opens the dialog for a spike" {
  tab = open_wide(april())
  tab.type("Speed", "500")
  hold_click(tab, "Add spike")
  expect tab.is_visible("New spike") and saved_plan(tab).traffic.backup.schedule.speed == 500
}

test "one click at the page's end takes a size, and fits that size to the window" {
  tab = open_wide(with_window(april(), "22:00", "06:00"))
  tab.type("Size", "720")
  tab.scroll_by(css("#trial h2"), 0.0, 10_000.0)
  hold_click(tab, "Fit to window")
  expect sliders(tab) == ["22:00", "200 Mbps"]
}

// Each kind of control, with an entry that moves it, changes what it does or takes it away.
const presses: List<(Text, Text, Text)> = [
  ("Speed", "500", css("input[role=switch]")),
  ("Speed", "500", "Edit Sale"),
  ("Speed", "500", css("label", text: "Opens at")),
  ("Speed", "300", "Trial start"),
  ("Starts at", "23:00", "Trial speed"),
  ("Speed", "300", css("#night")),
  ("Speed", "500", "Undo"),
  ("Starts at", "21:00", "Add spike"),
  ("Closes at", "23:00", "Backup window"),
  ("Size", "720", "Show me"),
  ("Size", "720", "Try the best"),
  ("Size", "720", "Edit Medium, 300 Mbps"),
  ("Size", "lots", "Add offer"),
  ("Fastest possible", "300", "23:00 at 200 Mbps: €600.00"),
  ("Term", "12", "Top 10%"),
  ("Term", "12", css("#time-order")),
  ("Term", "12", "More"),
]

// All that the page says and saves, once it has caught up and the pointer is out of the way.
fn outcome(tab: BrowserTab) -> (List<Text>, Plan) {
  wait_for_map_and_verdicts(tab)
  said = tab.texts(
    css(
      ".summary, aside, header:has(select), .segmented [aria-pressed=true], #trial, dialog, [role=menu], .toast"
    )
  )
  (said + tab.texts(css("label:has(:focus)")), saved_plan(tab))
}

test "whatever is clicked after typing does what it would have done after Enter" {
  set_time_limit(120s)
  (label, typed, target) = presses[each(0..presses.size)]
  var outcomes = List<(List<Text>, Plan)>()
  for is_entered in [true, false] {
    tab = open_wide(with_window(from_april(3), "22:00", "06:00"))
    tab.click("Next month")
    wait_for_map_and_verdicts(tab)
    tab.type(label, typed)
    if is_entered {
      tab.press("enter")
      wait_for_map_and_verdicts(tab)
    }

    hold_click(tab, target)
    outcomes.push(outcome(tab))
    tab.close()
  }

  expect outcomes[1] == outcomes[0]
}

test "a finger's tap isn't lost either" {
  tab = open_wide(april())
  tab.type("Speed", "500")
  tab.tap("Backup window")
  expect tab.is_checked("Backup window") and saved_plan(tab).traffic.backup.schedule.speed == 500
}

test "a press that slides off its control takes the number, and does nothing else" {
  var plan = april()
  tab = open_wide(plan)
  tab.type("Speed", "500")
  tab.hover("Add spike")
  tab.pointer_down()
  expect tab.value("Speed") == "500"
  tab.hover(each("Redo", css("h1")))
  tab.pointer_up()

  // With no click, the entry is taken at the next frame.
  wait(100ms)
  plan.traffic.backup.schedule.speed = 500
  expect saved_plan(tab) == plan and not tab.is_visible("New spike")
}

test "a suggestion that's still being worked out doesn't replace a later trial" {
  tab = open_wide(from_april(12))
  tab.type("Size", "720")
  tab.click("Show me")
  tab.type("Trial speed", "300")
  expect tab.count(css("#trial .out-of-date")) == 1
  wait_for_map_and_verdicts(tab)
  expect sliders(tab) == ["22:00", "300 Mbps"] and tab.is_visible("Show me")
}

test "Show me tries nothing if the number just typed leaves nothing to suggest" {
  tab = open_wide(april())
  tab.type("Speed", "34")
  hold_click(tab, "Show me")
  expect advice(tab) == "None of the other backup schedules that were tried is cheaper."
  expect saved_plan(tab).traffic.backup.schedule.speed == 34
  expect sliders(tab) == ["22:00", "34 Mbps"] and tab.is_disabled("Reset the trial")
}

test "clicking from one field into the next saves each number" {
  var plan = april()
  tab = open_wide(plan)
  tab.type("Speed", "500")
  for (label, keys) in [("Fastest possible", "ctrl+a 9 0 0"), ("Size", "ctrl+a 9 0 tab")] {
    hold_click(tab, label)
    for key in keys.split(' ') { tab.press(key) }
  }

  plan.traffic.backup = Backup { ..backup_of(90, "22:00", 500), top_speed: 900 }
  expect saved_plan(tab) == plan
}
