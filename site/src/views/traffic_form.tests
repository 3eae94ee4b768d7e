import test_tabs { BrowserTab, css, open_tab }
import ../helpers {
  april, enter, form_warnings, from_april, open_plan, press_keys, saved_plan, share, with_window,
}

with test_tabs

test "each number reaches the bill, and is kept" {
  tab = open_plan(april())
  enter(tab, "Speed", "800")
  expect tab.is_visible("It takes 1 h, and ends at 23:00.")
  expect tab.texts(css(".figure")) == ["100 Mbps", "432 of 8,640", "1,500 Mbps"]
  enter(tab, "Starts at", "03:00")
  expect tab.texts(css(".figure"))[2] == "900 Mbps"
  enter(tab, "Size", "720")
  for label in ["Weekday peak", "Weekend peak", "Quietest"] { enter(tab, label, "150") }
  tab.reload()
  expect tab.texts(css(".figure"))[0] == "950 Mbps"
  expect tab.texts(css(".total")) == ["€450.00"]
}

test "the peaks fall on their own days, at the busiest time" {
  tab = open_plan(april())
  enter(tab, "Busiest at", "09:30")
  enter(tab, "Weekend peak", "300000")
  expect tab.texts(css(".figures dd"))[4..] == ["300,000 Mbps", "Sat 3 Apr, 09:30"]
  enter(tab, "Weekday peak", "400000")
  expect tab.texts(css(".figures dd"))[4..] == ["400,000 Mbps", "Thu 1 Apr, 09:30"]
  enter(tab, "Varies by", "10")
  expect tab.texts(css(".figure"))[2] != "400,000 Mbps"
}

test "a speed that can't be right changes nothing" {
  typed = each("", "0", "-5", "fast", "400001")
  tab = open_plan(april())
  enter(tab, "Speed", typed)
  tab.focus("Size")
  expect tab.value("Speed") == "400"
  expect tab.texts(css(".total")) == ["€400.00"]
}

// Their words, without the button that dismisses each.
fn toasts(tab: BrowserTab) -> List<Text> {
  tab.texts(css(".toast")).map(it => it.replace(" ×", ""))
}

// Each field, with its lowest and its highest number.
const limits: List<(Text, Int, Int)> = [
  ("Weekday peak", 0, 400_000), ("Weekend peak", 0, 400_000), ("Quietest", 0, 400_000),
  ("Varies by", 0, 50), ("Size", 0, 100_000), ("Speed", 1, 400_000),
  ("Fastest possible", 1, 400_000), ("Term", 1, 36),
]

test "a number that's just outside its limits is refused with them, and one at them is taken" {
  (label, lowest, highest) = limits[each(0..limits.size)]
  tab = open_plan(april())
  before = tab.value(label)
  enter(tab, label, "{highest + 1}")
  enter(tab, label, "{lowest - 1}")
  told = "{label}: Enter a whole number from {lowest} to {highest.with_commas()}."
  expect toasts(tab) == [told, told]
  expect tab.value(label) == before and saved_plan(tab) == april()

  for number in [highest, lowest] {
    enter(tab, label, number.with_commas())
    tab.reload()
    expect tab.value(label) == "{number}"
  }
}

test "text that isn't a whole number is refused as the field is left" {
  tab = open_plan(april())
  tab.type("Size", each("", "lots", "1.5", "1,5", "99999999999999999999"))
  tab.focus("Speed")
  expect toasts(tab) == ["Size: Enter a whole number."]
  expect tab.value("Size") == "360" and saved_plan(tab) == april()
}

test "odd traffic is billed, with a warning" {
  tab = open_plan(april())
  expect tab.count(css(".note.warning")) == 0
  enter(tab, "Speed", "20")
  enter(tab, "Quietest", "101")
  expect tab.texts(css(".note.warning")) == [
    "A peak is below the quietest rate, so it's drawn as a dip.",
    "It takes 40 h, so each run overlaps the next, and they add up.",
  ]
}

test "Undo takes back the whole of a time that was typed" {
  tab = open_plan(april())
  press_keys(tab, "Starts at", "0 3 4 5 enter")
  expect tab.value("Starts at") == "15:45"
  tab.click("Undo")
  expect tab.value("Starts at") == "22:00"
}

test "no field is saved while it's being typed in, and each entry is one step to undo" {
  set_time_limit(120s)
  ends_with_enter = each(true, false)
  plan = with_window(april(), "22:00", "06:00")
  tab = open_plan(plan)
  labels = limits.map(it => it.0)
    + ["Traffic growth", "Backup growth", "Busiest at", "Starts at", "Opens at", "Closes at"]
  expect labels.size == tab.count(css("aside input:not([role=switch])"))
  for label in labels {
    press_keys(tab, label, if label.ends_with(" at") { "0 4 4 5" } else { "ctrl+a 1 5" })
    expect saved_plan(tab) == plan
    if ends_with_enter { tab.press("enter") } else { tab.focus("Add spike") }
    expect saved_plan(tab) != plan
    tab.click("Undo")
    expect saved_plan(tab) == plan
  }
}

test "a time that's left unfinished gives way to the one before it" {
  tab = open_plan(april())
  press_keys(tab, "Starts at", "0 3 backspace")
  tab.focus("Size")
  expect toasts(tab) == ["Starts at: Enter a whole time."]
  expect tab.value("Starts at") == "22:00" and saved_plan(tab) == april()
}

test "growth is refused outside its limits or with a second decimal, and is taken at them" {
  label = each("Traffic growth", "Backup growth")
  tab = open_plan(april())
  for typed in ["20.1", "-20.1", "0.55"] { enter(tab, label, typed) }
  told = "{label}: Enter a percentage from -20 to 20, with at most one decimal."
  expect toasts(tab) == [told, told, told] and saved_plan(tab) == april()

  for (typed, shown) in [("20", "20.0"), ("-20", "-20.0"), ("0.5", "0.5")] {
    enter(tab, label, typed)
    tab.reload()
    expect tab.value(label) == shown
  }
}

test "a number that would grow past its limit says when it stops" {
  tab = open_plan(from_april(4))
  enter(tab, "Weekend peak", "300000")
  enter(tab, "Traffic growth", "20")
  enter(tab, "Size", "100000")
  enter(tab, "Fastest possible", "10000")
  enter(tab, "Speed", "10000")
  told = "The weekend peak would pass the limit of 400,000 Mbps in June 2027, so it stays there."
  expect form_warnings(tab) == [told]
  enter(tab, "Backup growth", "0.1")
  expect form_warnings(tab)
    == [told, "The size would pass the limit of 100,000 GB in May 2027, so it stays there."]
  enter(tab, "Term", "1")
  expect tab.count(css("aside .warning")) == 0
}

test "the example has no window" { expect not open_tab("/").is_checked("Backup window") }

test "a reload and a copied link keep the window, and so does undoing its removal" {
  tab = open_plan(april())
  tab.click("Backup window")
  enter(tab, "Opens at", "22:30")
  enter(tab, "Closes at", "05:30")
  tab.reload()
  theirs = share(tab)
  expect ["Opens at", "Closes at"].map(it => theirs.value(it)) == ["22:30", "05:30"]

  tab.click("Backup window")
  expect saved_plan(tab) == april()
  tab.click("Undo")
  expect ["Opens at", "Closes at"].map(it => tab.value(it)) == ["22:30", "05:30"]
}

test "equal times are refused with a notice, and the window stays as it was" {
  (label, other_time) = each(("Closes at", "09:00"), ("Opens at", "17:00"))
  plan = with_window(april(), "09:00", "17:00")
  tab = open_plan(plan)
  enter(tab, label, other_time)
  expect tab.has_text(css(".toast"), "{label}: The window can't open and close at the same time.")
  expect ["Opens at", "Closes at"].map(it => tab.value(it)) == ["09:00", "17:00"]
  expect saved_plan(tab) == plan and tab.is_disabled("Undo")
}

test "a time may equal the other one until it's entered" {
  tab = open_plan(with_window(april(), "09:00", "11:00"))
  press_keys(tab, "Closes at", "0 9 3 0 enter")
  expect tab.count(css(".toast")) == 0 and tab.value("Closes at") == "09:30"
}

test "two tabs that each change one time keep both, unless they'd be equal" {
  (typed, closes) = each(("05:00", "05:00"), ("23:00", "06:00"))
  tab = open_plan(with_window(april(), "22:00", "06:00"))
  other = open_tab("/")
  tab.type("Closes at", typed)
  enter(other, "Opens at", "23:00")
  tab.press("enter")
  expect saved_plan(tab) == with_window(april(), "23:00", closes)
}
