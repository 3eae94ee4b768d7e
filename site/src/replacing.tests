import test_tabs { BrowserTab, css, open_tab }
import ./helpers { april, open_plan, saved_plan, with_window }
import ./rules/backup { Gigabytes }
import ./rules/export { fragment_for }

with test_tabs

const bring_back = "Bring back my earlier numbers"

fn april_of(gigabytes: Gigabytes) -> Plan {
  var plan = april()
  plan.traffic.backup.gigabytes = gigabytes
  plan
}

fn link_to(plan: Plan) -> Text { "/#{fragment_for(plan)}" }

fn pick(tab: BrowserTab, item: Str) {
  tab.click("More")
  tab.click(item)
}

fn offers_earlier(tab: BrowserTab) -> Bool {
  tab.click("More")
  is_offered = tab.is_visible(bring_back)
  tab.press("escape")
  is_offered
}

test "numbers that a link replaced come back after another tab's change and a reload" {
  first = open_plan(april())
  expect not offers_earlier(first)
  second = open_tab(link_to(april_of(111)))
  expect second.has_text(css("dialog"), "brings yours back until you agree to replace others.")
  second.click("Open them")
  expect offers_earlier(first) and offers_earlier(second)
  first.click("Next month")
  first.reload()
  in_may = saved_plan(first)

  pick(first, bring_back)
  first.click("Keep mine")
  expect saved_plan(first) == in_may
  pick(first, bring_back)
  first.click("Bring them back")
  expect saved_plan(first) == april() and [first, second].all(it => it.value("Size") == "360")

  pick(second, bring_back)
  second.click("Bring them back")
  expect saved_plan(first) == in_may and first.value("Size") == "111"
  expect first.is_visible("May 2027")
}

test "replaced numbers outlast Undo's 200 steps" {
  set_time_limit(120s)
  tab = open_plan(april())
  tab.visit(link_to(april_of(111)))
  tab.click("Open them")
  for _ in 0..200 { tab.click("Next month") }
  pick(tab, bring_back)
  tab.click("Bring them back")
  expect saved_plan(tab) == april()
}

test "a replacement that needs no question leaves the earlier numbers alone" {
  tab = open_plan(april())
  tab.click("Backup window")
  pick(tab, "Start again from the example")
  tab.click("Start again")
  tab.visit(link_to(april_of(111)))
  expect tab.value("Size") == "111"
  pick(tab, bring_back)
  tab.click("Bring them back")
  expect saved_plan(tab) == with_window(april(), "22:00", "06:00")
  tab.click("Undo")
  expect saved_plan(tab) == april_of(111)
}

test "a save that can't be read is promised nothing, and leaves the earlier numbers alone" {
  tab = open_plan(april())
  tab.visit(link_to(april_of(111)))
  tab.click("Open them")
  tab.store(:local, "plan", `{"traffic": 7}`)
  is_link = each(true, false)
  if is_link {
    tab.visit(link_to(april_of(222)))
  } else {
    pick(tab, "Start again from the example")
  }

  expect tab.texts(css("dialog p"))
    == ["This replaces the numbers that are saved here for good, since they can't be read."]
  tab.click(if is_link { "Open them" } else { "Start again" })
  expect saved_plan(tab).traffic.backup.gigabytes == if is_link { 222 } else { 720 }

  pick(tab, bring_back)
  if is_link { tab.click("Bring them back") }
  expect saved_plan(tab) == april()
}

test "numbers that the browser won't keep aren't replaced, and the page says so" {
  tab = open_plan(april())
  tab.visit(link_to(april_of(111)))
  tab.click("Open them")
  tab.set_storage_full(true)
  pick(tab, "Start again from the example")
  tab.click("Start again")
  expect tab.is_visible(
    "This browser wouldn't keep a copy of your numbers, so they weren't replaced."
  )
  expect tab.value("Size") == "111" and saved_plan(tab) == april_of(111)

  tab.set_storage_full(false)
  pick(tab, bring_back)
  tab.click("Bring them back")
  expect saved_plan(tab) == april()
}
