import json
import random
import test_tabs { BrowserTab, css, open_blank_tab, open_tab }
import time { YearMonth }
import ./helpers { april, enter, from_april, link_to, open_plan, pick, saved_plan, with_window }
import ./rules/backup { Gigabytes }
import ./rules/plan { example }

with test_tabs

const bring_back_item = "Bring back my earlier numbers"

fn april_of(gigabytes: Gigabytes) -> Plan {
  var plan = april()
  plan.traffic.backup.gigabytes = gigabytes
  plan
}

fn offers_earlier(tab: BrowserTab) -> Bool {
  tab.click("More")
  is_offered = tab.is_visible(bring_back_item)
  tab.press("escape")
  is_offered
}

test "a link asks before it replaces saved numbers" {
  tab = open_plan(april())
  enter(tab, "Speed", "100")
  tab.visit(link_to(april()))
  tab.click("Keep mine")
  expect tab.value("Speed") == "100"
  tab.visit(link_to(april()))
  tab.click("Open them")
  expect tab.value("Speed") == "400"
  tab.click("Undo")
  expect tab.value("Speed") == "100"
}

test "a link asks before it replaces saved numbers that can't be read" {
  tab = open_blank_tab()
  tab.store(:local, "plan", `{"traffic": 7}`)
  tab.visit(link_to(april()))
  tab.click("Keep mine")
  expect tab.stored(:local, "plan") == `{"traffic": 7}`
}

test "a link opens on its first month" {
  tab = open_plan(from_april(3))
  tab.type("Open month", "June 2027")
  tab.visit(link_to(from_april(12)))
  tab.click("Open them")
  expect tab.is_visible("April 2027 in time order")
}

test "starting again can be undone, even if it's done twice" {
  tab = open_plan(april())
  for has_own_numbers in [true, false] {
    pick(tab, "Start again from the example")
    if has_own_numbers { tab.click("Start again") }
  }

  expect tab.value("Size") == "720"
  tab.click("Undo")
  expect tab.value("Size") == "360"
}

test "a slip onto Start again, and then a reload, loses nothing" {
  tab = open_plan(april())
  pick(tab, "Start again from the example")
  tab.reload()
  expect saved_plan(tab) == april()
}

test "numbers that a link replaced come back after another tab's change and a reload" {
  first = open_plan(april())
  expect not offers_earlier(first)
  second = open_tab(link_to(april_of(111)))
  expect second.has_text(css("dialog"), "brings yours back until you agree to replace others.")
  second.click("Open them")
  expect offers_earlier(first) and offers_earlier(second)
  first.click("Next month")
  first.reload()
  in_may = saved_plan(first)

  pick(first, bring_back_item)
  first.click("Keep mine")
  expect saved_plan(first) == in_may
  pick(first, bring_back_item)
  first.click("Bring them back")
  expect saved_plan(first) == april() and [first, second].all(it => it.value("Size") == "360")

  pick(second, bring_back_item)
  second.click("Bring them back")
  expect saved_plan(first) == in_may and first.value("Size") == "111"
  expect first.is_visible("May 2027")
}

test "replaced numbers outlast Undo's 200 steps" {
  set_time_limit(120s)
  tab = open_plan(april())
  tab.visit(link_to(april_of(111)))
  tab.click("Open them")
  for _ in 0..200 { tab.click("Next month") }
  pick(tab, bring_back_item)
  tab.click("Bring them back")
  expect saved_plan(tab) == april()
}

test "a replacement that needs no question leaves the earlier numbers alone" {
  tab = open_plan(april())
  tab.click("Backup window")
  pick(tab, "Start again from the example")
  tab.click("Start again")
  tab.visit(link_to(april_of(111)))
  expect tab.value("Size") == "111"
  pick(tab, bring_back_item)
  tab.click("Bring them back")
  expect saved_plan(tab) == with_window(april(), "22:00", "06:00")
  tab.click("Undo")
  expect saved_plan(tab) == april_of(111)
}

test "a save that can't be read is promised nothing, and leaves the earlier numbers alone" {
  tab = open_plan(april())
  tab.visit(link_to(april_of(111)))
  tab.click("Open them")
  tab.store(:local, "plan", `{"traffic": 7}`)
  is_link = each(true, false)
  if is_link {
    tab.visit(link_to(april_of(222)))
  } else {
    pick(tab, "Start again from the example")
  }

  expect tab.texts(css("dialog p"))
    == ["This replaces the numbers that are saved here for good, since they can't be read."]
  tab.click(if is_link { "Open them" } else { "Start again" })
  expect saved_plan(tab).traffic.backup.gigabytes == if is_link { 222 } else { 720 }

  pick(tab, bring_back_item)
  if is_link { tab.click("Bring them back") }
  expect saved_plan(tab) == april()
}

test "earlier numbers that can't be read aren't offered, until others take their place" {
  tab = open_plan(april())
  tab.store(:local, "earlier", `{"traffic": 7}`)
  tab.reload()
  expect not offers_earlier(tab)
  pick(tab, "Start again from the example")
  tab.click("Start again")
  expect offers_earlier(tab) and tab.value("Size") == "720"
  pick(tab, bring_back_item)
  expect saved_plan(tab) == april()
}

test "numbers that the browser won't keep aren't replaced, and the page says so" {
  tab = open_plan(april())
  tab.visit(link_to(april_of(111)))
  tab.click("Open them")
  tab.set_storage_full(true)
  pick(tab, "Start again from the example")
  tab.click("Start again")
  expect tab.is_visible(
    "This browser wouldn't keep a copy of your numbers, so they weren't replaced."
  )
  expect tab.value("Size") == "111" and saved_plan(tab) == april_of(111)

  tab.set_storage_full(false)
  pick(tab, bring_back_item)
  tab.click("Bring them back")
  expect saved_plan(tab) == april()
}

test "a tab that has missed another's saves keeps and brings back the newest numbers" {
  tab = open_tab("/")
  tab.store(:local, "plan", json.encode(april()), is_heard: false)
  pick(tab, "Start again from the example")
  tab.store(:local, "plan", json.encode(april_of(111)), is_heard: false)
  tab.click("Start again")
  pick(tab, bring_back_item)
  expect saved_plan(tab) == april_of(111)

  tab.store(:local, "earlier", json.encode(april_of(222)), is_heard: false)
  pick(tab, bring_back_item)
  tab.click("Bring them back")
  expect saved_plan(tab) == april_of(222)
}

test "agreeing to the same link in two tabs keeps the numbers that it replaced" {
  first = open_plan(april())
  tabs = [open_tab(link_to(april_of(111))), open_tab(link_to(april_of(111)))]
  for tab in tabs { tab.click("Open them") }
  pick(first, bring_back_item)
  first.click("Bring them back")
  expect saved_plan(first) == april()
}

// A question stays open until its tab's next turn, so the other tab may act meanwhile.
test "whatever two tabs do, the last numbers that the owner agreed to replace come back" {
  set_time_limit(120s)
  var dice = random.new(each(1, 2, 3))
  tabs = [open_plan(april()), open_tab("/")]
  fresh = example(YearMonth { year: 2027, month: 3 })
  var earlier: Plan? = none
  var asked_about: List<Plan?> = [none, none]

  for _ in 0..50 {
    at = dice.below(2)
    tab = tabs[at]
    before = saved_plan(tab)
    if asked_about[at].take() is some(other) {
      is_agreed = dice.below(4) > 0
      answers = tab.texts(css("dialog button"))
      tab.click(answers.first_where(it => (it != "Keep mine") == is_agreed) else panic("it asks"))
      expect saved_plan(tab) == if is_agreed { other } else { before }
      if is_agreed and before != fresh and before != other { earlier = before }
      continue
    }

    var other = copy fresh
    match dice.below(8) {
      0 | 1 => {
        other = april_of(111 * dice.below(3))
        tab.visit(link_to(other))
      }
      2 => pick(tab, "Start again from the example")
      3 | 4 => {
        expect offers_earlier(tab) == (earlier is not none)
        other = earlier else continue
        pick(tab, bring_back_item)
      }
      5 => {
        tab.click("Next month")
        continue
      }
      6 => {
        if tab.is_enabled("Undo") { tab.click("Undo") }
        continue
      }
      else => {
        tab.reload()
        continue
      }
    }

    if before != fresh and before != other {
      asked_about[at] = other
    } else {
      expect saved_plan(tab) == other
    }
  }

  last = open_tab("/")
  pick(last, bring_back_item)
  if saved_plan(last) != earlier { last.click("Bring them back") }
  expect saved_plan(last) == earlier
}
