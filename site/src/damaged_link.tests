import test_tabs { css, open_tab, wait }
import ./helpers { april, enter, from_april, link_to, open_plan, pick, saved_plan }

with test_tabs

const damaged = "That link is damaged, so your own numbers are shown."

test "a damaged link says so, and changes nothing" {
  tab = open_plan(april())
  tab.visit("/#plan=abc")
  expect tab.is_visible(damaged)
  expect tab.texts(css(".total")) == ["€400.00"]
}

test "OK takes down the notice of a damaged link, and leaves the numbers" {
  tab = open_plan(april())
  tab.visit("/#plan=abc")
  tab.click("OK")
  expect not tab.is_visible(damaged) and saved_plan(tab) == april()
  expect tab.texts(css(".total")) == ["€400.00"]
}

test "the notice of a damaged link goes once a good link has replaced the numbers" {
  tab = open_plan(april())
  tab.visit("/#plan=abc")
  tab.visit(link_to(from_april(3)))
  tab.click("Keep mine")
  expect tab.is_visible(damaged)
  tab.visit(link_to(from_april(3)))
  tab.click("Open them")
  expect tab.value("Term") == "3" and not tab.is_visible(damaged)
}

type Means = link | unasked_link | start_again | bring_back | undo | redo | other_tab

test "the notice of a damaged link stays for just as long as the numbers, however they go" {
  set_time_limit(120s)
  means = Means.all[each(0..Means.all.size)]
  link = link_to(from_april(3))
  tab = if means is :unasked_link { open_tab("/") } else { open_plan(april()) }
  if means is :bring_back | :undo | :redo {
    tab.visit(link)
    tab.click("Open them")
  }

  if means is :redo { tab.click("Undo") }
  for _ in 0..2 { tab.visit("/#plan=abc") }

  // Any other notice would have gone by now.
  wait(1m)
  expect tab.is_visible(damaged)

  term = tab.value("Term")
  match means {
    :link => {
      tab.visit(link)
      tab.click("Open them")
    }
    :unasked_link => tab.visit(link)
    :start_again => {
      pick(tab, "Start again from the example")
      tab.click("Start again")
    }
    :bring_back => {
      pick(tab, "Bring back my earlier numbers")
      tab.click("Bring them back")
    }
    :undo => tab.click("Undo")
    :redo => tab.click("Redo")
    :other_tab => open_tab(link).click("Open them")
  }

  expect tab.value("Term") != term and not tab.is_visible(damaged)
  tab.visit("/#plan=abc")
  enter(tab, "Size", "90")
  expect tab.is_visible(damaged)
  tab.click("Dismiss")
  expect not tab.is_visible(damaged)
  tab.visit("/#plan=abc")
  expect tab.is_visible(damaged)
}
