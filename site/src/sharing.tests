import test_tabs { css, open_blank_tab, open_tab, wait }
import ./helpers { april, enter, from_april, link_to, open_plan, pick, share }

with test_tabs

const damaged = "That link is damaged, so your own numbers are shown."

test "a copied link opens the same bill in another browser" {
  mine = open_plan(april())
  theirs = share(mine)
  expect theirs.texts(css(".total")) == ["€400.00"]

  // The link is used up, so a reload doesn't put its numbers back.
  enter(theirs, "Speed", "100")
  theirs.reload()
  expect theirs.address() == "/" and theirs.texts(css(".total")) == ["€200.00"]
}

test "a link asks before it replaces saved numbers" {
  tab = open_plan(april())
  enter(tab, "Speed", "100")
  tab.visit(link_to(april()))
  tab.click("Keep mine")
  expect tab.value("Speed") == "100"
  tab.visit(link_to(april()))
  tab.click("Open them")
  expect tab.value("Speed") == "400"
  tab.click("Undo")
  expect tab.value("Speed") == "100"
}

test "a damaged link says so, and changes nothing" {
  tab = open_plan(april())
  tab.visit("/#plan=abc")
  expect tab.is_visible(damaged)
  expect tab.texts(css(".total")) == ["€400.00"]
}

test "the notice of a damaged link goes once a good link has replaced the numbers" {
  tab = open_plan(april())
  tab.visit("/#plan=abc")
  tab.visit(link_to(from_april(3)))
  tab.click("Keep mine")
  expect tab.is_visible(damaged)
  tab.visit(link_to(from_april(3)))
  tab.click("Open them")
  expect tab.value("Term") == "3" and not tab.is_visible(damaged)
}

type Means = link | unasked_link | start_again | bring_back | undo | redo | other_tab

test "the notice of a damaged link stays for just as long as the numbers, however they go" {
  set_time_limit(120s)
  means = Means.all[each(0..Means.all.size)]
  link = link_to(from_april(3))
  tab = if means is :unasked_link { open_tab("/") } else { open_plan(april()) }
  if means is :bring_back | :undo | :redo {
    tab.visit(link)
    tab.click("Open them")
  }

  if means is :redo { tab.click("Undo") }
  for _ in 0..2 { tab.visit("/#plan=abc") }

  // Any other notice would have gone by now.
  wait(1m)
  expect tab.is_visible(damaged)

  term = tab.value("Term")
  match means {
    :link => {
      tab.visit(link)
      tab.click("Open them")
    }
    :unasked_link => tab.visit(link)
    :start_again => {
      pick(tab, "Start again from the example")
      tab.click("Start again")
    }
    :bring_back => {
      pick(tab, "Bring back my earlier numbers")
      tab.click("Bring them back")
    }
    :undo => tab.click("Undo")
    :redo => tab.click("Redo")
    :other_tab => open_tab(link).click("Open them")
  }

  expect tab.value("Term") != term and not tab.is_visible(damaged)
  tab.visit("/#plan=abc")
  enter(tab, "Size", "90")
  expect tab.is_visible(damaged)
  tab.click("Dismiss")
  expect not tab.is_visible(damaged)
  tab.visit("/#plan=abc")
  expect tab.is_visible(damaged)
}

test "the download has every reading in time order, and one that's billed" {
  tab = open_plan(april())
  pick(tab, "Download the readings as CSV")
  [file] = tab.downloads() else panic("there should be one file")
  text = file.text()
  lines = text.lines()
  expect file.name == "readings-2027-04.csv" and lines.size == 8641
  expect lines[1] == "2027-04-01T00:00:00.000Z,30000,0,0,30000,727,covered"
  expect lines.count(line => line.ends_with("thrown_away")) == 432
  expect lines.filter(line => line.ends_with("billed"))
    == ["2027-04-18T23:30:00.000Z,30000,120000,0,150000,433,billed"]
}

test "a link asks before it replaces saved numbers that can't be read" {
  tab = open_blank_tab()
  tab.store(:local, "plan", `{"traffic": 7}`)
  tab.visit(link_to(april()))
  tab.click("Keep mine")
  expect tab.stored(:local, "plan") == `{"traffic": 7}`
}

test "a link opens on its first month" {
  tab = open_plan(from_april(3))
  tab.type("Open month", "June 2027")
  tab.visit(link_to(from_april(12)))
  tab.click("Open them")
  expect tab.is_visible("April 2027 in time order")
}
