import test_tabs { css, open_blank_tab, open_tab }
import ./helpers {
  advice_so_far, april, enter, from_april, in_bursts, open_plan, saved_plan, sliders,
  wait_for_map_and_verdicts, with_window,
}
import ./rules/backup { Backup, Schedule }
import ./rules/daily { Daily }
import ./rules/offer { Offer }
import ./rules/plan { Plan }
import ./rules/spike { Spike }

with test_tabs

test "the first visit shows an example with a bill" {
  tab = open_tab("/")
  expect tab.texts(css(".advice h2")) == ["Commit to 1,250 Mbps with Liffey Transit"]
  expect ["Term", "Traffic growth"].map(it => tab.value(it)) == ["12", "4.0"]
  expect tab.texts(css("#spikes small")).count(it => it.starts_with("Once")) == 3
}

test "the summary has the cheapest offer and the figures behind it" {
  tab = open_plan(april())
  expect tab.texts(css(".advice h2")) == ["Commit to 300 Mbps with Medium"]
  expect tab.texts(css(".total")) == ["€400.00"]

  // The billed reading is the 421st of those at 500 Mbps. Seventeen nights have 402 of them.
  expect tab.texts(css(".figures dd")) == [
    "500 Mbps", "Sun 18 Apr, 23:30", "432 of 8,640", "36 h of readings", "1,100 Mbps",
    "Sat 10 Apr, 22:00",
  ]
}

test "the number of discarded readings follows the month, which is saved" {
  tab = open_plan(april())
  tab.click("Previous month")
  expect tab.is_visible("March 2027") and tab.is_visible("446 of 8,928")
  tab.click("Previous month")
  expect tab.is_visible("403 of 8,064")
  for _ in 0..12 { tab.click("Next month") }
  tab.reload()
  expect tab.is_visible("February 2028") and tab.is_visible("417 of 8,352")
}

test "with no offers there's a billed reading, but no bill" {
  tab = open_plan(Plan { ..april(), offers: [] })
  expect tab.texts(css(".advice h2")) == ["Add a supplier's offer to see the bill"]
  expect tab.texts(css(".figure"))[0] == "500 Mbps"
}

// Every number is at its limit, and every list is full.
fn largest() -> Plan {
  var plan = april()
  plan.traffic.daily = Daily {
    quiet: 400_000,
    weekday_peak: 400_000,
    weekend_peak: 400_000,
    busiest_at: 1439,
    variation: 0,
  }

  plan.traffic.backup = Backup {
    gigabytes: 100_000,
    schedule: Schedule { start: 1439, speed: 400_000 },
    top_speed: 400_000,
  }

  plan.traffic.spikes = List.filled(20, Spike {
    name: "W".repeat(120),
    when: :monthly(1),
    start: 0,
    minutes: 44_640,
    rate: 400_000,
  })

  plan.offers = List.filled(20, Offer {
    supplier: "W".repeat(120),
    commitment: 0,
    fee: 1_000_000.00,
    excess_price: 1_000_000.00,
  })

  plan
}

test "the largest plan is billed to the cent" {
  set_time_limit(120s)
  tab = open_plan(largest())
  wait_for_map_and_verdicts(tab)
  expect tab.texts(css(".total")) == ["€8,400,001,000,000.00"]
  expect tab.count(css("#bursts tbody tr")) == 21 and tab.count(css("#costs polyline")) == 21
  expect tab.count(css(".square")) == 12 * 24
  enter(tab, "Varies by", "50")
  expect tab.count(css("#costs polyline")) == 21
}

test "the largest plan is totaled to the cent over the longest term" {
  set_time_limit(120s)
  var plan = largest()
  plan.traffic.term.length = 36
  (plan.traffic.daily_growth, plan.traffic.backup_growth) = (20.0, 20.0)
  for edit offer in plan.offers { offer.setup_fee = 1_000_000.00 }
  tab = open_plan(plan)

  // After a short month, two runs of each spike overlap. So March bills 16,400,000 Mbps, the twelve
  // months after one of 30 days bill 8,800,000, and the other 21 bill 8,400,000.
  expect tab.texts(css(".total")) == ["€331,200,037,000,000.00"]
  expect in_bursts(tab, ".badge").size == 21 and tab.count(css(".square")) == 12 * 24
}

test "the largest plan is fitted to the longest window, and told what the shortest needs" {
  set_time_limit(120s)
  var plan = with_window(largest(), "00:00", "23:59")
  plan.traffic.term.length = 36
  tab = open_plan(plan)
  tab.click("Fit to window")
  expect sliders(tab) == ["00:00", "9,266 Mbps"]
  wait_for_map_and_verdicts(tab)
  expect tab.is_visible("Show me")
  enter(tab, "Closes at", "00:01")
  expect advice_so_far(tab)
    == "The backup can't finish inside its window at 400,000 Mbps. Finishing inside it needs 13,333,334 Mbps."
}

test "a month with no traffic costs the smallest fee" {
  tab = open_plan(april())
  for label in ["Size", "Weekday peak", "Weekend peak", "Quietest"] { enter(tab, label, "0") }
  tab.click("Edit Sale")
  tab.click("Remove")
  expect tab.texts(css(".figure")) == ["0 Mbps", "432 of 8,640", "0 Mbps"]
  expect tab.texts(css(".total")) == ["€100.00"]
  expect in_bursts(tab, ".badge") == ["No traffic"]
}

test "saved numbers that can't be read give way to the example" {
  tab = open_blank_tab()
  tab.store(:local, "plan", `{"traffic": 7}`)
  tab.visit("/")
  expect tab.value("Size") == "720"
  expect tab.is_visible("The numbers that were saved here can't be read, so this is the example.")
}

test "the page fits a phone" {
  set_time_limit(120s)
  for plan in [april(), largest(), from_april(36), with_window(largest(), "09:00", "17:00")] {
    tab = open_plan(plan)
    tab.resize(360, 740)
    wait_for_map_and_verdicts(tab)
    expect not tab.overflows_horizontally(css("html"))
    tab.close()
  }
}

test "clicking and typing at random breaks nothing" {
  set_time_limit(120s)
  open_tab("/").run_random_steps(120)
}

test "clicking and typing at random breaks nothing while there's a window" {
  set_time_limit(120s)
  open_plan(with_window(april(), "22:30", "05:30")).run_random_steps(60)
}

test "the browser asks before leaving just while something typed isn't saved" {
  set_time_limit(120s)
  (opener, label, typed) = each(
    ("", "Size", "90"),
    ("", "Starts at", "03:00"),
    ("Edit Sale", "Lasts", "90"),
    ("Edit Large, 1000 Mbps", "Supplier", "Huge"),
  )
  is_finished = each(false, true)
  tab = open_plan(april())
  if opener != "" { tab.click(opener) }
  tab.type(label, typed)
  if is_finished { tab.press("enter") }
  tab.reload()
  expect (saved_plan(tab) != april()) == is_finished
  expect tab.browser_messages().is_empty() == is_finished
}
