import random
import test_tabs { BrowserTab, css }
import time { YearMonth }
import ../helpers { april, enter, from_april, in_bursts, open_plan, with_spikes }
import ../rules/plan { Plan }
import ../rules/spike { Spike }
import ../rules/traffic { Traffic }
import ../words

with test_tabs

test "each burst has its count, its lift and its cost" {
  tab = open_plan(april())
  expect in_bursts(tab, "td") == [
    "Nightly backup",
    "426 of 720 readings",
    "400 Mbps higher",
    "Adds €300.00",
    "Sale",
    "12 of 12 readings",
    "No higher",
    "Free",
  ]
  expect in_bursts(tab, ".note")
    == ["Together, the bursts lift the billed reading by 400 Mbps and the bill by €300.00."]
}

test "a backup of an hour is free, until it and the sale need too many readings" {
  tab = open_plan(april())
  enter(tab, "Size", "180")
  expect in_bursts(tab, ".badge") == ["Free", "Free"]
  expect in_bursts(tab, ".note") == ["Daily traffic alone sets the billed reading."]

  // At seventy minutes the backups take 420 readings, and the sale's 18 make that 438.
  enter(tab, "Size", "210")
  tab.click("Edit Sale")
  tab.type("Begins at", "12:00")
  enter(tab, "Lasts", "90")
  expect in_bursts(tab, "td")[5..] == ["18 of 18 readings", "400 Mbps higher", "Adds €300.00"]
  expect in_bursts(tab, ".note")[1].starts_with("A burst that's all thrown away")
}

test "a sale and a backup that each fill the free readings share the cost" {
  tab = open_plan(april())
  tab.click("Edit Sale")
  tab.type("Extra traffic", "400")
  enter(tab, "Lasts", "2400")
  expect in_bursts(tab, ".badge") == ["Shared", "Shared"]
  expect in_bursts(tab, ".note")[1].starts_with("Removing one burst")
}

test "a spike that could change no bill is free beside others that share a cost" {
  tab = open_plan(with_spikes([1200, 1200, 1200, 5]))
  expect in_bursts(tab, ".badge") == ["No traffic", "Shared", "Shared", "Shared", "Free"]
  expect tab.count(css("#bursts .note")) == 2
}

test "a verdict that couldn't be settled says so" {
  tab = open_plan(with_spikes(List.filled(19, 200) + [5]))
  expect in_bursts(tab, ".badge")[19..] == ["Shared", "Free alone"]
  expect in_bursts(tab, ".note")[2].starts_with("Removing a burst that's free alone")
}

test "a burst's cost is between the cheapest offers with it and without it" {
  // At 800 Mbps for 90 minutes, Large costs €450. Without the backup, Small costs €100.
  tab = open_plan(april())
  enter(tab, "Size", "540")
  enter(tab, "Speed", "800")
  expect in_bursts(tab, ".badge") == ["Adds €350.00", "Free"]
}

test "with no offers, a burst that lifts the billed reading is billed, and has no price" {
  tab = open_plan(Plan { ..april(), offers: [] })
  expect in_bursts(tab, ".badge") == ["Billed", "Free"]
  expect in_bursts(tab, ".note") == ["Together, the bursts lift the billed reading by 400 Mbps."]
}

// April with no backup, once the sale has been moved in its dialog.
fn with_sale_moved(day: Str, start: Str, minutes: Str) -> BrowserTab {
  tab = open_plan(april())
  enter(tab, "Size", "0")
  tab.click("Edit Sale")
  tab.type("Day of the month", day)
  tab.type("Begins at", start)
  enter(tab, "Lasts", minutes)
  tab
}

// What the spikes' entries and their rows say is left out.
fn notices(tab: BrowserTab) -> (List<Text>, List<Text>) {
  (tab.texts(css("#spikes .uncounted")), in_bursts(tab, ".uncounted"))
}

fn running_on(length: Str) -> List<Text> {
  ["Runs {length} past the month's end, and that part isn't counted."]
}

test "a spike that runs past the month's end is only free this month, and says what's left out" {
  (minutes, told, verdict) = each(
    ("3000", running_on("47 h 30 min"), "Free this month"),
    ("151", running_on("1 min"), "Free this month"),
    ("150", List<Text>(), "Free"),
  )
  tab = with_sale_moved("30", "21:30", minutes)
  expect in_bursts(tab, ".badge") == ["No traffic", verdict]
  expect notices(tab) == (told, told)
  expect tab.texts(css(".total")) == ["€100.00"]
  expect tab.texts(css(".advice h2")) == ["Commit to 100 Mbps with Small"]
}

test "a charged spike that runs past the month's end keeps its verdict, and says what's left out" {
  tab = with_sale_moved("29", "00:00", "3000")
  expect tab.texts(css(".figure"))[0] == "700 Mbps" and tab.texts(css(".total")) == ["€450.00"]
  expect tab.texts(css(".advice h2")) == ["Commit to 1,000 Mbps with Large"]
  expect in_bursts(tab, ".badge") == ["No traffic", "Adds €350.00"]
  expect notices(tab) == (running_on("2 h"), running_on("2 h"))
}

test "the notice follows the month, and a month that lacks the spike's day has none" {
  tab = with_sale_moved("30", "21:30", "3000")
  tab.click("Previous month")
  expect notices(tab) == (running_on("23 h 30 min"), running_on("23 h 30 min"))
  tab.click("Previous month")
  expect notices(tab) == ([], []) and tab.is_visible("Day 30, which this month doesn't have")
  expect in_bursts(tab, ".badge") == ["No traffic", "No traffic"]
}

test "every minute of a spike is in the month's readings, or the owner is told that it isn't" {
  set_time_limit(120s)
  (year, month) = each((2027, 2), (2028, 2), (2027, 4), (2027, 12))
  var plan = with_spikes([]), rng = random.new(each(1, 2))
  plan.traffic.term.first = YearMonth { year, month }
  for at in 0..20 {
    plan.traffic.spikes.push(Spike {
      name: "Spike {at}",
      when: :monthly(31 - rng.below(6)),
      start: rng.below(1440),
      minutes: 1 + rng.below([60, 1440, 4320, 44_640][at % 4]),
      rate: 1 + rng.below(900),
    })
  }

  tab = open_plan(plan)
  for at, spike in plan.traffic.spikes {
    sent = Traffic { ..plan.traffic, spikes: [spike] }.in_month(0).readings().sum(it => it.spikes)
    left_out = spike.minutes - sent / (spike.rate * 60)
    entry = "#spikes li:nth-child({at + 1})"
    row = "tbody tr:nth-child({at + 2})"
    told = if sent > 0 and left_out > 0 { running_on(words.duration(left_out)) } else { [] }
    expect tab.texts(css("{entry} .uncounted")) == told
    expect in_bursts(tab, "{row} .uncounted") == told
    expect tab.has_text(css(entry), "which this month doesn't have") == (sent == 0)
    expect in_bursts(tab, "{row} .badge") != [if told == [] { "Free this month" } else { "Free" }]
  }
}

test "the verdicts are for the term, and are marked until they've caught up with a change" {
  tab = open_plan(april())
  expect in_bursts(tab, "td .badge") == ["Adds €300.00", "Free"]
  enter(tab, "Term", "12")
  expect tab.texts(css("#bursts .badge"))
    == ["Out of date, working it out…", "Adds €300.00", "Free"]
  expect in_bursts(tab, ".badge") == ["Adds €3,600.00", "Free"]

  // February 2028 has 29 backups, and throws away the sale's 12 readings and 405 others.
  tab.type("Open month", "February 2028")
  expect tab.texts(css("#bursts td"))[..4]
    == ["Nightly backup", "411 of 696 readings", "400 Mbps higher", "Adds €3,600.00"]
  expect tab.has_text(css("#bursts thead"), "Thrown away in Feb 2028")
  expect in_bursts(tab, ".note") == [
    "Together, the bursts lift February 2028's billed reading by 400 Mbps and the term's total by €3,600.00.",
  ]
}

test "a spike that runs past the end of several months is only free this term" {
  tab = with_sale_moved("30", "21:30", "200")
  enter(tab, "Term", "3")
  expect in_bursts(tab, ".badge") == ["No traffic", "Free this term"]
  told: List<Text> = ["Runs 50 min past the term's end, and that part isn't counted."]
  expect notices(tab) == (told, told)

  // May has room for all of its run, and April's goes on into May.
  enter(tab, "Term", "2")
  expect in_bursts(tab, ".badge") == ["No traffic", "Free"] and notices(tab) == ([], [])
}

test "daily traffic alone is said to set every reading of a longer term" {
  var plan = from_april(2)
  plan.traffic.backup.gigabytes = 0
  expect in_bursts(open_plan(plan), ".note") == ["Daily traffic alone sets every billed reading."]
}

test "a monthly spike of 31 days fills the months after its first" {
  var plan = from_april(3)
  plan.traffic.term.first.month = 1
  plan.traffic.backup.gigabytes = 0
  plan.traffic.spikes = [
    Spike { name: "Sale", when: :monthly(31), start: 1380, minutes: 44_640, rate: 600 },
  ]
  tab = open_plan(plan)
  expect tab.texts(css(".advice h2, .total")) == ["Commit to 1,000 Mbps with Large", "€1,350.00"]
  expect in_bursts(tab, ".badge") == ["No traffic", "Adds €1,050.00"]
  told: List<Text> = ["Runs 743 h past the term's end, and that part isn't counted."]
  expect notices(tab) == (told, told)
  for (month, billed) in [("January", "100"), ("February", "700"), ("March", "700")] {
    tab.type("Open month", "{month} 2027")
    expect tab.texts(css(".figure"))[0] == "{billed} Mbps"
  }
}

test "with no offers, a burst is billed if it lifts any month's reading, whichever is open" {
  var plan = Plan { ..from_april(4), offers: [] }
  (plan.traffic.backup.gigabytes, plan.traffic.backup_growth) = (180, 10.0)
  tab = open_plan(plan)
  expect in_bursts(tab, "td")[2..4] == ["No higher", "Billed"]
  expect in_bursts(tab, ".note")[0]
    == "Together, the bursts lift April 2027's billed reading by 0 Mbps and the sum of the term's by 613.33 Mbps."
}
