import codec
import json
import test_tabs { BrowserTab, css, open_blank_tab, open_tab, wait }
import time { Date, TimeOfDay, YearMonth }
import ./rules/backup { Backup, Gigabytes, Schedule, Speed }
import ./rules/backup_window { BackupWindow }
import ./rules/daily { Daily }
import ./rules/export { fragment_for }
import ./rules/offer { Offer }
import ./rules/plan { Plan }
import ./rules/spike { Spike, When }
import ./rules/term { MonthCount, Term }
import ./rules/traffic { Traffic }
import ./rules/units { MinuteOfDay }

// A month that can be billed by hand. April has 8,640 readings, and 432 are thrown away.
//
//     1,100 Mbps   6 readings     the sale, on top of the backup on the 10th, from 22:00
//       700 Mbps   6 readings     the sale before that, from 21:30
//       500 Mbps   714 readings   the backup, from 22:00 until midnight
//       100 Mbps   the rest
//
// So 500 Mbps is billed, which costs €900 with Small, €400 with Medium and €450 with Large.
pub fn april() -> Plan {
  Plan {
    traffic: Traffic {
      term: Term { first: YearMonth { year: 2027, month: 4 }, length: 1 },
      daily: Daily {
        quiet: 100,
        weekday_peak: 100,
        weekend_peak: 100,
        busiest_at: 900,
        variation: 0,
      },
      backup: Backup {
        gigabytes: 360,
        schedule: Schedule { start: 1320, speed: 400 },
        top_speed: 400,
      },
      spikes: [Spike { name: "Sale", when: :monthly(10), start: 1290, minutes: 60, rate: 600 }],
    },
    offers: [
      Offer { supplier: "Small", commitment: 100, fee: 100.00, excess_price: 2.00 },
      Offer { supplier: "Medium", commitment: 300, fee: 200.00, excess_price: 1.00 },
      Offer { supplier: "Large", commitment: 1000, fee: 450.00, excess_price: 0.50 },
    ],
  }
}

// The same numbers for a term that begins in that April.
pub fn from_april(months: MonthCount) -> Plan {
  var plan = april()
  plan.traffic.term.length = months
  plan
}

pub fn with_window(plan: Plan, opens: Str, closes: Str) -> Plan {
  Plan { ..plan, window: BackupWindow { opens: minute_at(opens), closes: minute_at(closes) } }
}

// Four months with a window of 23:00 to 05:00. The backup is 180, 198, 218 and 240 GB.
pub fn growing_backup() -> Plan {
  var plan = with_window(from_april(4), "23:00", "05:00")
  plan.traffic.backup.gigabytes = 180
  plan.traffic.backup_growth = 10.0
  plan
}

pub fn minute_at(clock: Str) -> MinuteOfDay {
  of_day = TimeOfDay.parse(clock) else panic("that's a time")
  of_day.hour * 60 + of_day.minute
}

pub fn backup_of(gigabytes: Gigabytes, start: Str, speed: Speed) -> Backup {
  Backup { gigabytes, schedule: Schedule { start: minute_at(start), speed }, top_speed: 400 }
}

pub fn once_on(date: Str) -> When { :once(Date.parse(date) else panic("that's a date")) }

// April with no backup, and a spike of 400 Mbps for each length. They begin at midnight, spread
// evenly over the first twenty days.
pub fn with_spikes(lengths: [Int]) -> Plan {
  var plan = april()
  plan.traffic.backup.gigabytes = 0
  plan.traffic.spikes = List.filled_by(lengths.size, at => {
    Spike {
      name: "Spike",
      when: :monthly(1 + 20 / lengths.size * at),
      start: 0,
      minutes: lengths[at],
      rate: 400,
    }
  })

  plan
}

// The plan with some of its bursts deleted. The backup is the first, and the spikes follow.
pub fn with_bursts_removed(plan: Plan, gone: [Bool]) -> Plan {
  var fewer = copy plan
  if gone[0] { fewer.traffic.backup.gigabytes = 0 }
  for at in reverse 1..gone.size {
    if gone[at] { fewer.traffic.spikes.remove(at - 1) }
  }

  fewer
}

// Each month's billed reading, by sorting the whole month.
pub fn billed_by_sorting(plan: Plan) -> List<Int> {
  plan.traffic.months().map(month => {
    heights = month.readings().map(it => it.height).sorted().reversed()
    heights[heights.size * 5 / 100]
  })
}

pub fn open_plan(saved: Plan, language: Str = "en-US") -> BrowserTab {
  tab = open_blank_tab()
  tab.set_language(language)
  tab.store(:local, "plan", json.encode(saved))
  tab.visit("/")
  tab
}

// Opens numbers as an older release wrote them, once from a save and once from a link.
pub fn open_older(written: Str) -> BrowserTab {
  tab = open_blank_tab()
  if each(true, false) {
    tab.store(:local, "plan", written)
    tab.visit("/")
  } else {
    tab.visit("/#plan={codec.base64_url(written)}")
  }

  tab
}

pub fn link_to(plan: Plan) -> Text { "/#{fragment_for(plan)}" }

// Picks an item of the "…" menu.
pub fn pick(tab: BrowserTab, item: Str) {
  tab.click("More")
  tab.click(item)
}

// Copies a link to the tab's numbers, and opens it in another browser.
pub fn share(tab: BrowserTab) -> BrowserTab {
  pick(tab, "Copy a link to these numbers")
  link = tab.copied() else panic("nothing was copied")
  open_tab("/#{link.cut('#').1 else ""}", browser: "phone")
}

pub fn saved_plan(tab: BrowserTab) -> Plan {
  json.try_decode<Plan>(tab.stored(:local, "plan") else "") else panic("no plan is saved")
}

// The path along the top of one band of a chart, such as "#time-order .spikes".
pub fn top_of(tab: BrowserTab, band: Str) -> Text {
  path = tab.attribute(css(band), "d") else panic("there's no such band")
  path.cut_text(" M").0
}

// A percentage in an element's style, in tenths, as in `tenths(tab, ".marker", "left")`.
pub fn tenths(tab: BrowserTab, selector: Str, property: Str) -> Int? {
  style = try tab.attribute(css(selector), "style")
  value = try style.cut_text("{property}:").1
  ((try value.cut('%').0.trim().to_float()) * 10.0).round().to_int()
}

// The map and the verdicts are worked out after a pause, and are marked until then.
pub fn wait_for_map_and_verdicts(tab: BrowserTab) {
  wait(1s)
  expect tab.count(css(".out-of-date")) == 0
}

// Gives each tab time to hear of what another has saved.
pub fn wait_for_other_tabs() { wait(1s) }

// The texts in the panel of bursts, once that has caught up.
pub fn in_bursts(tab: BrowserTab, selector: Str) -> List<Text> {
  wait_for_map_and_verdicts(tab)
  tab.texts(css("#bursts {selector}"))
}

// The summary's advice on the backup at this moment, while the map may be out of date.
pub fn advice_so_far(tab: BrowserTab) -> Text { tab.texts(css(".saving p")).join("\n") }

// The same, once the map has caught up.
pub fn advice(tab: BrowserTab) -> Text {
  wait_for_map_and_verdicts(tab)
  advice_so_far(tab)
}

// The trial's start and speed, as its sliders give them.
pub fn sliders(tab: BrowserTab) -> List<Text> { tab.texts(css(".sliders strong")) }

// The figures under "Now", and those under "Trial".
pub fn own_figures(tab: BrowserTab) -> List<Text> { tab.texts(css(".outcome:first-child dd")) }

pub fn trial_figures(tab: BrowserTab) -> List<Text> { tab.texts(css(".outcome:last-child dd")) }

// What the trial is said to save or cost.
pub fn decision(tab: BrowserTab) -> Text { tab.texts(css(".decision p"))[0] }

pub fn form_warnings(tab: BrowserTab) -> List<Text> { tab.texts(css("aside .warning")) }

pub fn trial_warnings(tab: BrowserTab) -> List<Text> { tab.texts(css("#trial .alert")) }

pub fn all_warnings(tab: BrowserTab) -> List<Text> { form_warnings(tab) + trial_warnings(tab) }

// One column of a panel's table, counting from 1.
pub fn cells(tab: BrowserTab, panel: Str, place: Int) -> List<Text> {
  tab.texts(css("{panel} tbody td:nth-child({place})"))
}

// Each offer's total, in the order of the table.
pub fn totals(tab: BrowserTab) -> List<Text> { tab.texts(css("#offers td strong")) }

pub fn enter(tab: BrowserTab, label: Str, text: Str) {
  tab.type(label, text)
  tab.press("enter")
}

// Presses keys one by one, as in "0 3 enter". Only Chromium has the parts of a time field, and
// asking for the layout moves the test there.
pub fn press_keys(tab: BrowserTab, label: Str, keys: Str) {
  _ = tab.bounding_box(label)
  tab.focus(label)
  for key in keys.split(' ') { tab.press(key) }
}

// An April that varies, whose backup is just long enough to be billed.
pub fn busy_april() -> Plan {
  Plan {
    traffic: Traffic {
      term: april().traffic.term,
      daily: Daily {
        quiet: 140,
        weekday_peak: 620,
        weekend_peak: 430,
        busiest_at: 15 * 60,
        variation: 8,
      },
      backup: Backup {
        gigabytes: 720,
        schedule: Schedule { start: 21 * 60, speed: 800 },
        top_speed: 2000,
      },
      spikes: [
        Spike {
          name: "Concert tickets",
          when: :monthly(8),
          start: 10 * 60,
          minutes: 90,
          rate: 1200,
        },
        Spike {
          name: "DDoS attack",
          when: :monthly(17),
          start: 3 * 60 + 10,
          minutes: 40,
          rate: 1700,
        },
        Spike {
          name: "Site migration",
          when: :monthly(23),
          start: 7 * 60,
          minutes: 240,
          rate: 400,
        },
      ],
    },
    offers: [
      Offer { supplier: "Liffey Transit", commitment: 500, fee: 290.00, excess_price: 0.95 },
      Offer { supplier: "Liffey Transit", commitment: 1250, fee: 640.00, excess_price: 0.80 },
      Offer { supplier: "Shannon Fibre", commitment: 750, fee: 385.00, excess_price: 1.10 },
      Offer { supplier: "Shannon Fibre", commitment: 2000, fee: 890.00, excess_price: 0.60 },
      Offer { supplier: "Atlantic Peering", commitment: 100, fee: 95.00, excess_price: 0.75 },
    ],
  }
}
