// Everything that the owner enters. This is what the page saves.
import json { Json }
import time { YearMonth }
import ./backup { Backup, Schedule }
import ./backup_window { BackupWindow, overnight }
import ./daily { Daily }
import ./offer { Offer }
import ./spike { Spike }
import ./term { MonthCount, Term }
import ./traffic { Traffic }
import ./units { MinuteOfDay }

// After each change, the verdicts bill the whole term again for each spike, so their number has a
// limit.
pub const max_spikes = 20
pub const max_offers = 20

// The window is no part of the traffic, so no reading and no bill can depend on it.
pub data Plan { traffic: Traffic, offers: List<Offer>, window: BackupWindow? = none }
  where traffic.spikes.size <= max_spikes and offers.size <= max_offers

pub Plan is Json { is_saved = true }

// Every change of the backup's start or speed comes through here, from the form or from a trial.
pub fn Plan.reschedule(edit self, schedule: Schedule) {
  claim self == Plan { ..old self, traffic: (old @traffic).on_schedule(schedule) }
  claim every at in 0..@traffic.term.length {
    if @traffic.in_month(at).readings() returns now
        and (old @traffic).in_month(at).readings() returns before {
      now.sum(it => it.backup) == before.sum(it => it.backup)
    }
  }

  @traffic.backup = @traffic.backup.rescheduled(schedule)
}

// Returns false, and changes nothing, if the term would pass the calendar's end.
pub fn Plan.set_term(edit self, first: YearMonth, length: MonthCount) -> Bool {
  claim self == Plan { ..old self, traffic: Traffic { ..old @traffic, term: @traffic.term } }
  claim result == (first.plus_months(length - 1) is not none)
  claim if result {
    @traffic.term.first == first and @traffic.term.length == length
  } else {
    self == old self
  }

  @traffic.term = Term.starting(first, length) else return false
  true
}

// A window that another tab has already switched on keeps its times.
pub fn Plan.switch_window(edit self, is_on: Bool) {
  claim self == Plan { ..old self, window: @window } and (@window is not none) == is_on

  @window = if is_on { @window else overnight } else { none }
}

// Changes the times that are given, if there's a window. Returns false, and changes nothing, if
// they'd then be equal.
pub fn Plan.move_window(edit self, opens: MinuteOfDay?, closes: MinuteOfDay?) -> Bool {
  claim self == Plan { ..old self, window: @window }
  claim result or self == old self

  before = @window else return true
  (from, until) = (opens else before.opens, closes else before.closes)
  if from == until { return false }
  @window = BackupWindow { opens: from, closes: until }
  true
}

// Replaces `original`, or adds the item if there's no original or another tab has removed it.
// Returns false, and changes nothing, if there's no room.
pub fn Plan.put_offer(edit self, original: Offer?, offer: Offer) -> Bool {
  claim self == Plan { ..old self, offers: @offers }
  claim if result { is_put(old @offers, original, offer, @offers) } else { @offers == old @offers }
  claim result == has_room(old @offers, original, max_offers)

  @offers = put_within_limit(@offers, original, offer, max_offers) else return false
  true
}

pub fn Plan.remove_offer(edit self, offer: Offer) {
  claim self == Plan { ..old self, offers: @offers } and is_removed(old @offers, offer, @offers)

  if @offers.find(offer) is some(at) { @offers.remove(at) }
}

pub fn Plan.put_spike(edit self, original: Spike?, spike: Spike) -> Bool {
  claim self == Plan { ..old self, traffic: Traffic { ..old @traffic, spikes: @traffic.spikes } }
  claim if result {
    is_put(old @traffic.spikes, original, spike, @traffic.spikes)
  } else {
    self == old self
  }

  claim result == has_room(old @traffic.spikes, original, max_spikes)

  @traffic.spikes = put_within_limit(@traffic.spikes, original, spike, max_spikes) else return false
  true
}

pub fn Plan.remove_spike(edit self, spike: Spike) {
  claim self == Plan { ..old self, traffic: Traffic { ..old @traffic, spikes: @traffic.spikes } }
  claim is_removed(old @traffic.spikes, spike, @traffic.spikes)

  if @traffic.spikes.find(spike) is some(at) { @traffic.spikes.remove(at) }
}

// An item of a full list can still be edited.
pub spec fn has_room<T: Exact + Equal>(items: [T], original: T?, limit: Int) -> Bool {
  items.size < limit or (original is some(replaced) and items.has(replaced))
}

// Nothing is lost but one copy of `original`.
pub spec fn is_put<T: Exact + Equal>(before: [T], original: T?, item: T, after: [T]) -> Bool {
  if original is some(replaced) and before.has(replaced) {
    any at, it in before { it == replaced and after == before.with_item_at(at, item) }
  } else {
    after == before + [item]
  }
}

pub spec fn is_removed<T: Exact + Equal>(before: [T], item: T, after: [T]) -> Bool {
  if not before.has(item) { return after == before }
  any at, it in before { it == item and after == before.without(at) }
}

fn put_within_limit<T: Equal + Copy + Owned>(
  items: [T],
  original: T?,
  item: T,
  limit: Int,
) -> List<T>? {
  var changed: List<T> = items
  if original is some(replaced) and items.find(replaced) is some(at) {
    changed[at] = item
  } else {
    changed.push(item)
  }

  if changed.size <= limit { changed } else { none }
}

expect put_within_limit([1, 2, 2], 2, 7, 3) == [1, 7, 2]
expect put_within_limit([1, 2], 5, 7, 3) == [1, 2, 7]
expect put_within_limit([1, 2, 3], none, 7, 3) is none

// A small, growing reseller whose backup is just long enough to be billed. The suppliers are made
// up.
pub fn example(month: YearMonth) -> Plan {
  term = Term.starting(month, 12) else panic("the clock is at the calendar's end")
  Plan {
    traffic: Traffic {
      term,
      daily: Daily {
        quiet: 140,
        weekday_peak: 620,
        weekend_peak: 430,
        busiest_at: 15 * 60,
        variation: 8,
      },
      daily_growth: 4.0,
      backup: Backup {
        gigabytes: 720,
        schedule: Schedule { start: 21 * 60, speed: 800 },
        top_speed: 2000,
      },
      backup_growth: 2.0,
      spikes: [
        Spike {
          name: "Concert tickets",
          when: :once(month.first_day().with_day(8)),
          start: 10 * 60,
          minutes: 90,
          rate: 1200,
        },
        Spike {
          name: "DDoS attack",
          when: :once(term.month(2).first_day().with_day(17)),
          start: 3 * 60 + 10,
          minutes: 40,
          rate: 1700,
        },
        Spike {
          name: "Site migration",
          when: :once(term.month(7).first_day().with_day(23)),
          start: 7 * 60,
          minutes: 2880,
          rate: 900,
        },
      ],
    },
    offers: [
      Offer { supplier: "Liffey Transit", commitment: 500, fee: 290.00, excess_price: 0.95 },
      Offer {
        supplier: "Liffey Transit",
        commitment: 1250,
        fee: 640.00,
        excess_price: 0.80,
        setup_fee: 150.00,
      },
      Offer {
        supplier: "Shannon Fibre",
        commitment: 750,
        fee: 385.00,
        excess_price: 1.10,
        setup_fee: 250.00,
      },
      Offer { supplier: "Shannon Fibre", commitment: 2000, fee: 890.00, excess_price: 0.60 },
      Offer { supplier: "Atlantic Peering", commitment: 100, fee: 95.00, excess_price: 0.75 },
    ],
  }
}
