// Which bursts are free. Each is judged by billing the whole term again without it.
import ./burst { Burst }
import ./offer { Cents, Offer, less_traffic_never_owes_more, lowest_total, owed }
import ./percentile { billed_height, discard_count, height_after, less_traffic_never_bills_more }
import ./ranking { Ranking }
import ./removals { Removals, billed_without }
import ./shared_cost { billed_in_each, look_for_cost }
import ./spike { Spike }
import ./traffic { Traffic }
import ./units { Megabits }

// Every month has the same bursts in the same order: the backup, and then the spikes.
pub data Month { ranked: Ranking, bursts: List<Burst> }

// What some traffic adds to each month's billed reading, and to the cheapest total if there are any
// offers.
pub data Effect { lifts: List<Megabits>, cost: Cents? }

// Every verdict is settled with this many spikes, since all choices of the others can be tried.
pub table spikes_always_settled(months: Size) -> Size {
  0..=1  => 7
  2..=12 => 5
  else   => 4
}

// With more spikes, the searches share this many rows for each month, up to `months_searched`,
// counting each row again at every try.
const search_limit = 3_000_000
const months_searched = 6

// Removing a burst alone saves nothing unless it's `charged`. It's `shared` if it would save
// something once some others were gone, and `free` if it never would. It's `free_alone` if there
// were too many choices of the others to tell which.
pub type Verdict = absent | free | free_alone | shared | charged

// `thrown_away` is how many of the burst's `readings` in one month are discarded.
pub data Tally { readings: Int, thrown_away: Int }

pub data Finding { tallies: List<Tally>, effect: Effect, verdict: Verdict }

pub data Findings { each: List<Finding>, together: Effect }

pub spec fn billed_at(heights: [Megabits]) -> Megabits {
  height_after(heights, discard_count(heights.size))
}

pub spec fn Month.billed(self) -> Megabits { billed_at(@ranked.by_time.map(it => it.height)) }

pub spec fn Month.billed_less(self, burst: Int) -> Megabits {
  if not (0 <= burst < @bursts.size) { return 0 }
  billed_at(@ranked.by_time.map(reading => reading.height - @bursts[burst].share_of(reading)))
}

pub spec fn Month.billed_daily(self) -> Megabits { billed_at(@ranked.by_time.map(it => it.daily)) }

// Whether the effect is all that changes if the months' billed readings fall to `lower`.
pub spec fn Effect.is_fall_to(self, lower: [Megabits], months: [Month], offers: [Offer]) -> Bool {
  billed = months.map(month => month.billed())
  saving = owed(offers, billed) - owed(offers, lower)
  @lifts.size == months.size
    and lower.size == months.size
    and (every at, lift in @lifts { lift == billed[at] - lower[at] and lift >= 0 })
    and saving >= 0
    and (@cost else @lifts.sum()) == saving
    and (@cost is none) == offers.is_empty()
}

pub spec fn Tally.is_true(self, month: Month, at: Int) -> Bool {
  0 <= at < month.bursts.size
    and @readings == month.ranked.by_time.count(it => month.bursts[at].share_of(it) > 0)
    and @thrown_away == month.ranked.discarded().count(it => month.bursts[at].share_of(it) > 0)
}

pub spec fn Finding.is_true_alone(self, months: [Month], offers: [Offer], at: Int) -> Bool {
  @effect.is_fall_to(months.map(month => month.billed_less(at)), months, offers)
    and @tallies.size == months.size
    and (every i, tally in @tallies { tally.is_true(months[i], at) })
    and (@verdict is :absent) == (every tally in @tallies { tally.readings == 0 })
    and (@verdict is :charged) == ((@effect.cost else @effect.lifts.sum()) > 0)
}

pub spec fn billed_once_gone(months: [Month], gone: [Bool]) -> [Megabits] {
  months.map(month => billed_without(month.ranked.by_time, month.bursts, gone))
}

// Whether removing the burst at `at` lowers the total of a term that has lost those in `gone`.
pub spec fn saves(months: [Month], offers: [Offer], at: Int, gone: [Bool]) -> Bool {
  0 <= at < gone.size
    and owed(offers, billed_once_gone(months, gone.with_item_at(at, true)))
      < owed(offers, billed_once_gone(months, gone))
}

pub spec fn Verdict.is_true_with_others(
  self,
  months: [Month],
  offers: [Offer],
  at: Int,
  count: Int,
) -> Bool {
  match self {
    :shared => any gone: List<Bool> { gone.size == count and saves(months, offers, at, gone) }
    :free => every gone: List<Bool> { gone.size != count or not saves(months, offers, at, gone) }
    :free_alone => count > 1 + if months.size == 1 { 7 } else if months.size <= 12 { 5 } else { 4 }
    :absent | :charged => true
  }
}

pub fn months_to_judge(traffic: Traffic) -> List<Month> {
  claim result.size == traffic.term.length
  claim every at, month in result {
    month.ranked.by_time == traffic.in_month(at).readings()
      and month.bursts == [Burst.backup] + traffic.in_month(at).spikes.map(it => Burst.spike(it))
  }

  traffic.months().map(month => Month {
    ranked: Ranking(month.readings()),
    bursts: [Burst.backup] + month.spikes.map(it => Burst.spike(it)),
  })
}

// The spike that's at this position among the bursts, and so among the findings. There's none at
// the backup's.
pub fn spike_judged_at(traffic: Traffic, at: Size) -> Spike? {
  require at <= traffic.spikes.size

  if at == 0 { none } else { traffic.spikes[at - 1] }
}

pub fn judge(months: [Month], offers: [Offer]) -> Findings {
  require months.size > 0 and months.all(month => month.bursts.size == months[0].bursts.size)
  claim result.each.size == months[0].bursts.size
  claim every at, found in result.each { found.is_true_alone(months, offers, at) }
  claim every at, found in result.each {
    found.verdict.is_true_with_others(months, offers, at, result.each.size)
  }

  claim result.together.is_fall_to(months.map(month => month.billed_daily()), months, offers)

  count = months[0].bursts.size
  removals = months.map(month => Removals(month.ranked.by_time, month.bursts))
  daily = months.map(month => billed_daily(month))
  Findings {
    each: List.filled_by(count, at => finding(months, removals, offers, at, count)),
    together: effect_of(months, offers, daily),
  }
}

spec fn stand_for(removals: [Removals], months: [Month], count: Int) -> Bool {
  removals.size == months.size and months.size > 0 and every at, month in months {
    month.bursts.size == count and removals[at].stands_for(month.ranked.by_time, month.bursts)
  }
}

fn finding(
  months: [Month],
  removals: [Removals],
  offers: [Offer],
  at: Size,
  count: Size,
) -> Finding {
  proved require at < count and stand_for(removals, months, count)
  claim result.is_true_alone(months, offers, at)
  claim result.verdict.is_true_with_others(months, offers, at, count)

  tallies = months.map(month => tally(month, at))
  effect = effect_of(months, offers, months.map(month => billed_less(month, at)))
  prove every i, month in months {
    tallies[i].readings > 0 or month.billed_less(at) == month.billed()
  } by {
    no_readings_lift_nothing(month, at, tallies[i])
  }

  prove if tallies.all(it => it.readings == 0) {
    months.map(month => month.billed_less(at)) == months.map(month => month.billed())
  }

  verdict: Verdict = if tallies.all(it => it.readings == 0) {
    :absent
  } else if effect.amount() > 0 {
    :charged
  } else {
    verdict_with_others(months, removals, offers, at, count)
  }

  Finding { tallies, effect, verdict }
}

// So a burst that has no traffic is never also charged.
proof fn no_readings_lift_nothing(month: Month, at: Size, counted: Tally) {
  require counted.is_true(month, at)
  claim counted.readings > 0 or month.billed_less(at) == month.billed()
}

fn tally(month: Month, at: Size) -> Tally {
  require at < month.bursts.size
  claim result.is_true(month, at)

  burst = month.bursts[at]
  Tally {
    readings: month.ranked.by_time.count(reading => burst.share_of(reading) > 0),
    thrown_away: month.ranked.discarded().count(reading => burst.share_of(reading) > 0),
  }
}

fn verdict_with_others(
  months: [Month],
  removals: [Removals],
  offers: [Offer],
  at: Size,
  count: Size,
) -> Verdict {
  proved require at < count and stand_for(removals, months, count)
  claim result is :shared | :free | :free_alone
  claim result.is_true_with_others(months, offers, at, count)

  tries = if count <= 1 + spikes_always_settled(months.size) {
    1 << spikes_always_settled(months.size)
  } else {
    rows = removals.sum(month => month.rows.size)
    search_limit * min(months.size, months_searched) / (count * rows)
  }

  match look_for_cost(removals, offers, at, count, tries) {
    :costs_without(gone) => {
      prove saves(months, offers, at, gone)
      :shared
    }
    :never_costs => :free
    :too_many_choices => :free_alone
  }
}

fn billed_less(month: Month, at: Size) -> Megabits {
  require at < month.bursts.size
  claim result == month.billed_less(at) and result <= month.billed()

  burst = month.bursts[at]
  billed_if(month, month.ranked.by_time.map(reading => reading.height - burst.share_of(reading)))
}

fn billed_daily(month: Month) -> Megabits {
  claim result == month.billed_daily() and result <= month.billed()

  billed_if(month, month.ranked.by_time.map(reading => reading.daily))
}

// The billed reading if the month's readings fall to `heights`.
fn billed_if(month: Month, heights: [Megabits]) -> Megabits {
  proved require heights.size == month.ranked.by_time.size
  proved require every at, height in heights { height <= month.ranked.by_time[at].height }
  claim result == billed_at(heights) and result <= month.billed()

  lower = billed_height(heights)
  proof less_traffic_never_bills_more(
    heights,
    month.ranked.by_time.map(reading => reading.height),
    discard_count(heights.size),
    lower,
    month.billed(),
  )
  lower
}

// The cheapest offer is picked again without the traffic. Otherwise a backup would look free inside
// a large commitment that's only needed because of it.
fn effect_of(months: [Month], offers: [Offer], lower: [Megabits]) -> Effect {
  proved require lower.size == months.size
  proved require every at, month in months { lower[at] <= month.billed() }
  claim result.is_fall_to(lower, months, offers)

  billed = months.map(month => month.ranked.billed().height)
  proof less_traffic_never_owes_more(offers, lower, billed)
  Effect {
    lifts: List.filled_by(months.size, at => billed[at] - lower[at]),
    cost: cost_between(offers, lower, billed),
  }
}

fn cost_between(offers: [Offer], lower: [Megabits], higher: [Megabits]) -> Cents? {
  (try lowest_total(offers, higher)) - (try lowest_total(offers, lower))
}

// Until there are prices, a burst is judged by the billed readings alone.
fn Effect.amount(self) -> Int { @cost else @lifts.sum() }
