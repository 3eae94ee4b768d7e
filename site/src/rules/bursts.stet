// Which bursts are free. Each is judged by billing the month again without it.
import ./burst { Burst }
import ./offer { Cents, Offer, less_traffic_never_owes_more, lowest_total, owed }
import ./percentile { billed_height, discard_count, height_after, less_traffic_never_bills_more }
import ./ranking { Ranking }
import ./removals { Removals, billed_without }
import ./shared_cost { look_for_cost }
import ./run { Runs }
import ./units { Megabits }

// What some traffic adds to the billed reading, and to the cheapest bill if there are any offers.
pub data Effect { lift: Megabits, cost: Cents? }

// Every verdict is settled with this many spikes, since all choices of the others can be tried.
pub const spikes_always_settled = 7

// With more spikes, the searches share this many rows, counting each again at every try.
const search_limit = 3_000_000

// Removing a burst alone saves nothing unless it's `charged`. It's `shared` if it would save
// something once some others were gone, and `free` if it never would. It's `free_alone` if there
// were too many choices of the others to tell which.
pub type Verdict = absent | free | free_alone | shared | charged

// `thrown_away` is how many of the burst's `readings` are discarded.
pub data Finding { burst: Burst, readings: Int, thrown_away: Int, effect: Effect, verdict: Verdict }

pub data Findings { each: List<Finding>, together: Effect }

// Whether the effect is all that changes if the month's readings fall to `heights`.
pub spec fn Effect.is_fall_to(self, heights: [Megabits], ranked: Ranking, offers: [Offer]) -> Bool {
  billed = ranked.billed().height
  without = height_after(heights, discard_count(ranked.by_time.size))
  saving = owed(offers, [billed]) - owed(offers, [without])
  @lift == billed - without
    and @lift >= 0
    and saving >= 0
    and (@cost else @lift) == saving
    and (@cost is none) == offers.is_empty()
}

pub spec fn Finding.is_true_alone(self, ranked: Ranking, offers: [Offer]) -> Bool {
  without = ranked.by_time.map(reading => reading.height - @burst.share_of(reading))
  @effect.is_fall_to(without, ranked, offers)
    and @readings == ranked.by_time.count(reading => @burst.share_of(reading) > 0)
    and @thrown_away == ranked.discarded().count(reading => @burst.share_of(reading) > 0)
    and (@verdict is :absent) == (@readings == 0)
    and (@verdict is :charged) == ((@effect.cost else @effect.lift) > 0)
}

// Whether removing the burst at `at` lowers the bill of a month that has lost those in `gone`.
pub spec fn saves(
  ranked: Ranking,
  bursts: [Burst],
  offers: [Offer],
  at: Int,
  gone: [Bool],
) -> Bool {
  0 <= at < gone.size
    and gone.size == bursts.size
    and owed(offers, [billed_without(ranked.by_time, bursts, gone.with_item_at(at, true))])
      < owed(offers, [billed_without(ranked.by_time, bursts, gone)])
}

pub spec fn Verdict.is_true_with_others(
  self,
  ranked: Ranking,
  bursts: [Burst],
  offers: [Offer],
  at: Int,
) -> Bool {
  match self {
    :shared => any gone: List<Bool> { saves(ranked, bursts, offers, at, gone) }
    :free => every gone: List<Bool> { not saves(ranked, bursts, offers, at, gone) }
    :free_alone => bursts.size > 1 + spikes_always_settled
    :absent | :charged => true
  }
}

pub fn judge(ranked: Ranking, spikes: [Runs], offers: [Offer]) -> Findings {
  spec judged = [Burst.backup] + spikes.map(spike => Burst.spike(spike))
  claim result.each.map(it => it.burst) == judged
  claim every found in result.each { found.is_true_alone(ranked, offers) }
  claim every at, found in result.each {
    found.verdict.is_true_with_others(ranked, judged, offers, at)
  }

  claim result.together.is_fall_to(ranked.by_time.map(reading => reading.daily), ranked, offers)

  bursts = [Burst.backup] + spikes.map(spike => Burst.spike(spike))
  month = Removals(ranked.by_time, bursts)
  Findings {
    each: List.filled_by(bursts.size, at => finding(ranked, month, bursts, offers, at)),
    together: effect_of(ranked, offers, ranked.by_time.map(reading => reading.daily)),
  }
}

fn finding(
  ranked: Ranking,
  month: Removals,
  bursts: [Burst],
  offers: [Offer],
  at: Size,
) -> Finding {
  proved require at < bursts.size and month.stands_for(ranked.by_time, bursts)
  claim result.burst == bursts[at] and result.is_true_alone(ranked, offers)
  claim result.verdict.is_true_with_others(ranked, bursts, offers, at)

  burst = bursts[at]
  readings = ranked.by_time.count(reading => burst.share_of(reading) > 0)
  effect = effect_of(
    ranked,
    offers,
    ranked.by_time.map(reading => reading.height - burst.share_of(reading)),
  )
  verdict: Verdict = if readings == 0 {
    :absent
  } else if effect.amount() > 0 {
    :charged
  } else {
    verdict_with_others(ranked, month, bursts, offers, at)
  }

  thrown_away = ranked.discarded().count(reading => burst.share_of(reading) > 0)
  Finding { burst, readings, thrown_away, effect, verdict }
}

fn verdict_with_others(
  ranked: Ranking,
  month: Removals,
  bursts: [Burst],
  offers: [Offer],
  at: Size,
) -> Verdict {
  proved require at < bursts.size and month.stands_for(ranked.by_time, bursts)
  claim result is :shared | :free | :free_alone
  claim result.is_true_with_others(ranked, bursts, offers, at)

  tries = if bursts.size <= 1 + spikes_always_settled {
    1 << spikes_always_settled
  } else {
    search_limit / (bursts.size * month.rows.size)
  }

  match look_for_cost(month, offers, at, tries) {
    :costs_without(gone) => {
      prove saves(ranked, bursts, offers, at, gone)
      :shared
    }
    :never_costs => :free
    :too_many_choices => :free_alone
  }
}

// The cheapest offer is picked again without the traffic. Otherwise a backup would look free inside
// a large commitment that's only needed because of it.
fn effect_of(ranked: Ranking, offers: [Offer], heights: [Megabits]) -> Effect {
  proved require heights.size == ranked.by_time.size
  proved require every at, height in heights { height <= ranked.by_time[at].height }
  claim result.is_fall_to(heights, ranked, offers)

  billed = ranked.billed().height
  without = billed_height(heights)
  proof less_traffic_never_bills_more(
    heights,
    ranked.by_time.map(reading => reading.height),
    discard_count(heights.size),
    without,
    billed,
  )
  proof less_traffic_never_owes_more(offers, [without], [billed])
  Effect { lift: billed - without, cost: cost_between(offers, without, billed) }
}

fn cost_between(offers: [Offer], lower: Megabits, higher: Megabits) -> Cents? {
  (try lowest_total(offers, [higher])) - (try lowest_total(offers, [lower]))
}

// Until there are prices, a burst is judged by the billed reading alone.
fn Effect.amount(self) -> Int { @cost else @lift }
