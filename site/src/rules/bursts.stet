// Which bursts are free. Each is judged by billing the month again without it.
import ./burst { Burst }
import ./offer { Cents, Offer, less_traffic_never_owes_more, lowest_cost, owed }
import ./percentile { billed_height, discard_count, height_after, less_traffic_never_bills_more }
import ./ranking { Ranking }
import ./spike { Spike }
import ./units { Megabits }

// What some traffic adds to the billed reading, and to the cheapest bill if there are any offers.
pub data Effect { lift: Megabits, cost: Cents? }

// A burst is `shared` if removing it alone saves nothing, but only because other bursts would hold
// the bill up in its place.
pub type Verdict = absent | free | shared | charged

// `thrown_away` is how many of the burst's `readings` are discarded.
pub data Finding { burst: Burst, readings: Int, thrown_away: Int, effect: Effect, verdict: Verdict }

pub data Findings { each: List<Finding>, together: Effect }

// Whether the effect is all that changes if the month's readings fall to `heights`.
pub spec fn Effect.is_fall_to(self, heights: [Megabits], ranked: Ranking, offers: [Offer]) -> Bool {
  billed = ranked.billed().height
  without = height_after(heights, discard_count(ranked.by_time.size))
  saving = owed(offers, billed) - owed(offers, without)
  @lift == billed - without
    and @lift >= 0
    and saving >= 0
    and (@cost else @lift) == saving
    and (@cost is none) == offers.is_empty()
}

pub spec fn Finding.is_true_alone(self, ranked: Ranking, offers: [Offer]) -> Bool {
  without = ranked.by_time.map(reading => reading.height - @burst.share_of(reading))
  @effect.is_fall_to(without, ranked, offers)
    and @readings == ranked.by_time.count(reading => @burst.share_of(reading) > 0)
    and @thrown_away == ranked.discarded().count(reading => @burst.share_of(reading) > 0)
    and (@verdict is :absent) == (@readings == 0)
    and (@verdict is :charged) == ((@effect.cost else @effect.lift) > 0)
}

pub fn judge(ranked: Ranking, spikes: [Spike], offers: [Offer]) -> Findings {
  claim result.each.map(it => it.burst) == [Burst.backup] + spikes.map(spike => Burst.spike(spike))
  claim every found in result.each { found.is_true_alone(ranked, offers) }
  claim result.together.is_fall_to(ranked.by_time.map(reading => reading.daily), ranked, offers)

  bursts = [Burst.backup] + spikes.map(spike => Burst.spike(spike))
  effects = bursts.map(
    burst => effect_of(
      ranked,
      offers,
      ranked.by_time.map(reading => reading.height - burst.share_of(reading)),
    )
  )
  together = effect_of(ranked, offers, ranked.by_time.map(reading => reading.daily))
  has_shared_cost = together.amount() > effects.sum(effect => effect.amount())
  Findings { each: bursts.map(burst => finding(ranked, offers, burst, has_shared_cost)), together }
}

fn finding(ranked: Ranking, offers: [Offer], burst: Burst, has_shared_cost: Bool) -> Finding {
  claim result.burst == burst and result.is_true_alone(ranked, offers)

  effect = effect_of(
    ranked,
    offers,
    ranked.by_time.map(reading => reading.height - burst.share_of(reading)),
  )
  covered = ranked.by_time.filter(reading => burst.share_of(reading) > 0)
  line = ranked.billed().height
  reaches_line = covered.any(reading => reading.height >= line)
  Finding {
    burst,
    readings: covered.size,
    thrown_away: ranked.discarded().count(reading => burst.share_of(reading) > 0),
    effect,
    verdict: verdict_for(covered.size > 0, effect.amount() > 0, has_shared_cost and reaches_line),
  }
}

table verdict_for(happens: Bool, costs_alone: Bool, costs_with_others: Bool) -> Verdict {
  false | _     | _     => :absent
  true  | true  | _     => :charged
  true  | false | true  => :shared
  true  | false | false => :free
}

// The cheapest offer is picked again without the traffic. Otherwise a backup would look free inside
// a large commitment that's only needed because of it.
fn effect_of(ranked: Ranking, offers: [Offer], heights: [Megabits]) -> Effect {
  proved require heights.size == ranked.by_time.size
  proved require every at, height in heights { height <= ranked.by_time[at].height }
  claim result.is_fall_to(heights, ranked, offers)

  billed = ranked.billed().height
  without = billed_height(heights)
  proof less_traffic_never_bills_more(
    heights,
    ranked.by_time.map(reading => reading.height),
    discard_count(heights.size),
    without,
    billed,
  )
  proof less_traffic_never_owes_more(offers, without, billed)
  Effect { lift: billed - without, cost: cost_between(offers, without, billed) }
}

fn cost_between(offers: [Offer], lower: Megabits, higher: Megabits) -> Cents? {
  (try lowest_cost(offers, higher)) - (try lowest_cost(offers, lower))
}

// Until there are prices, a burst is judged by the billed reading alone.
fn Effect.amount(self) -> Int { @cost else @lift }
