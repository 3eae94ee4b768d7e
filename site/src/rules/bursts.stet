// Which bursts are free. Each is judged by billing the month again without it.
import ./offer { Cents, Offer, lowest_cost }
import ./percentile { billed_height }
import ./ranking { Ranking }
import ./spike { Spike }
import ./traffic { Reading }
import ./units { Megabits }

pub type Burst = backup | spike(Spike)

// What some traffic adds to the billed reading, and to the cheapest bill if there are any offers.
pub data Effect { lift: Megabits, cost: Cents? }

// A burst is `shared` if removing it alone saves nothing, but only because other bursts would hold
// the bill up in its place.
pub type Verdict = absent | free | shared | charged

// `thrown_away` is how many of the burst's `readings` are discarded.
pub data Finding { burst: Burst, readings: Int, thrown_away: Int, effect: Effect, verdict: Verdict }

pub data Findings { each: List<Finding>, together: Effect }

pub fn judge(ranked: Ranking, spikes: [Spike], offers: [Offer]) -> Findings {
  bursts = [Burst.backup] + spikes.map(spike => Burst.spike(spike))
  effects = bursts.map(burst => effect_of(ranked, offers, reading => burst.share_of(reading)))
  together = effect_of(ranked, offers, reading => reading.backup + reading.spikes)
  has_shared_cost = together.amount() > effects.sum(effect => effect.amount())
  Findings {
    each: List.filled_by(
      bursts.size,
      at => finding(ranked, bursts[at], effects[at], has_shared_cost),
    ),
    together,
  }
}

fn finding(ranked: Ranking, burst: Burst, effect: Effect, has_shared_cost: Bool) -> Finding {
  covered = ranked.by_time.filter(reading => burst.share_of(reading) > 0)
  line = ranked.billed().height
  reaches_line = covered.any(reading => reading.height >= line)
  Finding {
    burst,
    readings: covered.size,
    thrown_away: ranked.discarded().count(reading => burst.share_of(reading) > 0),
    effect,
    verdict: verdict_for(covered.size > 0, effect.amount() > 0, has_shared_cost and reaches_line),
  }
}

table verdict_for(happens: Bool, costs_alone: Bool, costs_with_others: Bool) -> Verdict {
  false | _     | _     => :absent
  true  | true  | _     => :charged
  true  | false | true  => :shared
  true  | false | false => :free
}

fn Burst.share_of(self, reading: Reading) -> Megabits {
  match self {
    :backup => reading.backup
    :spike(spike) => spike.sent_in(reading.at)
  }
}

// The cheapest offer is picked again without the traffic. Otherwise a backup would look free inside
// a large commitment that's only needed because of it.
fn effect_of(ranked: Ranking, offers: [Offer], share_of: fn(Reading) -> Megabits) -> Effect {
  billed = ranked.billed().height
  without = billed_height(ranked.by_time.map(reading => reading.height - share_of(reading)))
  Effect { lift: billed - without, cost: cost_between(offers, without, billed) }
}

fn cost_between(offers: [Offer], lower: Megabits, higher: Megabits) -> Cents? {
  (try lowest_cost(offers, higher)) - (try lowest_cost(offers, lower))
}

// Until there are prices, a burst is judged by the billed reading alone.
fn Effect.amount(self) -> Int { @cost else @lift }
