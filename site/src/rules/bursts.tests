import random
import ../helpers { april, busy_april, with_spikes }
import ./offer { Euros }
import ./plan { Plan, example }
import ./run { Run, Runs }
import ./month { Reading }

fn findings(plan: Plan) -> Findings { judge(months_to_judge(plan.traffic), plan.offers) }

fn verdicts(plan: Plan) -> List<Verdict> { findings(plan).each.map(it => it.verdict) }

test "a long backup is charged, and a short spike on top of it is free" {
  [backup, sale] = findings(april()).each else panic("there are two bursts")
  expect (backup.tallies, backup.verdict) == ([Tally { readings: 720, thrown_away: 426 }], :charged)
  expect backup.effect == Effect { lifts: [400 * 300], cost: 30_000 }
  expect (sale.tallies, sale.verdict) == ([Tally { readings: 12, thrown_away: 12 }], :free)
}

test "a spike is free for thirty-six hours, and not a minute more" {
  expect verdicts(with_spikes([36 * 60])) == [:absent, :free]
  expect verdicts(with_spikes([36 * 60 + 1])) == [:absent, :charged]
}

test "spikes that only cost money together aren't called free" {
  expect verdicts(with_spikes([1200, 1200])) == [:absent, :charged, :charged]
  expect verdicts(with_spikes([1200, 1200, 1200])) == [:absent, :shared, :shared, :shared]
  expect findings(with_spikes([1200, 1200, 1200])).together.cost == 30_000
}

test "a burst is free under a commitment that would be the cheapest anyway" {
  expect verdicts(Plan { ..april(), offers: [april().offers[2]] }) == [:free, :free]
}

test "with no offers, a burst is charged if it lifts the billed reading" {
  expect verdicts(Plan { ..april(), offers: [] }) == [:charged, :free]
}

test "a spike that changes no bill, whichever others are removed, is free" {
  var plan = with_spikes([1200, 1200, 1200, 5])
  plan.traffic.spikes[3].when = :monthly(20)
  expect verdicts(plan) == [:absent, :shared, :shared, :shared, :free]
}

test "a short spike is shared if it would use up the last free reading" {
  // With just one long spike left, 240 + 192 readings are free and 240 + 193 aren't.
  expect verdicts(with_spikes([1200, 1200, 1200, 960]))[4] == :free
  expect verdicts(with_spikes([1200, 1200, 1200, 965]))[4] == :shared
}

test "a spike is shared even though another is charged for more than both" {
  // The backup adds €300 to the bill by itself. Without it, the spike would add €100.
  spike = Spike { name: "Long", when: :monthly(1), start: 0, minutes: 10_000, rate: 50 }
  var plan = april()
  plan.traffic.spikes = [spike]
  expect verdicts(plan) == [:charged, :shared]
}

test "a spike that stays below the daily traffic's billed reading is free" {
  var plan = april()
  plan.traffic.daily.weekday_peak = 300
  plan.traffic.spikes = [
    Spike { name: "Quiet", when: :monthly(1), start: 180, minutes: 5, rate: 50 },
  ]
  expect verdicts(plan) == [:charged, :free]
}

test "with seven spikes every verdict is settled, and with twenty one may not be" {
  // Four spikes of ten hours are too many, and three leave plenty of room for the short one.
  expect verdicts(with_spikes(List.filled(6, 600) + [5]))[1..]
    == List.filled(6, Verdict.shared) + [Verdict.free]

  // Here it takes eleven of the nineteen, and there are 92,378 ways to pick ten.
  expect verdicts(with_spikes(List.filled(19, 200) + [5]))[1..]
    == List.filled(19, Verdict.shared) + [Verdict.free_alone]
}

test "twenty ordinary spikes are all settled within the search's limit" {
  var plan = busy_april()
  plan.traffic.spikes = List.filled_by(20, at => Spike {
    name: "Spike",
    when: :monthly(1 + at * 7 % 29),
    start: at * 317 % 1440,
    minutes: 10 + at * 53 % 300,
    rate: 300 + at * 131 % 700,
  })

  found = verdicts(plan)
  expect found.has(:free) and found.has(:shared) and not found.has(:free_alone)
}

test "a longer term settles every verdict with five spikes, or with four beyond a year" {
  set_time_limit(120s)
  (months, spikes) = each((12, 5), (13, 4))

  // Three spikes of 16 hours are too many in any month, and two leave room for the short one.
  var plan = with_spikes(List.filled(spikes - 1, 960) + [5])
  plan.traffic.term.length = months
  others: Verdict = if spikes == 4 { :charged } else { :shared }
  expect verdicts(plan)[1..] == List.filled(spikes - 1, others) + [Verdict.free]
}

test "twenty ordinary one-off spikes in a growing year are all settled" {
  set_time_limit(120s)
  var plan = example(april().traffic.term.first)
  plan.traffic.spikes = List.filled_by(20, at => Spike {
    name: "Spike",
    when: :once(plan.traffic.term.month(at * 5 % 12).first_day().with_day(1 + at * 7 % 28)),
    start: at * 317 % 1440,
    minutes: 10 + at * 53 % 300,
    rate: 300 + at * 131 % 700,
  })

  found = verdicts(plan)
  expect found.has(:free) and found.has(:shared) and not found.has(:free_alone)
}

// A month of just 100 readings, so that five are thrown away and every choice can be billed.
type Small = Int where 0 <= it <= 7
type Hundredth = Int where 0 <= it < 100
data Bump { first: Hundredth, length: Small, rate: Small }
type Bumps = List<Bump> where it.size <= 5

fn Bump.at(self, reading: Int) -> Megabits {
  if @first % 24 <= reading <= @first % 24 + @length { @rate * 50 * 300 } else { 0 }
}

fn Bump.runs(self) -> Runs {
  [Run { start: @first % 24 * 5, minutes: (@length + 1) * 5, rate: @rate * 50 }]
}

// The billed reading when only the bumps whose bits are set in `kept` happen.
fn billed_with_bumps(daily: [Megabits], bumps: [Bump], kept: Int) -> Megabits {
  var heights: List<Megabits> = daily
  for which, bump in bumps {
    if ((kept >> which) & 1) == 0 { continue }
    for at in 0..100 { heights[at] += bump.at(at) }
  }

  heights.sorted()[94]
}

// `months` has the same number of bumps for each month, of which the first is the backup.
fn check_against_every_choice(months: [List<Bump>], slope: Small, offers: [Offer]) {
  daily = List.filled_by(100, at => (100 + at * 7 % 20 * slope) * 300)
  judged = months.map(bumps => Month {
    ranked: Ranking(List.filled_by(100, at => {
      Reading(at, daily[at], bumps[0].at(at), bumps[1..].sum(it => it.at(at)))
    })),
    bursts: [Burst.backup] + bumps[1..].map(bump => Burst.spike(bump.runs())),
  })

  all = (1 << months[0].size) - 1
  totals = List.filled_by(all + 1, kept => {
    billed = months.map(bumps => billed_with_bumps(daily, bumps, kept))
    offers.map(it => it.setup_fee.units + billed.sum(reading => it.bill(reading))).min()
      else billed.sum()
  })

  for which, found in judge(judged, offers).each {
    savings = List.filled_by(all + 1, kept => totals[kept] - totals[kept & ~(1 << which)])
    expect found.effect.amount() == savings[all]
    if months.all(bumps => bumps[which].rate == 0) {
      expect found.verdict == :absent
    } else if savings[all] > 0 {
      expect found.verdict == :charged
    } else if savings.any(saving => saving > 0) {
      expect found.verdict == :shared
    } else {
      expect found.verdict == :free
    }
  }
}

test "verdicts match trying every choice of the other bursts" (
  backup: Bump,
  others: Bumps,
  slope: Small,
  offer_count: Small,
) {
  check_against_every_choice([[backup] + others], slope, april().offers[..offer_count % 4])
}

test "over several months too, with setup fees" (seed: u32, slope: Small, offer_count: Small) {
  var rng = random.new(seed), offers = april().offers, months = List<List<Bump>>()
  for edit offer in offers { offer.setup_fee = Euros.units(rng.below(3) * 10_000) }
  count = rng.between(2, 6)
  for _ in 0..rng.between(2, 4) {
    months.push(List.filled_by(count, _ => {
      Bump { first: rng.below(100), length: rng.below(8), rate: rng.below(8) * rng.below(2) }
    }))
  }

  check_against_every_choice(months, slope, offers[..offer_count % 4])
}
