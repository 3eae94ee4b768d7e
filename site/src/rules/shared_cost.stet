// Whether a burst would cost money once some of the others were gone. Twenty others can be removed
// in a million ways, so the search rules out whole ranges of choices, and has a limit.
import ./offer {
  Offer, amount_owed, is_never_taller, less_traffic_never_owes_more, less_traffic_never_totals_more,
  owed,
}
import ./removals { Removals }
import ./units { Megabits }

part proofs/shared_cost

pub type Answer = costs_without(gone: List<Bool>) | never_costs | too_many_choices

pub spec fn billed_in_each(months: [Removals], gone: [Bool]) -> [Megabits] {
  months.map(month => month.billed_spec(gone))
}

// Whether removing `burst` lowers the total of a term that has already lost the bursts in `gone`.
pub spec fn would_cost(months: [Removals], offers: [Offer], burst: Size, gone: [Bool]) -> Bool {
  burst < gone.size
    and owed(offers, billed_in_each(months, gone.with_item_at(burst, true)))
      < owed(offers, billed_in_each(months, gone))
}

// There are `count` bursts, and `tries` is how many times the search may split the choices in two.
pub fn look_for_cost(
  months: [Removals],
  offers: [Offer],
  burst: Size,
  count: Size,
  tries: Size,
) -> Answer {
  require burst < count
  claim match result {
    :costs_without(gone) => gone.size == count and would_cost(months, offers, burst, gone)
    :never_costs => every gone: List<Bool> {
      if gone.size == count { not would_cost(months, offers, burst, gone) }
    }
    :too_many_choices => tries < pow2(count - 1) - 1
  }

  weights = List.filled_by(count, other => weight_beside(months, burst, other))
  search = Search { months, offers, burst, weights }
  var tries_left = tries
  fullest = search.probe(List.filled(count, false))
  emptiest = search.probe(List.filled_by(count, at => at != burst))
  prove emptiest.gone == List.filled(count, true).with_item_at(burst, false)
  prove emptiest.gone.count(it => it) == count - 1
  prove fullest.gone.count(it => it) == 0
  search.between(fullest, emptiest, edit tries_left)
}

// What `other` adds to the months in which `burst` could matter.
fn weight_beside(months: [Removals], burst: Size, other: Size) -> Megabits {
  months.sum(month => if month.weights[burst] > 0 { month.weights[other] } else { 0 })
}

data Search { months: [Removals], offers: [Offer], burst: Size, weights: [Megabits] }

// One choice of the other bursts, with a reach for each month.
data Probe { gone: List<Bool>, costs: Bool, reaches: List<Reach> }

// A month's billed reading under one choice, with the burst and without it. If the burst moves that
// under a choice that removes less, it's from `floor` or above, and under one that removes more,
// it's to `ceiling` or below.
data Reach { billed: Megabits, without: Megabits, floor: Megabits, ceiling: Megabits }

spec fn removes_no_more(fewer: [Bool], more: [Bool]) -> Bool {
  fewer.size == more.size and every at in 0..fewer.size { not fewer[at] or more[at] }
}

spec fn moves(month: Removals, burst: Size, gone: [Bool]) -> Bool {
  burst < gone.size and month.billed_spec(gone.with_item_at(burst, true)) < month.billed_spec(gone)
}

spec fn Reach.is_true(self, month: Removals, burst: Size, choice: [Bool]) -> Bool {
  burst < choice.size
    and @billed == month.billed_spec(choice)
    and @without == month.billed_spec(choice.with_item_at(burst, true))
    and (every gone: List<Bool> {
      if removes_no_more(gone, choice) and moves(month, burst, gone) {
        @floor <= month.billed_spec(gone.with_item_at(burst, true))
      }
    })
    and every gone: List<Bool> {
      if removes_no_more(choice, gone) and moves(month, burst, gone) {
        month.billed_spec(gone) <= @ceiling
      }
    }
}

spec fn Search.costs(self, gone: [Bool]) -> Bool { would_cost(@months, @offers, @burst, gone) }

spec fn Search.is_true(self, probe: Probe) -> Bool {
  probe.gone.size == @weights.size
    and @burst < @weights.size
    and probe.costs == @costs(probe.gone)
    and probe.reaches.size == @months.size
    and every at, reach in probe.reaches { reach.is_true(@months[at], @burst, probe.gone) }
}

spec fn open_count(fewer: [Bool], more: [Bool]) -> Int {
  more.count(it => it) - fewer.count(it => it)
}

// Looks at every choice that removes all that `full` does, and nothing that `empty` keeps.
fn Search.between(self, full: Probe, empty: Probe, edit tries: Size) -> Answer {
  proved require @is_true(full) and @is_true(empty) and removes_no_more(full.gone, empty.gone)
  spec splits = pow2(open_count(full.gone, empty.gone)) - 1
  claim old tries - tries <= splits
  claim match result {
    :costs_without(gone) => gone.size == @weights.size and @costs(gone)
    :never_costs => every gone: List<Bool> {
      if removes_no_more(full.gone, gone) and removes_no_more(gone, empty.gone) { not @costs(gone) }
    }
    :too_many_choices => old tries < splits
  }

  if full.costs { return :costs_without(copy full.gone) }
  if empty.costs { return :costs_without(copy empty.gone) }

  if not could_cost(@offers, full.reaches, empty.reaches) {
    prove every gone: List<Bool> {
      if removes_no_more(full.gone, gone) and removes_no_more(gone, empty.gone) { not @costs(gone) }
    } by {
      no_cost_is_missed(self, full, empty, gone)
    }

    return :never_costs
  }

  next = @heaviest_open(full.gone, empty.gone) else return :never_costs
  if tries == 0 { return :too_many_choices }
  tries -= 1

  with_next = @probe(replaced_at(empty.gone, next, false))
  if with_next.costs { return :costs_without(copy with_next.gone) }

  if_removed = @between(@probe(replaced_at(full.gone, next, true)), empty, edit tries)
  if if_removed is not :never_costs { return if_removed }
  @between(full, with_next, edit tries)
}

// Deciding the heaviest burst first narrows the range of bills the most.
fn Search.heaviest_open(self, fewer: [Bool], more: [Bool]) -> Size? {
  proved require removes_no_more(fewer, more) and fewer.size == @weights.size
  claim if result is some(at) {
    at < fewer.size and more[at] and not fewer[at]
  } else {
    fewer == more
  }

  var heaviest: Size? = none
  for at, weight in @weights {
    if fewer[at] == more[at] { continue }
    if heaviest is some(other) and @weights[other] >= weight { continue }
    heaviest = at
  }

  heaviest
}

// If the burst costs anything between two choices, take the offer that's cheapest without it. The
// burst raises that offer's bill in some month, by a move between that month's floor and ceiling,
// and the offer's total without the burst beats every total with it.
fn could_cost(offers: [Offer], full: [Reach], empty: [Reach]) -> Bool {
  proved require full.size == empty.size
  claim result or every at in 0..full.size { not could_cost_in(offers, full, empty, at) }

  (lowest, highest) = (empty.map(it => it.without), full.map(it => it.billed))
  for at in 0..full.size {
    (floor, ceiling) = (empty[at].floor, full[at].ceiling)
    if floor >= ceiling { continue }
    if offers.is_empty() { return true }

    least = replaced_at(lowest, at, floor)
    most = amount_owed(offers, replaced_at(highest, at, ceiling))
    if offers.any(it => it.bill(floor) < it.bill(ceiling) and it.total(least) < most) {
      return true
    }
  }

  false
}

spec fn could_cost_in(offers: [Offer], full: [Reach], empty: [Reach], at: Int) -> Bool {
  if not (0 <= at < full.size and full.size == empty.size) { return false }
  (floor, ceiling) = (empty[at].floor, full[at].ceiling)
  least = empty.map(it => it.without).with_item_at(at, floor)
  most = owed(offers, full.map(it => it.billed).with_item_at(at, ceiling))
  floor < ceiling
    and (offers.is_empty() or any offer in offers {
      offer.bill_spec(floor) < offer.bill_spec(ceiling) and offer.total_spec(least) < most
    })
}

fn Search.probe(self, gone: [Bool]) -> Probe {
  proved require gone.size == @weights.size and @burst < gone.size
  claim result.gone == gone and @is_true(result)

  reaches = @months.map(month => reach_in(month, @burst, gone))
  (without, billed) = (reaches.map(it => it.without), reaches.map(it => it.billed))
  Probe { gone, costs: amount_owed(@offers, without) < amount_owed(@offers, billed), reaches }
}

// A burst only moves the billed reading by lifting a reading of its own from at or below the old
// one to at or above the new one. So its own shortest and tallest readings limit the move too.
fn reach_in(month: Removals, burst: Size, gone: [Bool]) -> Reach {
  proved require burst < gone.size
  claim result.is_true(month, burst, gone)

  also_gone = replaced_at(gone, burst, true)
  (billed, without) = (month.billed(gone), month.billed(also_gone))

  // If the burst has no rows, this leaves the floor above the ceiling.
  var shortest = Int.max_value(), tallest = Int.min_value()
  for at, row in month.rows {
    // These two bound each of the burst's rows so far, which is all that the lemmas below need.
    invariant every done in month.rows[..at] {
      if done.has(burst) {
        shortest <= done.left(also_gone) and done.left(gone) <= tallest
      }
    }

    if not row.has(burst) { continue }
    shortest = min(shortest, row.without(also_gone))
    tallest = max(tallest, row.without(gone))
  }

  prove every fewer: List<Bool> {
    if removes_no_more(fewer, gone) and moves(month, burst, fewer) {
      max(without, shortest) <= month.billed_spec(fewer.with_item_at(burst, true))
    }
  } by {
    floor_holds(month, burst, fewer, gone, shortest)
  }

  prove every more: List<Bool> {
    if removes_no_more(gone, more) and moves(month, burst, more) {
      month.billed_spec(more) <= min(billed, tallest)
    }
  } by {
    ceiling_holds(month, burst, gone, more, tallest)
  }

  Reach { billed, without, floor: max(without, shortest), ceiling: min(billed, tallest) }
}

fn replaced_at<T: Equal + Copy + Owned>(items: [T], at: Size, item: T) -> List<T> {
  require at < items.size
  claim result == items.with_item_at(at, item)

  var changed: List<T> = items
  changed[at] = item
  changed
}
