// Whether a burst would cost money once some of the others were gone. Twenty others can be removed
// in a million ways, so the search rules out whole ranges of choices, and has a limit.
import ./offer { Offer, amount_owed, less_traffic_never_owes_more, owed }
import ./removals { Removals }
import ./units { Megabits }

part proofs/shared_cost

pub type Answer = costs_without(gone: List<Bool>) | never_costs | too_many_choices

// Whether removing `burst` lowers the bill of a month that has already lost the bursts in `gone`.
pub spec fn would_cost(month: Removals, offers: [Offer], burst: Size, gone: [Bool]) -> Bool {
  burst < gone.size
    and owed(offers, [month.billed(gone.with_item_at(burst, true))])
      < owed(offers, [month.billed(gone)])
}

// `tries` is how many times the search may split the choices in two.
pub fn look_for_cost(month: Removals, offers: [Offer], burst: Size, tries: Size) -> Answer {
  require burst < month.weights.size
  claim match result {
    :costs_without(gone) =>
      gone.size == month.weights.size and would_cost(month, offers, burst, gone)
    :never_costs => every gone: List<Bool> {
      if gone.size == month.weights.size { not would_cost(month, offers, burst, gone) }
    }
    :too_many_choices => tries < pow2(month.weights.size - 1) - 1
  }

  search = Search { month, offers, burst }
  var tries_left = tries
  fullest = search.probe(List.filled(month.weights.size, false))
  emptiest = search.probe(List.filled_by(month.weights.size, at => at != burst))
  prove emptiest.gone == List.filled(month.weights.size, true).with_item_at(burst, false)
  prove emptiest.gone.count(it => it) == month.weights.size - 1
  prove fullest.gone.count(it => it) == 0
  search.between(fullest, emptiest, edit tries_left)
}

data Search { month: read Removals, offers: [Offer], burst: Size }

// One choice of the other bursts. If the burst moves the billed reading under a choice that removes
// less, it's from `floor` or above, and under one that removes more, it's to `ceiling` or below.
data Probe { gone: List<Bool>, costs: Bool, floor: Megabits, ceiling: Megabits }

spec fn removes_no_more(fewer: [Bool], more: [Bool]) -> Bool {
  fewer.size == more.size and every at in 0..fewer.size { not fewer[at] or more[at] }
}

spec fn Search.costs(self, gone: [Bool]) -> Bool { would_cost(@month, @offers, @burst, gone) }

spec fn Search.is_true(self, probe: Probe) -> Bool {
  probe.gone.size == @month.weights.size
    and @burst < @month.weights.size
    and probe.costs == @costs(probe.gone)
    and (every gone: List<Bool> {
      if removes_no_more(gone, probe.gone) and @costs(gone) {
        probe.floor <= @month.billed(gone.with_item_at(@burst, true))
      }
    })
    and every gone: List<Bool> {
      if removes_no_more(probe.gone, gone) and @costs(gone) { @month.billed(gone) <= probe.ceiling }
    }
}

spec fn open_count(fewer: [Bool], more: [Bool]) -> Int {
  more.count(it => it) - fewer.count(it => it)
}

// Looks at every choice that removes all that `full` does, and nothing that `empty` keeps.
fn Search.between(self, full: Probe, empty: Probe, edit tries: Size) -> Answer {
  proved require @is_true(full) and @is_true(empty) and removes_no_more(full.gone, empty.gone)
  spec splits = pow2(open_count(full.gone, empty.gone)) - 1
  claim old tries - tries <= splits
  claim match result {
    :costs_without(gone) => gone.size == @month.weights.size and @costs(gone)
    :never_costs => every gone: List<Bool> {
      if removes_no_more(full.gone, gone) and removes_no_more(gone, empty.gone) { not @costs(gone) }
    }
    :too_many_choices => old tries < splits
  }

  if full.costs { return :costs_without(copy full.gone) }
  if empty.costs { return :costs_without(copy empty.gone) }

  // Any move that the burst makes is between these two, so it's free if they're billed alike.
  if empty.floor >= full.ceiling or @amount(empty.floor) >= @amount(full.ceiling) {
    prove every gone: List<Bool> {
      if removes_no_more(full.gone, gone) and removes_no_more(gone, empty.gone) { not @costs(gone) }
    } by {
      if gone.size == @month.weights.size {
        less_traffic_never_owes_more(
          @offers,
          [empty.floor],
          [@month.billed(gone.with_item_at(@burst, true))],
        )
        less_traffic_never_owes_more(@offers, [@month.billed(gone)], [full.ceiling])
      }
    }

    return :never_costs
  }

  next = @heaviest_open(full.gone, empty.gone) else return :never_costs
  if tries == 0 { return :too_many_choices }
  tries -= 1

  with_next = @probe(with_choice(empty.gone, next, false))
  if with_next.costs { return :costs_without(copy with_next.gone) }

  if_removed = @between(@probe(with_choice(full.gone, next, true)), empty, edit tries)
  if if_removed is not :never_costs { return if_removed }
  @between(full, with_next, edit tries)
}

// Deciding the heaviest burst first narrows the range of bills the most.
fn Search.heaviest_open(self, fewer: [Bool], more: [Bool]) -> Size? {
  proved require removes_no_more(fewer, more) and fewer.size == @month.weights.size
  claim if result is some(at) {
    at < fewer.size and more[at] and not fewer[at]
  } else {
    fewer == more
  }

  var heaviest: Size? = none
  for at, weight in @month.weights {
    if fewer[at] == more[at] { continue }
    if heaviest is some(other) and @month.weights[other] >= weight { continue }
    heaviest = at
  }

  heaviest
}

// A burst only moves the billed reading by lifting a reading of its own from at or below the old
// one to at or above the new one. So its own shortest and tallest readings limit the move too.
fn Search.probe(self, gone: [Bool]) -> Probe {
  proved require gone.size == @month.weights.size and @burst < gone.size
  claim result.gone == gone and @is_true(result)

  also_gone = with_choice(gone, @burst, true)
  (billed, billed_without) = (@month.bill(gone), @month.bill(also_gone))

  // If the burst has no rows, this leaves the floor above the ceiling.
  var shortest = Int.max_value(), tallest = Int.min_value()
  for at, row in @month.rows {
    // These two bound each of the burst's rows so far, which is all that the lemmas below need.
    invariant every done in @month.rows[..at] {
      if done.has(@burst) {
        shortest <= done.left(also_gone) and done.left(gone) <= tallest
      }
    }

    if not row.has(@burst) { continue }
    shortest = min(shortest, row.without(also_gone))
    tallest = max(tallest, row.without(gone))
  }

  prove every fewer: List<Bool> {
    if removes_no_more(fewer, gone) and @costs(fewer) {
      max(billed_without, shortest) <= @month.billed(fewer.with_item_at(@burst, true))
    }
  } by {
    floor_holds(@month, @offers, @burst, fewer, gone, shortest)
  }

  prove every more: List<Bool> {
    if removes_no_more(gone, more) and @costs(more) { @month.billed(more) <= min(billed, tallest) }
  } by {
    ceiling_holds(@month, @offers, @burst, gone, more, tallest)
  }

  Probe {
    gone,
    costs: @amount(billed_without) < @amount(billed),
    floor: max(billed_without, shortest),
    ceiling: min(billed, tallest),
  }
}

fn Search.amount(self, billed: Megabits) -> Int {
  claim result == owed(@offers, [billed])

  amount_owed(@offers, [billed])
}

fn with_choice(gone: [Bool], at: Size, is_gone: Bool) -> List<Bool> {
  require at < gone.size
  claim result == gone.with_item_at(at, is_gone)

  var changed: List<Bool> = gone
  changed[at] = is_gone
  changed
}
