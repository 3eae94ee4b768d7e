part of shared_cost

proof fn floor_holds(
  month: Removals,
  burst: Size,
  fewer: [Bool],
  more: [Bool],
  shortest: Megabits,
) {
  require removes_no_more(fewer, more) and moves(month, burst, fewer)

  spec (fewer_too, more_too) = (fewer.with_item_at(burst, true), more.with_item_at(burst, true))

  require every row in month.rows {
    if row.has(burst) { shortest <= row.left(more_too) }
  }

  claim max(month.billed_spec(more_too), shortest) <= month.billed_spec(fewer_too)

  removing_more_bills_less(month, fewer_too, more_too)
  one_of_its_rows_crosses(month, burst, fewer)
}

proof fn ceiling_holds(
  month: Removals,
  burst: Size,
  fewer: [Bool],
  more: [Bool],
  tallest: Megabits,
) {
  require removes_no_more(fewer, more) and moves(month, burst, more)
  require every row in month.rows {
    if row.has(burst) { row.left(fewer) <= tallest }
  }

  claim month.billed_spec(more) <= min(month.billed_spec(fewer), tallest)

  removing_more_bills_less(month, fewer, more)
  one_of_its_rows_crosses(month, burst, more)
}

proof fn removing_more_bills_less(month: Removals, fewer: [Bool], more: [Bool]) {
  require removes_no_more(fewer, more)
  claim every row in month.rows { row.left(more) <= row.left(fewer) }
  claim month.billed_spec(more) <= month.billed_spec(fewer)
}

// More than the discarded number of rows reach the higher reading, and no more than that number
// pass the lower one without the burst. So one row is in the first group and not the second.
proof fn one_of_its_rows_crosses(month: Removals, burst: Size, gone: [Bool]) {
  require moves(month, burst, gone)

  spec also_gone = gone.with_item_at(burst, true)
  spec (lower, higher) = (month.billed_spec(also_gone), month.billed_spec(gone))
  claim any row in month.rows {
    row.has(burst) and row.left(also_gone) <= lower and higher <= row.left(gone)
  }

  prove every row in month.rows { row.has(burst) or row.left(also_gone) == row.left(gone) }
  prove month.rows.count(row => row.left(also_gone) > lower) <= month.skipped
  counts_overlap(month.rows, row => row.left(gone) >= higher, row => row.left(also_gone) <= lower)
}

// Where `could_cost` says no, the burst costs nothing under any choice between the two probes.
proof fn no_cost_is_missed(search: Search, full: Probe, empty: Probe, gone: [Bool]) {
  require search.is_true(full) and search.is_true(empty)
  require removes_no_more(full.gone, gone) and removes_no_more(gone, empty.gone)
  require every at in 0..full.reaches.size {
    not could_cost_in(search.offers, full.reaches, empty.reaches, at)
  }

  claim not search.costs(gone)

  spec lower = billed_in_each(search.months, gone.with_item_at(search.burst, true))
  spec higher = billed_in_each(search.months, gone)
  prove every at, month in search.months {
    is_within(full.reaches[at], empty.reaches[at], lower[at], higher[at])
  } by {
    month_is_within(
      month,
      search.burst,
      full.gone,
      gone,
      empty.gone,
      full.reaches[at],
      empty.reaches[at],
    )
  }

  nothing_within_costs(search.offers, full.reaches, empty.reaches, lower, higher)
}

// Whether a month's billed readings without the burst and with it are as two reaches allow.
spec fn is_within(full: Reach, empty: Reach, lower: Megabits, higher: Megabits) -> Bool {
  empty.without <= lower <= higher <= full.billed
    and (lower == higher or (empty.floor <= lower and higher <= full.ceiling))
}

proof fn month_is_within(
  month: Removals,
  burst: Size,
  fewer: [Bool],
  gone: [Bool],
  more: [Bool],
  full: Reach,
  empty: Reach,
) {
  require full.is_true(month, burst, fewer) and empty.is_true(month, burst, more)
  require removes_no_more(fewer, gone) and removes_no_more(gone, more)
  claim is_within(
    full,
    empty,
    month.billed_spec(gone.with_item_at(burst, true)),
    month.billed_spec(gone),
  )

  removing_more_bills_less(month, fewer, gone)
  removing_more_bills_less(month, gone, gone.with_item_at(burst, true))
  removing_more_bills_less(month, gone.with_item_at(burst, true), more.with_item_at(burst, true))
}

proof fn nothing_within_costs(
  offers: [Offer],
  full: [Reach],
  empty: [Reach],
  lower: [Megabits],
  higher: [Megabits],
) {
  require full.size == empty.size and lower.size == full.size and higher.size == full.size
  require every at in 0..full.size { is_within(full[at], empty[at], lower[at], higher[at]) }
  require every at in 0..full.size { not could_cost_in(offers, full, empty, at) }
  claim owed(offers, higher) <= owed(offers, lower)

  if not offers.is_empty() {
    prove every offer in offers { owed(offers, higher) <= offer.total_spec(lower) } by {
      if offer.total_spec(lower) < owed(offers, higher) {
        prove every at in 0..full.size {
          offer.bill_spec(higher[at]) <= offer.bill_spec(lower[at])
        } by {
          no_bill_rises(offers, offer, full, empty, lower, higher, at)
        }
      }
    }
  }
}

// An offer that would save money passes `could_cost_in`'s test of totals in any month that moves.
// So it must fail the other test, and bill that month alike from its floor to its ceiling.
proof fn no_bill_rises(
  offers: [Offer],
  offer: Offer,
  full: [Reach],
  empty: [Reach],
  lower: [Megabits],
  higher: [Megabits],
  at: Int,
) {
  require full.size == empty.size and lower.size == full.size and higher.size == full.size
  require every i in 0..full.size { is_within(full[i], empty[i], lower[i], higher[i]) }
  require 0 <= at < full.size and not could_cost_in(offers, full, empty, at)
  require offers.has(offer) and offer.total_spec(lower) < owed(offers, higher)
  claim offer.bill_spec(higher[at]) <= offer.bill_spec(lower[at])

  if lower[at] < higher[at] {
    spec least = empty.map(it => it.without).with_item_at(at, empty[at].floor)
    spec most = full.map(it => it.billed).with_item_at(at, full[at].ceiling)
    prove is_never_taller(least, lower) and is_never_taller(higher, most)
    less_traffic_never_totals_more(offer, least, lower)
    less_traffic_never_owes_more(offers, higher, most)
    prove offer.bill_spec(full[at].ceiling) <= offer.bill_spec(empty[at].floor)
  }
}
