part of shared_cost

proof fn floor_holds(
  month: Removals,
  burst: Size,
  fewer: [Bool],
  more: [Bool],
  shortest: Megabits,
) {
  require removes_no_more(fewer, more) and moves(month, burst, fewer)

  spec (fewer_too, more_too) = (fewer.with_item_at(burst, true), more.with_item_at(burst, true))

  require every row in month.rows {
    if row.has(burst) { shortest <= row.left(more_too) }
  }

  claim max(month.billed(more_too), shortest) <= month.billed(fewer_too)

  removing_more_bills_less(month, fewer_too, more_too)
  one_of_its_rows_crosses(month, burst, fewer)
}

proof fn ceiling_holds(
  month: Removals,
  burst: Size,
  fewer: [Bool],
  more: [Bool],
  tallest: Megabits,
) {
  require removes_no_more(fewer, more) and moves(month, burst, more)
  require every row in month.rows {
    if row.has(burst) { row.left(fewer) <= tallest }
  }

  claim month.billed(more) <= min(month.billed(fewer), tallest)

  removing_more_bills_less(month, fewer, more)
  one_of_its_rows_crosses(month, burst, more)
}

proof fn removing_more_bills_less(month: Removals, fewer: [Bool], more: [Bool]) {
  require removes_no_more(fewer, more)
  claim every row in month.rows { row.left(more) <= row.left(fewer) }
  claim month.billed(more) <= month.billed(fewer)
}

// More than the discarded number of rows reach the higher reading, and no more than that number
// pass the lower one without the burst. So one row is in the first group and not the second.
proof fn one_of_its_rows_crosses(month: Removals, burst: Size, gone: [Bool]) {
  require moves(month, burst, gone)

  spec also_gone = gone.with_item_at(burst, true)
  spec (lower, higher) = (month.billed(also_gone), month.billed(gone))
  claim any row in month.rows {
    row.has(burst) and row.left(also_gone) <= lower and higher <= row.left(gone)
  }

  prove every row in month.rows { row.has(burst) or row.left(also_gone) == row.left(gone) }
  prove month.rows.count(row => row.left(also_gone) > lower) <= month.skipped
  counts_overlap(month.rows, row => row.left(gone) >= higher, row => row.left(also_gone) <= lower)
}

proof fn no_cost_is_missed(search: Search, full: Probe, empty: Probe, gone: [Bool]) {
  require search.is_true(full) and search.is_true(empty)
  require removes_no_more(full.gone, gone) and removes_no_more(gone, empty.gone)
  claim if search.costs(gone) {
    any at in 0..search.months.size {
      could_cost_in(search.offers, full.reaches, empty.reaches, at)
    }
  }
}
