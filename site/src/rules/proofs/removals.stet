part of removals

// A row that's no taller than `floor` never counts as taller than the billed reading. If the floor
// itself is billed, the padding is enough to fill the discarded readings.
proof fn low_rows_change_nothing(
  rows: [Row],
  padding: [Row],
  gone: [Bool],
  skipped: Size,
  floor: Megabits,
) {
  spec billed = height_after(rows.map(row => row.left(gone)), skipped)

  require skipped < rows.size and floor <= billed
  require padding.size == skipped + 1
    and every row in padding { row.height == floor and row.parts.is_empty() }

  spec tall = rows.filter(row => row.height > floor)
  spec heights = (tall + padding).map(row => row.left(gone))
  claim height_after(heights, skipped) == billed

  prove every row in rows { row.left(gone) <= row.height }
  prove every row in padding { row.left(gone) == floor }
  prove if billed > floor {
    tall.count(row => row.left(gone) >= billed) == rows.count(row => row.left(gone) >= billed)
  }

  prove if billed == floor {
    padding.count(row => row.left(gone) >= billed) == padding.size
  }

  prove comes_after(heights, skipped, billed)
  less_traffic_never_bills_more(heights, heights, skipped, billed, height_after(heights, skipped))
  less_traffic_never_bills_more(heights, heights, skipped, height_after(heights, skipped), billed)
}
