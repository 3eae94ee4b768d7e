// Bills a month quickly without any choice of its bursts. A choice is a list called `gone`, which
// is true for each burst that's removed.
import ./burst { Burst }
import ./percentile {
  billed_height, comes_after, discard_count, height_after, less_traffic_never_bills_more,
  tallest_after,
}
import ./traffic { Reading }
import ./units { Megabits }

// The billed reading, worked out from the whole month.
pub spec fn billed_without(readings: [Reading], bursts: [Burst], gone: [Bool]) -> Megabits {
  heights = readings.map(reading => height_without(reading, bursts, gone))
  height_after(heights, discard_count(readings.size))
}

pub spec fn height_without(reading: Reading, bursts: [Burst], gone: [Bool]) -> Megabits {
  reading.height - range_list(0, bursts.size)
    .sum(at => if gone.get(at) == true { bursts[at].share_of(reading) } else { 0 })
}

// What the burst at one position adds to a reading.
pub data Part { burst: Size, sent: Megabits } where sent > 0

pub data Row { height: Megabits, parts: List<Part> }

pub fn Row.has(self, burst: Size) -> Bool { @parts.any(part => part.burst == burst) }

pub spec fn Row.left(self, gone: [Bool]) -> Megabits {
  @height - @parts.sum(part => if gone.get(part.burst) == true { part.sent } else { 0 })
}

pub fn Row.without(self, gone: [Bool]) -> Megabits {
  claim result == @left(gone)

  @height - @parts.sum(part => if gone[part.burst] { part.sent } else { 0 })
}

// Most readings are too low to be billed under any choice, so they have no row. `weights` has what
// each burst adds to the rows.
pub type Removals {
  pub readonly rows: List<Row>,
  pub readonly skipped: Size,
  pub readonly weights: List<Megabits>,
}
  claim @skipped < @rows.size

pub spec fn Removals.stands_for(self, readings: [Reading], bursts: [Burst]) -> Bool {
  @weights.size == bursts.size
    and every gone: List<Bool> { @billed(gone) == billed_without(readings, bursts, gone) }
}

pub spec fn Removals.billed(self, gone: [Bool]) -> Megabits {
  height_after(@rows.map(row => row.left(gone)), @skipped)
}

pub fn Removals.bill(self, gone: [Bool]) -> Megabits {
  claim result == @billed(gone)

  heights = @rows.map(row => row.without(gone))
  prove heights == @rows.map(row => row.left(gone))
  billed = tallest_after(heights, @skipped)
  proof less_traffic_never_bills_more(heights, heights, @skipped, billed, @billed(gone))
  proof less_traffic_never_bills_more(heights, heights, @skipped, @billed(gone), billed)
  billed
}

pub fn Removals.new(readings: [Reading], bursts: [Burst]) -> Removals {
  require readings.size > 0
  claim result.stands_for(readings, bursts)

  all_rows = readings.map(reading => row_for(reading, bursts))
  everything = List.filled(bursts.size, true)
  floor = billed_height(all_rows.map(row => row.without(everything)))
  skipped = discard_count(readings.size)

  // No choice bills less than `floor`, so these stand for all the readings that are no taller.
  padding = List.filled(skipped + 1, Row { height: floor, parts: [] })
  spec padded = padding
  rows = all_rows.filter(row => row.height > floor) + padding
  prove every gone: List<Bool> {
    height_after(rows.map(row => row.left(gone)), skipped) == billed_without(readings, bursts, gone)
  } by {
    prove all_rows.map(row => row.left(gone))
      == readings.map(reading => height_without(reading, bursts, gone))
    prove every row in all_rows { row.left(everything) <= row.left(gone) } by {
      removing_more_leaves_less(row, gone, everything)
    }

    less_traffic_never_bills_more(
      all_rows.map(row => row.left(everything)),
      all_rows.map(row => row.left(gone)),
      skipped,
      floor,
      height_after(all_rows.map(row => row.left(gone)), skipped),
    )
    low_rows_change_nothing(all_rows, padded, gone, skipped, floor)
  }

  var weights = List.filled(bursts.size, 0)
  for row in rows {
    for part in row.parts { weights[part.burst] += part.sent }
  }

  Removals { rows, skipped, weights }
}

fn row_for(reading: Reading, bursts: [Burst]) -> Row {
  claim result.height == reading.height
  claim every part in result.parts { part.burst < bursts.size }
  claim every gone: List<Bool> { result.left(gone) == height_without(reading, bursts, gone) }

  var parts = List<Part>()
  for at, burst in bursts {
    invariant every gone: List<Bool> {
      parts.sum(part => if gone.get(part.burst) == true { part.sent } else { 0 })
        == range_list(0, at)
          .sum(i => if gone.get(i) == true { bursts[i].share_of(reading) } else { 0 })
    }

    sent = burst.share_of(reading)
    if sent > 0 { parts.push(Part { burst: at, sent }) }
  }

  Row { height: reading.height, parts }
}

pub proof fn removing_more_leaves_less(row: Row, fewer: [Bool], more: [Bool]) {
  require every part in row.parts {
    if fewer.get(part.burst) == true { more.get(part.burst) == true }
  }

  claim row.left(more) <= row.left(fewer) <= row.height
}

proof fn low_rows_change_nothing(
  rows: [Row],
  padding: [Row],
  gone: [Bool],
  skipped: Size,
  floor: Megabits,
) {
  spec billed = height_after(rows.map(row => row.left(gone)), skipped)

  require skipped < rows.size and floor <= billed
  require padding.size == skipped + 1
    and every row in padding { row.height == floor and row.parts.is_empty() }

  spec tall = rows.filter(row => row.height > floor)
  spec heights = (tall + padding).map(row => row.left(gone))
  claim height_after(heights, skipped) == billed

  prove every row in rows { row.left(gone) <= row.height }
  prove every row in padding { row.left(gone) == floor }
  prove tall.count(row => row.left(gone) > billed) == rows.count(row => row.left(gone) > billed)
  prove if billed > floor {
    tall.count(row => row.left(gone) >= billed) == rows.count(row => row.left(gone) >= billed)
  }

  prove padding.count(row => row.left(gone) > billed) == 0
  prove if billed == floor {
    padding.count(row => row.left(gone) >= billed) == padding.size
  }

  prove comes_after(heights, skipped, billed)
  less_traffic_never_bills_more(heights, heights, skipped, billed, height_after(heights, skipped))
  less_traffic_never_bills_more(heights, heights, skipped, height_after(heights, skipped), billed)
}
