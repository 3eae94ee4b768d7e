// Bills a month quickly without any choice of its bursts. A choice is a list called `gone`, which
// is true for each burst that's removed.
import ./burst { Burst }
import ./percentile {
  billed_height, comes_after, discard_count, height_after, less_traffic_never_bills_more,
  tallest_after,
}
import ./month { Reading }
import ./units { Megabits }

part proofs/removals

// The billed reading, worked out from the whole month.
pub spec fn billed_without(readings: [Reading], bursts: [Burst], gone: [Bool]) -> Megabits {
  heights = readings.map(reading => height_without(reading, bursts, gone))
  height_after(heights, discard_count(readings.size))
}

pub spec fn height_without(reading: Reading, bursts: [Burst], gone: [Bool]) -> Megabits {
  reading.height - range_list(0, bursts.size)
    .sum(at => if gone.get(at) == true { bursts[at].share_of(reading) } else { 0 })
}

// What the burst at one position adds to a reading.
pub data Part { burst: Size, sent: Megabits } where sent > 0

pub data Row { height: Megabits, parts: List<Part> }

pub fn Row.has(self, burst: Size) -> Bool { @parts.any(part => part.burst == burst) }

// What's left of the row once the bursts are gone. `without` works out the same for the code.
pub spec fn Row.left(self, gone: [Bool]) -> Megabits {
  @height - @parts.sum(part => if gone.get(part.burst) == true { part.sent } else { 0 })
}

pub fn Row.without(self, gone: [Bool]) -> Megabits {
  claim result == @left(gone)

  @height - @parts.sum(part => if gone[part.burst] { part.sent } else { 0 })
}

// Most readings are too low to be billed under any choice, so they have no row. `weights` has what
// each burst adds to the rows.
pub type Removals {
  pub readonly rows: List<Row>,
  pub readonly skipped: Size,
  pub readonly weights: List<Megabits>,
}
  claim @skipped < @rows.size

pub spec fn Removals.stands_for(self, readings: [Reading], bursts: [Burst]) -> Bool {
  @weights.size == bursts.size
    and every gone: List<Bool> { @billed_spec(gone) == billed_without(readings, bursts, gone) }
}

// The billed reading under that choice, which `billed` finds more quickly.
pub spec fn Removals.billed_spec(self, gone: [Bool]) -> Megabits {
  height_after(@rows.map(row => row.left(gone)), @skipped)
}

pub fn Removals.billed(self, gone: [Bool]) -> Megabits {
  claim result == @billed_spec(gone)

  heights = @rows.map(row => row.without(gone))
  prove heights == @rows.map(row => row.left(gone))
  billed = tallest_after(heights, @skipped)
  proof less_traffic_never_bills_more(heights, heights, @skipped, billed, @billed_spec(gone))
  billed
}

pub fn Removals.new(readings: [Reading], bursts: [Burst]) -> Removals {
  require readings.size > 0
  claim result.stands_for(readings, bursts)

  all_rows = readings.map(reading => row_for(reading, bursts))
  everything = List.filled(bursts.size, true)
  floor = billed_height(all_rows.map(row => row.without(everything)))
  skipped = discard_count(readings.size)

  // No choice bills less than `floor`, so these stand for all the readings that are no taller.
  padding = List.filled(skipped + 1, Row { height: floor, parts: [] })
  spec padded = padding
  rows = all_rows.filter(row => row.height > floor) + padding
  prove every gone: List<Bool> {
    height_after(rows.map(row => row.left(gone)), skipped) == billed_without(readings, bursts, gone)
  } by {
    prove all_rows.map(row => row.left(gone))
      == readings.map(reading => height_without(reading, bursts, gone))

    less_traffic_never_bills_more(
      all_rows.map(row => row.left(everything)),
      all_rows.map(row => row.left(gone)),
      skipped,
      floor,
      height_after(all_rows.map(row => row.left(gone)), skipped),
    )
    low_rows_change_nothing(all_rows, padded, gone, skipped, floor)
  }

  var weights = List.filled(bursts.size, 0)
  for row in rows {
    for part in row.parts { weights[part.burst] += part.sent }
  }

  Removals { rows, skipped, weights }
}

fn row_for(reading: Reading, bursts: [Burst]) -> Row {
  claim result.height == reading.height
  claim every part in result.parts { part.burst < bursts.size }
  claim every gone: List<Bool> { result.left(gone) == height_without(reading, bursts, gone) }

  var parts = List<Part>()
  for at, burst in bursts {
    sent = burst.share_of(reading)
    if sent > 0 { parts.push(Part { burst: at, sent }) }
  }

  Row { height: reading.height, parts }
}
