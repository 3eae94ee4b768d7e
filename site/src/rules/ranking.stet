// A month's readings in both of the orders that the page shows, and the one that's billed.
import ./percentile { comes_after, discard_count, height_after }
import ./month { Reading }

// Of two readings that are equally tall, the earlier ranks first.
pub type Ranking { pub readonly by_time: List<Reading>, pub readonly by_height: List<Reading> }
  claim @by_height.size > 0 and is_permutation(@by_height, @by_time)
  claim every later in 0..@by_height.size {
    every earlier in 0..later { @by_height[earlier].height >= @by_height[later].height }
  }

pub fn Ranking.new(take readings: List<Reading>) -> Ranking {
  require readings.size > 0
  claim result.by_time == old readings

  Ranking { by_height: readings.sorted_by(reading => -reading.height), by_time: readings }
}

pub fn Ranking.discarded(self) -> [Reading] {
  claim result.size == discard_count(@by_time.size)

  // They're the month's own readings, and none that's kept is taller than any of them.
  spec kept = @by_height[result.size..]
  claim is_permutation(result + kept, @by_time)
  claim every gone in result {
    every other in kept { gone.height >= other.height }
  }

  // Whatever is taller than the billed reading goes, and nothing that's shorter does.
  claim every reading in @by_time { result.has(reading) or reading.height <= @billed().height }
  claim every gone in result { gone.height >= @billed().height }

  @by_height[..discard_count(@by_height.size)]
}

pub fn Ranking.billed(self) -> Reading {
  spec heights = @by_time.map(reading => reading.height)
  claim @by_time.has(result)
  claim comes_after(heights, discard_count(heights.size), result.height)
  claim result.height == height_after(heights, discard_count(heights.size))

  @by_height[discard_count(@by_height.size)]
}

// The tallest reading has rank 1.
pub fn Ranking.rank_of(self, reading: Reading) -> Int {
  claim 1 <= result <= @by_height.size and @by_height[result - 1].at == reading.at

  position = @by_height.find_where(other => other.at == reading.at)
  1 + (position else panic("the reading is from another month"))
}

pub type Standing = thrown_away | billed | covered

pub fn Ranking.standing_of(self, rank: Int) -> Standing {
  claim (result is :thrown_away) == (rank <= @discarded().size)
  claim (result is :billed) == (rank == @discarded().size + 1)
  claim if result is :billed { @by_height[rank - 1] == @billed() }

  discarded = discard_count(@by_height.size)
  if rank <= discarded { :thrown_away } else if rank == discarded + 1 { :billed } else { :covered }
}
