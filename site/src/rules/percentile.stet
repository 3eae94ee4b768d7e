// The billing rule: throw away the top five percent of the readings, and bill the tallest that's
// left.
import ./units { Megabits }

const large_prime = 1_000_000_007

// Only whole readings can be thrown away, so this is the most that fit in five percent.
pub fn discard_count(reading_count: Size) -> Size {
  claim result * 100 <= reading_count * 5 < (result + 1) * 100

  reading_count / 20
}

// Whether `height` comes next once the tallest `skipped` are gone, however ties are broken.
pub spec fn comes_after(heights: [Megabits], skipped: Int, height: Megabits) -> Bool {
  heights.count(it => it > height) <= skipped < heights.count(it => it >= height)
}

// The height that comes next, found the slow way: by taking off the tallest, a layer at a time.
pub spec fn height_after(heights: [Megabits], skipped: Int) -> Megabits {
  claim if 0 <= skipped < heights.size {
    comes_after(heights, skipped, result) and heights.has(result)
  }

  if not (0 <= skipped < heights.size) { return 0 }
  top = tallest(heights)
  layer = heights.count(it => it >= top)
  if skipped < layer { return top }
  height_after(heights.filter(it => it < top), skipped - layer)
}

spec fn tallest(heights: [Megabits]) -> Megabits {
  claim if heights.size > 0 {
    heights.has(result) and every it in heights { it <= result }
  }

  last = heights.last() else return 0
  if heights.size == 1 { last } else { max(tallest(heights[..heights.size - 1]), last) }
}

pub fn billed_height(heights: [Megabits]) -> Megabits {
  require heights.size > 0
  claim heights.has(result)
  claim comes_after(heights, discard_count(heights.size), result)
  claim result == height_after(heights, discard_count(heights.size))

  // The customer is never billed for a height that only the top five percent reached.
  claim heights.count(it => it >= result) * 100 > heights.size * 5

  tallest_after(heights, discard_count(heights.size))
}

// Taking traffic away never raises the billed reading. With the two lists equal, this also shows
// that only one height fits `comes_after`, so every way of finding it agrees.
pub proof fn less_traffic_never_bills_more(
  less: [Megabits],
  more: [Megabits],
  skipped: Int,
  lower: Megabits,
  higher: Megabits,
) {
  require less.size == more.size and every at in 0..less.size { less[at] <= more[at] }
  require comes_after(less, skipped, lower) and comes_after(more, skipped, higher)
  claim lower <= higher
}

// This is quickselect. The search for a better backup schedule bills hundreds of months, and
// sorting each of them would be too slow.
pub fn tallest_after(heights: [Megabits], skipped: Size) -> Megabits {
  require skipped < heights.size
  claim heights.has(result)
  claim comes_after(heights, skipped, result)

  // Traffic repeats daily, so a pivot from the middle could be a bad one every time.
  pivot = heights[large_prime % heights.size]
  taller = heights.filter(it => it > pivot)
  if skipped < taller.size { return tallest_after(taller, skipped) }

  as_tall = heights.count(it => it >= pivot)
  if skipped < as_tall { return pivot }

  height = tallest_after(heights.filter(it => it < pivot), skipped - as_tall)
  proof counts_split(heights, pivot, height)
  height
}

// Whatever is as tall as the pivot also counts as taller than any height below it.
proof fn counts_split(heights: [Megabits], pivot: Megabits, height: Megabits) {
  require height < pivot

  spec shorter = heights.filter(it => it < pivot)
  spec as_tall = heights.count(it => it >= pivot)
  claim heights.count(it => it > height) == as_tall + shorter.count(it => it > height)
  claim heights.count(it => it >= height) == as_tall + shorter.count(it => it >= height)
}
