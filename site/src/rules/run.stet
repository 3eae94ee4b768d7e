// One run of a spike, as one month sees it.
import ./term { max_months }
import ./units { Mbps, Megabits, minutes_per_reading }

pub type Minutes = Int where 1 <= it <= 44_640, "Enter a whole number from 1 to 44,640."

// Minutes count from the start of the month, so a run that began before it starts below zero.
pub type Start = Int where -44_640 < it < 44_640

pub data Run { start: Start, minutes: Minutes, rate: Mbps }

// All of one spike's runs that reach into the month.
pub type Runs = List<Run> where it.size <= max_months

pub spec fn Run.sent_in_minute(self, minute: Int) -> Megabits {
  if @start <= minute < @start + @minutes { @rate * 60 } else { 0 }
}

// Its rate for as much of its length as comes between the month's start and the minute `end`.
pub spec fn Run.sent_before(self, end: Int) -> Megabits {
  @rate * 60 * max(min(@start + @minutes, end) - max(@start, 0), 0)
}

// What the run adds to one reading of the month. It may only cover a part of that reading.
pub fn Run.sent_in(self, reading: Size) -> Megabits {
  claim 0 <= result <= @rate * 300
  claim result == [0, 1, 2, 3, 4].sum(minute => @sent_in_minute(reading * 5 + minute))
  claim result == @sent_before(reading * 5 + 5) - @sent_before(reading * 5)

  reading_start = reading * minutes_per_reading
  overlap = min(@start + @minutes, reading_start + minutes_per_reading) - max(@start, reading_start)
  max(overlap, 0) * 60 * @rate
}

pub proof fn a_reading_is_five_minutes(runs: [Run], reading: Size) {
  claim runs.sum(run => run.sent_in(reading))
    == [0, 1, 2, 3, 4].sum(minute => runs.sum(run => run.sent_in_minute(reading * 5 + minute)))
}

pub fn Run.add_to(self, edit heights: [Megabits]) {
  claim every at, height in heights { height == (old heights)[at] + @sent_in(at) }

  end = min((@start + @minutes).ceil_div(minutes_per_reading), heights.size)
  for at in max(@start, 0) / minutes_per_reading..end { heights[at] += @sent_in(at) }
}

test "a run fills the readings that it covers, and parts of those at its ends" {
  run = Run { start: 1443, minutes: 8, rate: 100 }
  expect [287, 288, 289, 290, 291].map(at => run.sent_in(at)) == [0, 12_000, 30_000, 6000, 0]
}

test "a run that began before the month sends what's left of it" {
  run = Run { start: -60, minutes: 67, rate: 100 }
  expect [0, 1, 2].map(at => run.sent_in(at)) == [30_000, 12_000, 0]
}
