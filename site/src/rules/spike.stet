// A burst of traffic that happens once, such as a customer's sale or a migration.
import json { Json }
import time { YearMonth }
import ./calendar
import ./units { Mbps, Megabits, MinuteOfDay, Name, minutes_per_day, minutes_per_reading }

pub type Minutes = Int where 1 <= it <= 44_640, "Enter a whole number from 1 to 44,640."

// `rate` comes on top of all other traffic.
pub data Spike is Json {
  name: Name,
  day: time.Day,
  start: MinuteOfDay,
  minutes: Minutes,
  rate: Mbps,
}

// Minutes count from the start of the month.
pub spec fn Spike.first_minute(self) -> Int { (@day - 1) * 24 * 60 + @start }

pub spec fn Spike.sent_in_minute(self, minute: Int) -> Megabits {
  if @first_minute() <= minute < @first_minute() + @minutes { @rate * 60 } else { 0 }
}

// Its rate for its length, or for as much of that as comes before the minute `end`.
pub spec fn Spike.sent_before(self, end: Int) -> Megabits {
  @rate * 60 * min(@minutes, max(end - @first_minute(), 0))
}

// How long it runs on after the month's end. It doesn't run at all in a month that lacks its day.
pub fn Spike.overrun(self, month: YearMonth) -> Minutes? {
  spec end = calendar.day_count(month) * 24 * 60
  claim (result is not none) == (@first_minute() < end < @first_minute() + @minutes)
  claim if result is some(minutes) { end + minutes == @first_minute() + @minutes }

  days_left = calendar.day_count(month) - @day + 1
  if days_left <= 0 { return none }
  Minutes.of(@start + @minutes - days_left * minutes_per_day)
}

// What the spike adds to one reading of the month. It may only cover a part of that reading.
pub fn Spike.sent_in(self, reading: Size) -> Megabits {
  claim 0 <= result <= @rate * 300
  claim result == [0, 1, 2, 3, 4].sum(minute => @sent_in_minute(reading * 5 + minute))
  claim result == @sent_before(reading * 5 + 5) - @sent_before(reading * 5)

  start = (@day - 1) * minutes_per_day + @start
  reading_start = reading * minutes_per_reading
  overlap = min(start + @minutes, reading_start + minutes_per_reading) - max(start, reading_start)
  max(overlap, 0) * 60 * @rate
}

test "a spike fills the readings that it covers, and parts of those at its ends" {
  spike = Spike { name: "Sale", day: 2, start: 3, minutes: 8, rate: 100 }
  expect [287, 288, 289, 290, 291].map(at => spike.sent_in(at)) == [0, 12_000, 30_000, 6000, 0]
}
