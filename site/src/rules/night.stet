// The night's chart, the sliders and the map run from noon to noon, which keeps a night in one
// piece.
import time { YearMonth }
import ./units { MinuteOfDay, minutes_per_day, minutes_per_reading, readings_per_day }

const noon = 720
const tuesday = 2

// The reading at noon on the month's first Tuesday, where an ordinary night's chart can begin.
pub fn first_weeknight(month: YearMonth) -> Int {
  days_before = (tuesday - month.first_day().weekday()).floor_mod(7)
  days_before * readings_per_day + noon / minutes_per_reading
}

pub fn minutes_after_noon(start: MinuteOfDay) -> MinuteOfDay { (start + noon) % minutes_per_day }

pub fn start_after_noon(minutes: Int) -> MinuteOfDay { (minutes + noon).floor_mod(minutes_per_day) }

test "a start time comes back from its place after noon" (start: MinuteOfDay) {
  expect start_after_noon(minutes_after_noon(start)) == start
}
