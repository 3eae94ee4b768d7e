// Ordinary traffic, which rises to a peak once a day and falls to its quietest twelve hours later.
import json { Json }
import random
import time { YearMonth }
import ./calendar
import ./units {
  Mbps, Megabits, MinuteOfDay, minutes_per_day, minutes_per_reading, readings_per_day,
  seconds_per_reading,
}

const half_day = 720

pub type Variation = Int where 0 <= it <= 50, "Enter a whole number from 0 to 50."

// `variation` is the most that a reading strays from the smooth curve, in percent.
pub data Daily is Json {
  quiet: Mbps,
  weekday_peak: Mbps,
  weekend_peak: Mbps,
  busiest_at: MinuteOfDay,
  variation: Variation,
}

// The month is the only seed, so a change to anything else is measured against the same traffic.
pub fn Daily.by_reading(self, month: YearMonth) -> List<Megabits> {
  claim result.size == calendar.reading_count(month)
  claim every sent in result { sent >= 0 }
  claim every at, sent in result { @follows_curve(month, at, sent) }

  var chance = random.new(month.year * 12 + month.month)
  var sent = List<Megabits>()
  first_weekday = month.first_day().weekday()

  // Half of the variation lasts all day, and the other half changes at each reading.
  reach = @variation * 5
  for day in 0..calendar.day_count(month) {
    invariant sent.size == day * readings_per_day and every it in sent { it >= 0 }
    invariant every at, it in sent { @follows_curve(month, at, it) }

    day_drift = chance.between(-reach, reach)
    for reading in 0..readings_per_day {
      smooth = @rate_at(first_weekday + day, reading * minutes_per_reading)
      per_thousand = 1000 + day_drift + chance.between(-reach, reach)
      sent.push((smooth * per_thousand + 500) / 1000 * seconds_per_reading)
    }
  }

  sent
}

// A reading is within the variation of the curve, before it's rounded to a whole Mbps.
spec fn Daily.follows_curve(self, month: YearMonth, at: Int, sent: Megabits) -> Bool {
  smooth = @rate_at(month.first_day().weekday() + at / 288, at % 288 * 5) * 300
  reach = smooth * @variation + 150 * 100
  smooth * 100 - reach <= sent * 100 <= smooth * 100 + reach
}

// The smooth curve, in whole Mbps. A minute follows the peak that's nearest to it, even on another
// day, so that the curve doesn't jump at midnight on Friday. `day` counts from a Monday, which
// is 1.
fn Daily.rate_at(self, day: Int, minute: Int) -> Mbps {
  claim min(@quiet, min(@weekday_peak, @weekend_peak))
    <= result
    <= max(@quiet, max(@weekday_peak, @weekend_peak))

  since_quietest = minute - @busiest_at + half_day
  peak_day = day + since_quietest.floor_div(minutes_per_day)
  peak = if peak_day.floor_mod(7) is 6 | 0 { @weekend_peak } else { @weekday_peak }
  climbed = half_day - (since_quietest.floor_mod(minutes_per_day) - half_day).abs()
  ease(@quiet, peak, climbed)
}

// An S-shaped climb that takes half a day. It's a cubic, and not a cosine, so that every browser
// gets the very same readings.
fn ease(from: Mbps, to: Mbps, climbed: Int) -> Int {
  proved require 0 <= climbed <= half_day
  claim min(from, to) <= result <= max(from, to)

  whole = half_day * half_day * half_day
  part = climbed * climbed * (3 * half_day - 2 * climbed)
  (from * (whole - part) + to * part + whole / 2) / whole
}
