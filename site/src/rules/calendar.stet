// A billing month, in UTC. No day gains or loses an hour, so each has the same number of readings.
import time { Date, YearMonth }
import ./units { readings_per_day }

pub type DayCount = Int where 28 <= it <= 31

pub fn day_count(month: YearMonth) -> DayCount {
  spec is_leap_year = month.year % 4 == 0 and (month.year % 100 != 0 or month.year % 400 == 0)
  claim result == match month.month {
    4 | 6 | 9 | 11 => 30
    2 => if is_leap_year { 29 } else { 28 }
    else => 31
  }

  time.days_in_month(month.year, month.month)
}

pub fn reading_count(month: YearMonth) -> Size {
  claim result * 5 == day_count(month) * 24 * 60

  day_count(month) * readings_per_day
}

// The date on which a reading begins.
pub fn date_of(month: YearMonth, reading: Int) -> Date {
  month.first_day().with_day(reading / readings_per_day + 1)
}

expect reading_count(YearMonth { year: 2027, month: 1 }) == 8928
expect reading_count(YearMonth { year: 2027, month: 2 }) == 8064
expect reading_count(YearMonth { year: 2028, month: 2 }) == 8352
expect reading_count(YearMonth { year: 2100, month: 2 }) == 8064
expect reading_count(YearMonth { year: 2027, month: 4 }) == 8640

expect "{date_of(YearMonth { year: 2027, month: 1 }, 287)}" == "2027-01-01"
expect "{date_of(YearMonth { year: 2027, month: 1 }, 288)}" == "2027-01-02"
