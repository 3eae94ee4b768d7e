// The run of months that a commitment is signed for.
import json { Json }
import time { YearMonth }
import ./calendar

pub const max_months = 36

pub type MonthCount = Int where 1 <= it <= max_months, "Enter a whole number from 1 to 36."

// The calendar ends with the year 9999, so a term does too.
pub data Term is Json { first: YearMonth, length: MonthCount }
  where first.year * 12 + first.month + length - 1 <= 9999 * 12 + 12

pub fn Term.starting(first: YearMonth, length: MonthCount) -> Term? {
  if first.year * 12 + first.month + length - 1 > 9999 * 12 + 12 { return none }
  Term { first, length }
}

pub fn Term.is_one_month(self) -> Bool { @length == 1 }

// `at` is a month's place in the term, from 0.
pub fn Term.month(self, at: Size) -> YearMonth {
  require at < @length
  claim @first.months_until(result) == at

  @first.plus_months(at) else panic("a term ends within the calendar")
}

// A place that the term is too short for gives way to the first.
pub fn Term.place_or_first(self, at: Size) -> Size {
  if at < @length { at } else { 0 }
}

pub fn Term.months(self) -> List<YearMonth> {
  claim result.size == @length
  claim every at, month in result { @first.months_until(month) == at }

  List.filled_by(@length, at => @month(at))
}

pub spec fn minutes_in(months: [YearMonth]) -> Int {
  months.sum(month => calendar.day_count(month) * 24 * 60)
}

test "a term runs on over the new year, and not past the calendar's end" {
  term = Term { first: YearMonth { year: 2027, month: 11 }, length: 3 }
  expect term.months().map(it => "{it}") == ["2027-11", "2027-12", "2028-01"]

  november = YearMonth { year: 9999, month: 11 }
  expect Term.starting(november, 2) is not none and Term.starting(november, 3) is none
}
