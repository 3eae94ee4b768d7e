// How the page writes its quantities. It's in Irish English, whatever the browser's language.
import time { Date, YearMonth }
import ./rules/backup { Backup }
import ./rules/backup_window { BackupWindow }
import ./rules/calendar
import ./rules/offer { Cents, ExcessPrice, FineEuros }
import ./rules/units { Megabits, minutes_per_day, minutes_per_reading, seconds_per_reading }

const weekdays: [Str; 7] = ["Mon", "Tue", "Wed", "Thu", "Fri", "Sat", "Sun"]

// A reading as a number of Mbps. Most are whole, and the rest get two decimals.
pub fn mbps(reading: Megabits) -> Text {
  if reading % seconds_per_reading == 0 { return (reading / seconds_per_reading).with_commas() }
  hundredths((reading * 100 + seconds_per_reading / 2) / seconds_per_reading)
}

pub fn rate(reading: Megabits) -> Text { "{mbps(reading)} Mbps" }

pub fn euros(amount: Cents) -> Text { "€{hundredths(amount)}" }

// Two decimals, or as many more as it needs.
pub fn price(amount: ExcessPrice) -> Text {
  rest = amount.units % 100
  more = if rest == 0 { "" } else if rest % 10 == 0 { "{rest / 10}" } else { rest.zero_pad(2) }
  euros(amount.units / 100) + more
}

// The same as it's typed, with no euro sign and no commas.
pub fn plain_price(amount: ExcessPrice) -> Text { price(amount).replace("€", "").replace(",", "") }

fn hundredths(count: Int) -> Text { "{(count / 100).with_commas()}.{(count % 100).zero_pad(2)}" }

pub fn clock(minute: Int) -> Text {
  of_day = minute % minutes_per_day
  "{(of_day / 60).zero_pad(2)}:{(of_day % 60).zero_pad(2)}"
}

pub fn duration(minutes: Int) -> Text {
  if minutes < 60 { return "{minutes} min" }
  hours = "{(minutes / 60).with_commas()} h"
  if minutes % 60 == 0 { hours } else { "{hours} {minutes % 60} min" }
}

pub fn month(shown: YearMonth) -> Text { "{time.month_names[shown.month - 1]} {shown.year}" }

pub fn short_month(shown: YearMonth) -> Text {
  "{time.month_names[shown.month - 1].first_bytes(3)} {shown.year}"
}

pub fn date(day: Date) -> Text {
  "{weekdays[day.weekday() - 1]} {day.day} {time.month_names[day.month - 1].first_bytes(3)}"
}

// When a reading begins.
pub fn moment(within: YearMonth, reading: Int) -> Text {
  "{date(calendar.date_of(within, reading))}, {clock(reading * minutes_per_reading)}"
}

pub fn cannot_finish(backup: Backup, window: BackupWindow?) -> Text {
  if window is some(allowed) {
    return "The backup can't finish inside its window at {backup.top_speed.with_commas()} Mbps. "
      + "Finishing inside it needs {allowed.speed_needed(backup).with_commas()} Mbps."
  }

  "The backup can't finish within a day at {backup.top_speed.with_commas()} Mbps. "
    + "Finishing within a day needs {backup.slowest_speed().with_commas()} Mbps."
}

pub fn hours(window: BackupWindow) -> Text { "{clock(window.opens)} to {clock(window.closes)}" }

// Why the largest backup is outside the window, as the end of a sentence.
pub fn outside(window: BackupWindow, largest: Backup, does_vary: Bool) -> Text {
  reason = if not window.is_open_at(largest.schedule.start) {
    "it starts while that's closed"
  } else if does_vary {
    "it runs past the closing when the backup is {largest.gigabytes.with_commas()} GB"
  } else {
    "it runs past the closing"
  }

  "outside the window of {hours(window)}, since {reason}"
}

expect [0, 1, 299, 300, 450_000].map(it => mbps(it)) == ["0", "0.00", "1.00", "1", "1,500"]
expect [5, 123_450].map(it => euros(it)) == ["€0.05", "€1,234.50"]

expect [price(0), price(0.5), price(0.085), price(0.0001), price(1234.5678)]
  == ["€0.00", "€0.50", "€0.085", "€0.0001", "€1,234.5678"]

expect [0, 605, 1445].map(it => clock(it)) == ["00:00", "10:05", "00:05"]
expect [59, 60, 2230].map(it => duration(it)) == ["59 min", "1 h", "37 h 10 min"]
expect moment(YearMonth { year: 2027, month: 1 }, 2 * 288 + 13) == "Sun 3 Jan, 01:05"

test "a price reads back from the way that it's typed" (amount: ExcessPrice) {
  expect FineEuros.read(plain_price(amount)) == amount
}
