// The 1st is a Friday.
const january = YearMonth { year: 2027, month: 1 }

const smooth = Daily {
  quiet: 100,
  weekday_peak: 500,
  weekend_peak: 300,
  busiest_at: 20 * 60,
  variation: 0,
}

fn rate_on(day: Int, hour: Int) -> Int {
  smooth.by_reading(january)[(day - 1) * 288 + hour * 12] / 300
}

test "traffic peaks at the busiest time, and is quietest twelve hours away" {
  expect [8, 14, 20].map(hour => rate_on(5, hour)) == [100, 300, 500]
}

test "Saturday and Sunday have the weekend's peak" {
  expect [1, 2, 3, 4, 9].map(day => rate_on(day, 20)) == [500, 300, 300, 500, 300]
}

test "the small hours belong to the evening before" {
  expect rate_on(2, 2) == 300
  expect rate_on(4, 2) == 200
}

test "variation reaches both sides, and stays within its percentage" {
  flat = Daily { ..smooth, quiet: 1000, weekday_peak: 1000, weekend_peak: 1000, variation: 10 }
  rates = flat.by_reading(january).map(sent => sent / 300)
  expect rates.all(rate => 900 <= rate <= 1100)
  expect rates.any(rate => rate < 930) and rates.any(rate => rate > 1070)
  expect flat.by_reading(january) == flat.by_reading(january)
}

test "the smooth curve stays between the quietest rate and the peaks" (
  daily: Daily,
  day: u8,
  minute: MinuteOfDay,
) {
  lowest = min(daily.quiet, min(daily.weekday_peak, daily.weekend_peak))
  highest = max(daily.quiet, max(daily.weekday_peak, daily.weekend_peak))
  expect lowest <= daily.rate_at(day, minute) <= highest
}
