import ../helpers { billed_by_sorting, from_april }
import ./daily { Daily }
import ./growth { Percent }
import ./spike { Spike }

test "each month is billed as sorting it alone would, on any schedule" {
  schedule = Schedule { start: each(0, 899), speed: each(1, 700) }
  var plan = from_april(12)
  plan.traffic.daily.weekday_peak = 900
  plan.traffic.daily.variation = 20
  (plan.traffic.daily_growth, plan.traffic.backup_growth) = (3.5, -20.0)
  plan.traffic.spikes.push(Spike {
    name: "Long",
    when: :monthly(31),
    start: 0,
    minutes: 4000,
    rate: 300,
  })

  loads = loads_of(plan.traffic)
  plan.traffic.backup.schedule = schedule
  expect billed_on(loads, schedule) == billed_by_sorting(plan)
}

test "daily traffic grows, shrinks and stops at its limit, and the backup's speed doesn't" {
  (rate, growth, expected) = each(
    (100, "0.5", [500, 501, 501, 502]),
    (100, "-20", [500, 480, 464, 451]),
    (300_000, "20", [300_400, 360_400, 400_400, 400_400]),
  )
  var traffic = from_april(4).traffic
  traffic.daily = Daily { ..traffic.daily, quiet: rate, weekday_peak: rate, weekend_peak: rate }
  traffic.daily_growth = Percent.read(growth) else panic("that's a percentage")
  expect billed_on(loads_of(traffic), traffic.backup.schedule) == expected.map(it => it * 300)
}
