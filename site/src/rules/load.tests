import ../helpers { billed_by_sorting, from_april }
import ./spike { Spike }

test "each month is billed as sorting it alone would, on any schedule" {
  schedule = Schedule { start: each(0, 899), speed: each(1, 700) }
  var plan = from_april(12)
  plan.traffic.daily.weekday_peak = 900
  plan.traffic.daily.variation = 20
  plan.traffic.spikes.push(Spike {
    name: "Long",
    when: :monthly(31),
    start: 0,
    minutes: 4000,
    rate: 300,
  })

  loads = loads_of(plan.traffic)
  plan.traffic.backup.schedule = schedule
  expect billed_on(loads, schedule) == billed_by_sorting(plan)
}
