import ../helpers { april, busy_april, billed_by_sorting, with_bursts_removed }
import ./plan { Plan }

fn removals_for(plan: Plan) -> Removals {
  month = plan.traffic.in_month(0)
  Removals(month.readings(), [Burst.backup] + month.spikes.map(it => Burst.spike(it)))
}

test "each choice of bursts is billed as the month would be with those deleted" {
  plan = busy_april()
  gone = [each(false, true), each(false, true), each(false, true), each(false, true)]
  expect removals_for(plan).billed(gone) == billed_by_sorting(with_bursts_removed(plan, gone))[0]
}

test "a reading that no burst lifts above the daily traffic's bill has no row" {
  // The backup and the sale cover 726 readings, and 433 rows stand for the rest.
  removals = removals_for(april())
  expect removals.rows.size == 726 + 433
  expect [[false, true], [true, false]].map(gone => removals.billed(gone) / 300) == [500, 100]
}
