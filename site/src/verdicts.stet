// The bursts' verdicts. A long term takes a while to judge, so they follow the plan.
import ./background { in_background }
import ./rules/bursts { Findings, judge, months_to_judge }
import ./rules/plan { Plan }
import ./state

pub data Judged { plan: Plan, findings: Findings }

pub var latest: Judged? = none

// No verdict depends on the backup's window, so changing that doesn't judge them again.
live to_judge = Plan { ..state.plan, window: none }

pub live is_out_of_date = @latest?.plan != @to_judge

task keep_judging {
  run while @is_out_of_date
  restart on @to_judge

  plan = copy @to_judge
  findings =
    await in_background(plan.traffic.term, () => judge(months_to_judge(plan.traffic), plan.offers))
  @latest = Judged { plan, findings }
}
