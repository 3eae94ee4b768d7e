import ../helpers { april }
import ./plan { Plan }

fn findings(plan: Plan) -> Findings {
  judge(Ranking(plan.traffic.readings()), plan.traffic.spikes, plan.offers)
}

// April with no backup, and a spike of 400 Mbps for each length, five days apart.
fn with_spikes(lengths: [Int]) -> Plan {
  var plan = april()
  plan.traffic.backup.gigabytes = 0
  plan.traffic.spikes = List.filled_by(lengths.size, at => {
    Spike { name: "Spike", day: 1 + 5 * at, start: 0, minutes: lengths[at], rate: 400 }
  })

  plan
}

fn verdicts(plan: Plan) -> List<Verdict> { findings(plan).each.map(it => it.verdict) }

test "a long backup is charged, and a short spike on top of it is free" {
  [backup, sale] = findings(april()).each else panic("there are two bursts")
  expect (backup.readings, backup.thrown_away, backup.verdict) == (720, 426, :charged)
  expect backup.effect == Effect { lift: 400 * 300, cost: 30_000 }
  expect (sale.readings, sale.thrown_away, sale.verdict) == (12, 12, :free)
}

test "a spike is free for thirty-six hours, and not a minute more" {
  expect verdicts(with_spikes([36 * 60])) == [:absent, :free]
  expect verdicts(with_spikes([36 * 60 + 1])) == [:absent, :charged]
}

test "spikes that only cost money together aren't called free" {
  expect verdicts(with_spikes([1200, 1200])) == [:absent, :charged, :charged]
  expect verdicts(with_spikes([1200, 1200, 1200])) == [:absent, :shared, :shared, :shared]
  expect findings(with_spikes([1200, 1200, 1200])).together.cost == 30_000
}

test "a burst is free under a commitment that would be the cheapest anyway" {
  expect verdicts(Plan { ..april(), offers: [april().offers[2]] }) == [:free, :free]
}

test "with no offers, a burst is charged if it lifts the billed reading" {
  expect verdicts(Plan { ..april(), offers: [] }) == [:charged, :free]
}
