// The plan that's saved in the browser, and the month and the bill that follow from it.
import storage
import time
import ./rules/backup { Backup }
import ./rules/daily { Daily }
import ./rules/offer { Offer, cheapest }
import ./rules/plan { Plan, example }
import ./rules/ranking { Ranking }

var this_month = time.date(Clock.now()).year_month()

live store = storage.slot("plan", example(@this_month))

pub live traffic = @store.value.traffic
pub live offers = @store.value.offers
pub live month = @traffic.month
pub live ranked = Ranking(@traffic.readings())
pub live billed = @ranked.billed()
pub live chosen_at = cheapest(@offers, @billed.height)
pub live chosen: Offer? = @chosen_at.map(at => @offers[at])

pub fn change(make_change: pure fn(edit Plan)) { @store.change(make_change) }

pub fn change_daily(make_change: pure fn(edit Daily)) {
  change(it => make_change(edit it.traffic.daily))
}

pub fn change_backup(make_change: pure fn(edit Backup)) {
  change(it => make_change(edit it.traffic.backup))
}

pub fn step_month(months: Int) {
  next = @month.plus_months(months) else return
  change(it => it.traffic.month = next)
}
