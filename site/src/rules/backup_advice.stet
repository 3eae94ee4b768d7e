// Which advice on the backup is due. The summary and the map both draw it from this.
import ./backup { Backup, Schedule }
import ./backup_window { BackupWindow }
import ./fault { Fault, can_offer, faults_of, main_fault }
import ./offer { Cents }
import ./survey { Priced }

// It's `pending` while the map is being made, and `unbeaten` if the owner's schedule should stay.
pub type Advice = cannot_finish | pending | unbeaten | change_to(schedule: Schedule, reason: Reason)

// A fault is only the reason if no money is saved. There's no `extra` until there are prices.
pub type Reason = saves(amount: Int) | mends(fault: Fault, extra: Cents?)

// Whether any schedule can be run, inside any window.
fn can_finish(largest: Backup, window: BackupWindow?) -> Bool {
  claim result == any schedule: Schedule { can_offer(schedule, largest, window) }

  if window is some(allowed) { return allowed.fit(largest) is not none }
  prove can_offer(Schedule { start: 0, speed: largest.top_speed }, largest, window)
    == largest.can_run_at(largest.top_speed)
  largest.can_run_at(largest.top_speed)
}

// `amount_now` is for the owner's own schedule, in the same unit as the suggestion's amount.
pub fn advice_for(
  largest: Backup,
  window: BackupWindow?,
  suggestion: Priced?,
  amount_now: Int,
  has_prices: Bool,
) -> Advice {
  spec is_possible = any schedule: Schedule { can_offer(schedule, largest, window) }
  spec is_sound = largest.gigabytes == 0 or can_offer(largest.schedule, largest, window)
  claim match result {
    :cannot_finish => not is_possible
    :pending => is_possible and suggestion is none
    :unbeaten => is_possible and is_sound and suggestion is some(it) and it.amount >= amount_now
    :change_to(schedule, reason) => is_possible
      and suggestion is some(it)
      and schedule == it.schedule
      and match reason {
        :saves(amount) => amount > 0 and amount == amount_now - it.amount
        :mends(fault, extra) => faults_of(largest, window).has(fault)
          and if has_prices {
            extra == it.amount - amount_now and it.amount >= amount_now
          } else {
            extra is none
          }
      }
  }

  if not can_finish(largest, window) { return :cannot_finish }
  best = suggestion else return :pending
  saving = amount_now - best.amount
  if main_fault(faults_of(largest, window)) is some(fault) {
    if not has_prices { return :change_to(best.schedule, :mends(fault, none)) }
    if saving <= 0 { return :change_to(best.schedule, :mends(fault, -saving)) }
  }

  if saving > 0 { :change_to(best.schedule, :saves(saving)) } else { :unbeaten }
}
