// What can be wrong with a schedule. One serves the whole term, so it goes by the largest backup.
import ./backup { Backup, Schedule }
import ./backup_window { BackupWindow, sends_outside }

pub type Fault = too_fast | over_a_day | outside_window(BackupWindow)

// Whether a schedule may be picked on the map or suggested.
pub fn can_offer(schedule: Schedule, largest: Backup, window: BackupWindow?) -> Bool {
  claim result
    == (largest.can_run_at(schedule.speed)
      and (if window is some(allowed) {
        not sends_outside(Backup { ..largest, schedule }, allowed)
      }))

  if window is some(allowed) and allowed.excludes(largest.rescheduled(schedule)) { return false }
  largest.can_run_at(schedule.speed)
}

// Each fault earns a warning, and they're drawn in this order.
pub fn faults_of(largest: Backup, window: BackupWindow?) -> List<Fault> {
  // The page never leaves the owner on a schedule that it wouldn't offer them.
  claim result.is_empty()
    == (largest.gigabytes == 0 or can_offer(largest.schedule, largest, window))
  claim every fault: Fault {
    result.has(fault) == match fault {
      :too_fast => largest.gigabytes > 0 and largest.schedule.speed > largest.top_speed
      :over_a_day => largest.gigabytes * 8000 > largest.schedule.speed * 24 * 60 * 60
      :outside_window(allowed) => window == allowed and sends_outside(largest, allowed)
    }
  }

  var faults = List<Fault>()
  if largest.is_too_fast() { faults.push(:too_fast) }
  if largest.takes_over_a_day() { faults.push(:over_a_day) }
  if window is some(allowed) and allowed.excludes(largest) { faults.push(:outside_window(allowed)) }
  faults
}

// The one that's given as the reason to change schedule. The window comes before the others.
pub fn main_fault(faults: [Fault]) -> Fault? {
  claim if result is some(fault) { faults.has(fault) } else { faults.is_empty() }

  if faults.first_where(it => it is :outside_window(_)) is some(fault) { return fault }
  try faults.first()
}
