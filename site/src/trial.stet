// The backup schedule that's being tried. It changes nothing until it's adopted.
import ./rules/backup { Schedule }
import ./rules/reschedule { billed_with, other_traffic }
import ./state

var tried: Schedule? = none

pub live current = state.traffic.backup.schedule
pub live schedule = @tried else @current
pub live is_different = @schedule != @current
pub live backup = state.traffic.backup.rescheduled(@schedule)
pub live other = other_traffic(state.ranked.by_time)
pub live billed = billed_with(@other, @backup)

pub fn attempt(next: Schedule) {
  @tried = if next == @current { none } else { next }
}

pub fn abandon() { @tried = none }

pub fn adopt() {
  adopted = @schedule
  state.change_backup(it => it.schedule = adopted)
  @tried = none
}
