// The advice on the backup that's due for the saved plan.
import ./rules/backup_advice { advice_for }
import ./rules/suggestion { best, contenders }
import ./squares
import ./state

live suggestion = if squares.is_out_of_date {
  none
} else {
  best(
    contenders(squares.all, state.largest_backup, state.backup_window, state.loads, state.offers),
    state.traffic.backup.schedule,
  )
}

pub live due = advice_for(
  state.largest_backup,
  state.backup_window,
  @suggestion,
  state.amount_now,
  not state.offers.is_empty(),
)
