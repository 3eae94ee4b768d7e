// Puts another plan in place of the saved one. If that would lose anything, it asks first, and
// keeps what it replaces.
import widgets/dialog
import widgets/toasts
import ./earlier
import ./rules/plan { Plan }
import ./state

pub fn replace_numbers(other: Plan, question: Str, accept: Str) {
  if state.would_lose_numbers(other) {
    is_accepted = await dialog.confirm(
      question,
      detail: consequence(state.is_unreadable),
      accept: accept,
      decline: "Keep mine",
    )
    if not is_accepted { return }
  }

  // Another tab may have changed the numbers while the question was open.
  if state.numbers_lost_to(other) is some(numbers) and not earlier.keep(numbers) {
    notice = "This browser wouldn't keep a copy of your numbers, so they weren't replaced."
    toasts.show(notice, kind: :error, duration: 10s)
    return
  }

  state.load(other)
}

fn consequence(is_unreadable: Bool) -> Str {
  if is_unreadable {
    return "This replaces the numbers that are saved here for good, since they can't be read."
  }

  `This replaces the numbers that are saved here. "Bring back my earlier numbers", in the "…" menu, brings yours back until you agree to replace others.`
}
