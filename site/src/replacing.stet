// Puts another plan in place of the saved one, and asks first if that would lose anything.
import widgets/dialog
import ./rules/plan { Plan }
import ./state

pub fn replace_numbers(other: Plan, question: Str, accept: Str) {
  if state.would_lose_numbers(other) {
    is_accepted = await dialog.confirm(
      question,
      detail: "This replaces the numbers that are saved here. Undo brings yours back until you leave the page.",
      accept: accept,
      decline: "Keep mine",
    )
    if not is_accepted { return }
  }

  state.load(other)
}
