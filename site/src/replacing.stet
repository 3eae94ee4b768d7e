// Puts another plan in place of the saved one: a link's, the example or the earlier numbers. If
// that would lose anything, it asks first, and keeps what it replaces. app.stet claims both of
// those.
import json
import router
import storage
import widgets/dialog
import ./damaged_link
import ./refusals
import ./rules/export { link_prefix, plan_in }
import ./rules/plan { Plan }
import ./state

// The earlier numbers are the last that the owner agreed to replace. They're kept for every tab.
const earlier_key = "earlier"

// This only reads. A slot holds on to a value that it couldn't save, which would hide the kept one.
live earlier_store = storage.slot(earlier_key, state.example_plan)

pub live can_bring_back = @earlier_store.found is not none

pub fn open_link(fragment: Str) {
  if not fragment.starts_with(link_prefix) { return }
  if plan_in(fragment) is some(shared) {
    // A question is declined when the address changes, so let the link's own arrival pass first.
    if reread_and_find_loss(shared) is not :nothing { _ = await Window.next_frame() }
    await replace_numbers(shared, "Open the shared numbers?", "Open them")
  } else {
    damaged_link.show_notice()
  }

  router.replace("/")
}

pub action start_again() {
  skip if running

  example = copy state.example_plan
  await replace_numbers(example, "Start again from the example?", "Start again")
}

pub action bring_back() {
  skip if running

  @earlier_store.read_again()
  numbers = copy @earlier_store.found else return
  await replace_numbers(numbers, "Bring back your earlier numbers?", "Bring them back")
}

fn replace_numbers(other: Plan, question: Str, accept: Str) {
  loss = reread_and_find_loss(other)
  if loss is not :nothing {
    is_accepted = await dialog.confirm(
      question,
      detail: consequence(loss),
      accept: accept,
      decline: "Keep mine",
    )
    if not is_accepted { return }
  }

  if not keep_what_is_lost_to(other) {
    refusals.show("This browser wouldn't keep a copy of your numbers, so they weren't replaced.")
    return
  }

  state.replace_plan(other)
}

// What a replacement would cost the owner. The example is nothing of theirs.
pub type Loss = nothing | unreadable_save | numbers(Plan)

// This reads the browser's storage again, since a tab that was asleep may have missed another's
// saves.
pub fn reread_and_find_loss(other: Plan) -> Loss {
  state.reread_plan()
  if state.is_unreadable { return :unreadable_save }
  if state.plan == state.example_plan or state.plan == other { return :nothing }
  :numbers(state.plan)
}

fn consequence(loss: Loss) -> Str {
  if loss is :unreadable_save {
    return "This replaces the numbers that are saved here for good, since they can't be read."
  }

  `This replaces the numbers that are saved here. "Bring back my earlier numbers", in the "…" menu, brings yours back until you agree to replace others.`
}

// This looks again, since another tab may have changed the numbers while the question was open.
// Returns false, and leaves the earlier numbers as they were, if the browser won't keep the copy.
pub fn keep_what_is_lost_to(other: Plan) -> Bool {
  claim if result {
    any reread_and_find_loss(given) returned loss {
      given == other
        and if loss is :numbers(lost) {
          Storage.set(:local, earlier_key, json.encode(lost)) returned true
        }
    }
  }

  :numbers(replaced) = reread_and_find_loss(other) else return true
  Storage.set(:local, earlier_key, json.encode(replaced))
}
