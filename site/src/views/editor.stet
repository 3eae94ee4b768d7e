// The dialog that adds or changes one item of a list. Nothing is kept until it's saved.
// Its fields are named and not tied to vars, since only then does a refusal give the type's
// sentence.
import widgets/dialog
import ./controls { LeaveGuard }

// An item is outdated if the list no longer has the one that the dialog was opened on.
pub view Editor(
  noun: Str,
  is_new: Bool,
  is_outdated: Bool,
  is_full: Bool,
  children: view(),
  on.remove,
  on.close,
  ...form,
) {
  var has_typing = false
  live title = if is_new { "New {noun}" } else { "Edit {noun}" }

  <LeaveGuard has_unsaved_typing={@has_typing}/>
  <dialog.AlertDialog aria-label={@title} on.close={on.close()}>
    <h2>{@title}</h2>
    <form ...>
      <div class="fields" on.input={@has_typing = true}>children()</div>
      if is_outdated {
        <p class="alert warning" role="alert">
          "This {noun} has been changed or removed since you opened it. Saving adds yours as another {noun}."
        </p>
      }
      if is_full {
        <p class="alert danger" role="alert">
          "There's no room for another {noun}. Remove one first."
        </p>
      }
      <footer>
        if not is_new and not is_outdated {
          <button type="button" class="ghost danger remove" on.click={on.remove()}>"Remove"</button>
        }
        <button type="button" on.click={on.close()}>"Cancel"</button>
        <button class="primary">
          if is_outdated { "Save as new" } else { "Save" }
        </button>
      </footer>
    </form>
  </dialog.AlertDialog>
}
