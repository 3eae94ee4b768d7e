// The dialog that adds or changes one item of a list. Nothing is kept until it's saved.
// Its fields are named and not tied to vars, since only then does a refusal give the type's
// sentence.
import widgets/dialog
import ./controls { LeaveGuard }

// The editing of `original`, which is none for a new item of the list `items`.
pub helper item_edit<T: Equal + Copy + Owned>(
  original: T?,
  items: List<T>,
  on.remove: T,
  on.close,
) {
  pub live is_new = original is none

  // Another tab has changed or removed the item since the dialog was opened on it.
  pub live is_outdated = original is some(item) and not items.has(item)

  pub var is_full = false

  pub fn finish_saving(had_room: Bool) {
    if had_room { on.close() } else { @is_full = true }
  }

  pub fn remove() {
    if original is some(item) { on.remove(item) }
    on.close()
  }

  pub fn cancel() { on.close() }
}

pub view Editor<T: Equal + Copy + Owned>(noun: Str, item: item_edit<T>, children: view(), ...form) {
  var has_typing = false
  live title = if item.is_new { "New {noun}" } else { "Edit {noun}" }

  <LeaveGuard has_unsaved_typing={@has_typing}/>
  <dialog.AlertDialog aria-label={@title} on.close={item.cancel()}>
    <h2>{@title}</h2>
    <form ...>
      <div class="fields" on.input={@has_typing = true}>children()</div>
      if item.is_outdated {
        <p class="alert warning" role="alert">
          "This {noun} has been changed or removed since you opened it. Saving adds yours as another {noun}."
        </p>
      }
      if item.is_full {
        <p class="alert danger" role="alert">
          "There's no room for another {noun}. Remove one first."
        </p>
      }
      <footer>
        if not item.is_new and not item.is_outdated {
          <button type="button" class="ghost danger remove" on.click={item.remove()}>
            "Remove"
          </button>
        }
        <button type="button" on.click={item.cancel()}>"Cancel"</button>
        <button class="primary">
          if item.is_outdated { "Save as new" } else { "Save" }
        </button>
      </footer>
    </form>
  </dialog.AlertDialog>
}
