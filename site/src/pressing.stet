// A press on a control leaves the field that was being typed in. Taking that entry at once would
// move the page under the pointer, and the click would miss. So the entry waits for the click, and
// is taken just before the control hears it.
import browser

var is_pressing = false

pub fn wait_for_click() {
  if @is_pressing { await until not @is_pressing }
}

// These don't wait for the click, so they need the entry before the press reaches them. The class
// is the night chart's.
fn acts_at_once(press: MouseEvent) -> Bool {
  press.target_element?.closest("select, input[type=range], .draggable") is not none
}

// The fields that hold an entry are those of views/entry_fields.stet, and they're all in the aside.
task follow_presses {
  document.on_pointerdown(
    press => if acts_at_once(press)
        and document.query_selector("aside input:focus") is some(field) {
      field.blur()
    },
    capture: true,
  )

  // A finger's tap sends this too, just before it leaves the field.
  document.on_mousedown(
    press => @is_pressing = press.button == 0 and not acts_at_once(press),
    capture: true,
  )
  document.on_click(_ => @is_pressing = false, capture: true)
  await until false
}

// A press may end with no click. If there's one, it comes before the next frame.
task give_up_on_click {
  run while @is_pressing

  await Window.wait_for(["pointerup", "mouseup", "pointercancel", "contextmenu", "keydown"])
  _ = await Window.next_frame()
  @is_pressing = false
}
