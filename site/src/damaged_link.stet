// The notice that a link is damaged. It says whose numbers are shown, so state.stet takes it down
// whenever they give way to others. An edit in this tab leaves it up.
import widgets/toasts

var is_shown = false

pub fn show_notice() { @is_shown = true }

pub fn take_down_notice() { @is_shown = false }

// Only a toast that has a button goes when its task is stopped.
task keep_notice {
  run while @is_shown

  notice = "That link is damaged, so your own numbers are shown."
  _ = await toasts.show_with_button(notice, "OK", kind: :error, duration: 0s)
  @is_shown = false
}
