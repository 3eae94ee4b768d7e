// Takes a plan out of the browser, as a link or as a file of its readings, and opens such a link.
import browser
import router
import widgets/toasts
import ./damaged_link
import ./replacing { replace_numbers }
import ./rules/export { fragment_for, link_prefix, plan_in, readings_csv }
import ./state

pub action copy_link() {
  skip if running

  link = "{window.location.origin}{window.location.pathname}#{fragment_for(state.plan)}"
  if await Clipboard.write(link) {
    toasts.show("The link is copied. It holds your traffic and your prices.", kind: :success)
  } else {
    toasts.show("This browser wouldn't copy the link.", kind: :error)
  }
}

pub fn download_readings() {
  Files.download(File([readings_csv(state.month, state.ranked)], "readings-{state.month}.csv"))
}

pub fn open_link(fragment: Str) {
  if not fragment.starts_with(link_prefix) { return }
  if plan_in(fragment) is some(shared) {
    // A question is declined when the address changes, so let the link's own arrival pass first.
    if state.would_lose_numbers(shared) { _ = await Window.next_frame() }
    await replace_numbers(shared, "Open the shared numbers?", "Open them")
  } else {
    damaged_link.show_notice()
  }

  router.replace("/")
}
