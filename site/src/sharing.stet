// Takes a plan out of the browser, as a link or as a file of its readings.
import browser
import widgets/toasts
import ./rules/export { fragment_for, readings_csv }
import ./state

pub action copy_link() {
  skip if running

  link = "{window.location.origin}{window.location.pathname}#{fragment_for(state.plan)}"
  if await Clipboard.write(link) {
    toasts.show("The link is copied. It holds your traffic and your prices.", kind: :success)
  } else {
    toasts.show("This browser wouldn't copy the link.", kind: :error)
  }
}

pub fn download_readings() {
  Files.download(File([readings_csv(state.month, state.ranked)], "readings-{state.month}.csv"))
}
