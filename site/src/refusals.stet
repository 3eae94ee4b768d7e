// Tells the owner that what they entered or asked for wasn't done.
import widgets/toasts

// This stays for longer than most notices, since they may have looked away.
pub fn show(notice: Str) { toasts.show(notice, kind: :error, duration: 10s) }
