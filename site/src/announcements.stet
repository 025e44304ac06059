// News of found rhythms and closed orders. It's shown one toast at a time, since a stack of them
// would hide the crown of the tree on a phone.
import widgets/toasts

pub action show(text: Text, kind: toasts.Kind) {
  queue if running

  // Only a toast with a button can be waited for, or taken down early. The styles hide the button.
  _ = await toasts.show_with_button(text, "OK", kind: kind, duration: 3s)
}

// Takes down the one that's showing, and drops those that are waiting.
pub fn clear() { show.stop() }
