// The message that shows between the trail and the gauges. There's only ever one.
import widgets/toasts

// Only a toast that has a button goes when its caller is stopped. The style sheet hides the button.
pub action announce(text: Text, kind: toasts.Kind) {
  restart if running

  _ = await toasts.show_with_button(text, "Dismiss", kind: kind, duration: 3s)
}

pub fn clear() { announce.stop() }
