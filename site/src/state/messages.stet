// Messages that don't stack up, however often they're shown.
import widgets/toasts

// A toast with this duration never times out.
pub const until_closed = 0s

// A message that shows once at most, since each showing takes the place of the last.
pub helper single(duration: Duration) {
  pub action show(text: Text) {
    restart if running

    // A toast can be taken back only if it has a button, by stopping the action that waits on it.
    // So this one has an empty button, which style.css hides.
    _ = await toasts.show_with_button(text, "", duration: duration)
  }

  pub fn hide() { show.stop() }
}
