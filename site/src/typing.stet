// A field reports its text once it's left. Printing, reloading or closing the page leaves no field,
// so the plan on paper would be for the number before, and the new one would be lost.
// presses.stet is about an entry that a click or a tap ends.
import browser

pub fn finish_typing_in_time() {
  window.on_beforeprint(_ => finish_typing())
  window.on_pagehide(_ => finish_typing())

  // A phone may discard a hidden tab with no further event.
  document.on_visibilitychange(_ => finish_typing())
}

fn finish_typing() {
  field = document.active_element?.as<HTMLInputElement>() else return
  field.blur()
  field.focus(prevent_scroll: true)
}
