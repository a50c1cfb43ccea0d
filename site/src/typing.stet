// A field reports its text once it's left. Printing, reloading or closing the page leaves no field,
// so the plan on paper would be for the number before, and the new one would be lost.
import browser

pub fn finish_typing_in_time() {
  window.on_beforeprint(_ => finish_typing())
  window.on_pagehide(_ => finish_typing())

  // A phone may discard a hidden tab with no further event.
  document.on_visibilitychange(_ => finish_typing())
}

fn finish_typing() {
  field = document.active_element?.as<HTMLInputElement>() else return
  field.blur()
  field.focus(prevent_scroll: true)
}

// Whether a length has been typed that doesn't count yet.
var is_typing = false

// What the pointer has just gone down on, and how far that was from the top of the window.
var pressed: (browser.Element, F64)? = none

// A press leaves the field, which can change the plan and the notes above it before the release.
// The page scrolls along, so that what was pressed is still under the pointer.
pub fn keep_clicks_on_target() {
  document.on_input(
    event => @is_typing = event.target?.as<browser.Element>()?.matches(".length") == true
  )
  document.on_change(_ => @is_typing = false)
  document.on_mousedown(event => {
    if @is_typing and event.target?.as<browser.Element>() is some(element) { hold(element) }
  })

  document.on_focusout(_ => follow_pressed())
}

action hold(element: browser.Element) {
  restart if running

  @pressed = (element, element.get_bounding_client_rect().top)
  _ = await Window.next_frame()
  @pressed = none
}

fn follow_pressed() {
  (element, top) = @pressed else return
  if element.is_connected {
    window.scroll_by(0.0, element.get_bounding_client_rect().top - top)
  }
}
