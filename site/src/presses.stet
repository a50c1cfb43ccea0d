// A press leaves the field that's being typed in. That entry then counts, and can change the plan
// and the notes before the release. Two things are held still, so that the click lands on what it
// was aimed at: where that is in the window, and which steps the swap order shows.
import browser
import ./instructions { Run }
import ./state

// The position. The page scrolls along, so that what was pressed is still under the pointer.

// Whether a length has been typed that doesn't count yet.
var is_typing = false

// What the pointer has just gone down on, and how far that was from the top of the window.
var held: (browser.Element, F64)? = none

pub fn keep_clicks_on_target() {
  document.on_input(
    event => @is_typing = event.target?.as<browser.Element>()?.matches(".length") == true
  )
  document.on_change(_ => @is_typing = false)
  document.on_mousedown(event => {
    if @is_typing and event.target?.as<browser.Element>() is some(element) {
      hold_position(element)
    }
  })

  document.on_focusout(_ => scroll_along())
}

action hold_position(element: browser.Element) {
  restart if running

  @held = (element, element.get_bounding_client_rect().top)
  _ = await Window.next_frame()
  @held = none
}

fn scroll_along() {
  (element, top) = @held else return
  if element.is_connected {
    window.scroll_by(0.0, element.get_bounding_client_rect().top - top)
  }
}

// The steps. The swap order shows those of the plan as it was seen, until the press is over.

var runs_before_press = List<Run>()
var is_holding_steps = false
pub live runs_as_seen = if @is_holding_steps { @runs_before_press } else { state.runs }

pub action hold_steps(click_count: Int) {
  restart if running

  // The second press of a double click was aimed at the same steps as the first.
  if click_count <= 1 { @runs_before_press = state.runs }
  @is_holding_steps = true
  await Window.wait_for(["mouseup", "dragstart", "contextmenu"])

  // The click comes after the release.
  _ = await Window.next_frame()
  @is_holding_steps = false
}
