import browser
import ./head { Place }
import ./state
import ./words { tidied }

// A field for millimeters. It reports its text when the person leaves it or presses Enter, so the
// plan doesn't jump about while a number is half typed. Its text is selected on arrival, to be
// typed over.
pub view LengthField(typed: Str, is_readable: Bool, on.entry: Text, ...input) {
  <input
    class="length"
    inputmode="decimal"
    autocomplete="off"
    aria-invalid={not is_readable and not typed.is_blank()}
    value={if is_readable { tidied(typed) } else { typed }}
    on.focus={browser.event_of(event.handle)?.target?.as<HTMLInputElement>()?.select()}
    on.change={on.entry(value.trim())}
    ...
  />
}

// The fields that each valve has.
pub type Entry = gap | shim | afterward

pub fn field_id(entry: Entry, place: Place) -> HtmlName {
  "field-{entry.name}-{place.cylinder}-{place.side.name}-{place.number}"
}

// An empty valve has no gap to measure again, unless the steps give it a shim or a stand-in.
pub fn has_field(entry: Entry, place: Place) -> Bool {
  entry != :afterward
    or not state.sheet.reading(place).is_empty
    or state.shim_afterward(place) is not none
}

pub fn focus_next(entry: Entry, place: Place) {
  next = state.sheet.layout.onward_from(place).first_where(it => has_field(entry, it)) else return
  Window.focus(field_id(entry, next))
}
