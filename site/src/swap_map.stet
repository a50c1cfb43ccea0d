// A picture of the head once the work is done, with an arrow for each shim that changes valves.
import ./colors { source_kind }
import ./diagram { arrow_between, bank_height, center_of, disc_radius, is_in_upper_row, width_of }
import ./head { Place }
import ./outcomes { outcome_at }
import ./state
import ./words { mm, say }

// A wider picture than this would be too small to read beside the swap order.
const long_head = 500.0

// Pointing at a disc picks out its arrows from the tangle.
var pointed: Place? = none

pub view SwapMap() {
  live layout = state.sheet.layout
  live width = width_of(@layout)
  live banks = @layout.banks().size

  <div class="panel map" class.long-head={@width > long_head}>
    <header><h3>{say(:swap_map)}</h3></header>
    <div class="picture" style.--width="{@width}px">
      <svg
        viewBox="0 0 {@width} {F64(@banks) * bank_height}"
        role="img"
        aria-label={say(:swap_map)}
      >
        <marker
          id="arrowhead"
          viewBox="0 0 6 6"
          refX="4"
          refY="3"
          markerWidth="5"
          markerHeight="5"
          orient="auto"
        >
          <path d="M0 0L6 3L0 6z"/>
        </marker>
        for bank in 0..@banks {
          <rect
            x="1"
            y={F64(bank) * bank_height + 3.0}
            width={@width - 2.0}
            height={bank_height - 6.0}
            rx="16"
          />
        }
        for step in state.steps key step.number {
          if step.fitting?.source is some(:valve(donor)) {
            <Move donor={donor} receiver={step.place}/>
          }
        }
        for place in @layout.places() key place { <Disc place={place}/> }
      </svg>
    </div>
    <ul class="key">
      <li data-source="valve">{say(:key_valve)}</li>
      <li data-source="spares">{say(:from_spares)}</li>
      <li data-source="shop">{say(:from_shop)}</li>
      <li data-source="none">{say(:key_none)}</li>
    </ul>
  </div>
}

view Disc(place: Place) {
  live center = center_of(state.sheet.layout, place)
  live name_offset = if is_in_upper_row(state.sheet.layout, place) { -28.0 } else { 36.0 }

  (source, label) = final_shim(place)

  <g
    class="disc"
    data-source={source}
    on.pointerenter={@pointed = place}
    on.pointerleave={@pointed = none}
  >
    <circle cx={@center.x} cy={@center.y} r={disc_radius}/>
    <text class="name" x={@center.x} y={@center.y + @name_offset}>{state.name_of(place)}</text>
    <text class="thickness" x={@center.x} y={@center.y + 4.5}>{label}</text>
  </g>
}

// Returns the kind of source that colors a valve's disc, and what's written on it.
fn final_shim(place: Place) -> (Literal, Text) {
  match outcome_at(state.plan, place) {
    some(:gets(fitting)) => (source_kind(fitting.source), mm(fitting.thickness))
    some(:no_size(_)) => ("none", "?")
    none if state.sheet.reading(place).is_empty => ("", say(:empty))
    else => ("", state.sheet.reading(place).held().map(it => mm(it)) else "")
  }
}

view Move(donor: Place, receiver: Place) {
  arrow = arrow_between(state.sheet.layout, donor, receiver)
  (a, b, c, d) = (arrow.start, arrow.start_pull, arrow.end_pull, arrow.end)

  <path
    class="move"
    class.faded={@pointed is some(place) and place != donor and place != receiver}
    d="M{a.x} {a.y}C{b.x} {b.y.round()} {c.x} {c.y.round()} {d.x} {d.y}"
    marker-end="url(#arrowhead)"
  />
}
