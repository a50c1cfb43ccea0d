// Every valve before and after, with a cell for the gap that's measured once the work is done.
import fields
import extra/data_table
import ./head { Place, max_valves }
import ./length_field { LengthField, field_id, focus_next, has_field }
import ./lengths { Thickness }
import ./outcomes { outcome_at }
import ./sheets { Reading }
import ./state
import ./verdicts { Verdict, verdict_on }
import ./words { mm, mm_span, say, stand_in_text, tidied, verdict_text }

data Row {
  place: Place,
  valve: Text,
  range: Text,
  old_gap: Text,
  old_shim: Text,
  fits: Text,
  new_shim: Text,
  expected: Text,
}

Row is fields.Fields

fn row_for(place: Place) -> Row {
  reading = state.sheet.reading(place)
  (new_shim, expected) = match state.sheet.standing(place) {
    :planned => planned_cells(place, reading)
    :left_alone(verdict) =>
      (say(:left_alone), if verdict == :in_range { tidied(reading.gap) } else { "" })
    :fine_unopened => (say(:stays), tidied(reading.gap))
    :incomplete(_) => ("", "")
  }

  window = state.sheet.valve(place)?.window()
  Row {
    place,
    valve: state.name_of(place),
    range: state.sheet.limits(place.side).range().map(it => mm_span(it.min, it.max)) else "",
    old_gap: tidied(reading.gap),
    old_shim: tidied(reading.shim) + mark_of(reading),
    fits: window.map(it => mm_span(it.0, it.1)) else "",
    new_shim,
    expected,
  }
}

// Returns the new shim and the expected gap. A stand-in's gap is never given as one to expect.
fn planned_cells(place: Place, reading: Reading) -> (Text, Text) {
  match outcome_at(state.plan, place) else panic("the plan has each valve that's planned") {
    :gets(fitting) => (mm(fitting.thickness), mm(fitting.gap))
    :no_size(_) => (say(:no_size) + stand_in_mark(state.shim_afterward(place)), "")
    :keeps => (say(:stays), if reading.stand_in is none { tidied(reading.gap) } else { "" })
  }
}

fn mark_of(reading: Reading) -> Text {
  if reading.is_empty { return " {say(:empty)}" }
  if reading.is_worn { " {say(:worn)}" } else { stand_in_mark(reading.stand_in) }
}

fn stand_in_mark(stand_in: Thickness?) -> Text {
  stand_in.map(thickness => ", {stand_in_text(thickness)}") else ""
}

pub view RecheckTable() {
  live rows = state.sheet.layout.along_camshafts().map(place => row_for(place))
  live columns = [
    data_table.column("valve", say(:valve), sortable: false),
    data_table.column("range", say(:range), sortable: false, cell_class: "wide-only"),
    data_table.column("old_gap", say(:old_gap), sortable: false, cell_class: "wide-only"),
    data_table.column("old_shim", say(:old_shim), sortable: false, cell_class: "wide-only"),
    data_table.column("fits", say(:fits), sortable: false),
    data_table.column("new_shim", say(:new_shim), sortable: false, cell_class: "strong"),
    data_table.column("expected", say(:expected_gap), sortable: false),
    data_table.column("measured", say(:measured_gap), has_data: false),
    data_table.column("verdict", say(:verdict), cell_class: "card-top", has_data: false),
  ]
  live table =
    data_table.table(@rows, row => row.valve, @columns, data_table.Query { page_size: max_valves })

  <div class="panel recheck">
    <data_table.Table table={@table} label={say(:measure_again)}>
      view cell(row, field) {
        match field {
          "measured" => if has_field(:afterward, row.place) {
            <GapAfterward place={row.place}/>
          } else {
            {say(:empty)}
          }
          "verdict" => {
            verdict = verdict_afterward(row.place)
            <b class="verdict" data-verdict={verdict}>{verdict_text(verdict)}</b>
          }
          else => "{@table.cell_text(row, field)}"
        }
      }
    </data_table.Table>
  </div>
}

fn gap_afterward(place: Place) -> Text {
  state.sheet.gap_afterward(place, state.shim_afterward(place))
}

fn verdict_afterward(place: Place) -> Verdict {
  verdict_on(gap_afterward(place), state.sheet.limits(place.side).range())
}

fn set_gap_afterward(place: Place, gap: Str) {
  new_shim = state.shim_afterward(place)
  state.change(sheet => sheet.set_gap_afterward(place, new_shim, gap))
}

view GapAfterward(place: Place) {
  <LengthField
    id={field_id(:afterward, place)}
    aria-label={say(:gap_afterward(state.name_of(place)))}
    typed={gap_afterward(place)}
    is_readable={verdict_afterward(place) != :unreadable}
    on.entry={set_gap_afterward(place, value)}
    on.keydown.enter={focus_next(:afterward, place)}
  />
}
