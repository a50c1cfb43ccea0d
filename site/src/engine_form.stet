// The engine's name, the shape of its head and the gaps that it should have.
import ./head { Cylinder, PerSide, Side, max_cylinders, max_per_side }
import ./length_field { LengthField }
import ./lengths { read_gap }
import ./state
import ./words { say, side_name }

// The welcome follows the name as it's typed. If it went once the field was left, the page would
// jump under the click that left it.
var typed_name: Text? = none
pub live shown_name = @typed_name else state.sheet.engine

pub view EngineForm() {
  live layout = state.sheet.layout

  <div class="panel engine">
    <label class="name">
      {say(:engine_name)}
      <input
        id="engine-name"
        autocomplete="off"
        value={@shown_name}
        on.input={@typed_name = value}
        on.change={
          state.change(sheet => sheet.engine = value.trim())
          @typed_name = none
        }
        on.blur={@typed_name = none}
      />
    </label>
    <label>
      {say(:cylinders)}
      <select
        value={@layout.cylinders}
        on.change={state.change(sheet => sheet.layout.cylinders = value)}
      >
        for count in 1..=max_cylinders { <option value={count}>{count}</option> }
      </select>
    </label>
    <label class="banks">
      <input
        type="checkbox"
        checked={@layout.has_two_banks}
        on.change={state.change(sheet => sheet.layout.has_two_banks = checked)}
      />
      {say(:two_banks)}
    </label>
    for side in Side.all { <SideFields side={side}/> }
    <label class="turning">
      <input
        type="checkbox"
        checked={state.sheet.turns_camshaft}
        on.change={state.change(sheet => sheet.turns_camshaft = checked)}
      />
      {say(:turns_camshaft)}
    </label>
  </div>
}

view SideFields(side: Side) {
  live limits = state.sheet.limits(side)
  live name = side_name(side)
  live is_complete = read_gap(@limits.min) is not none and read_gap(@limits.max) is not none

  <div class="side">
    <label>
      {say(:valves_of(@name))}
      <select
        value={state.sheet.layout.per_cylinder(side)}
        on.change={state.change(sheet => sheet.layout.set_per_cylinder(side, value))}
      >
        for count in 1..=max_per_side {
          <option value={count}>{say(:per_cylinder(count))}</option>
        }
      </select>
    </label>
    <div class="range" role="group" aria-label={say(:range_of(@name))}>
      <span aria-hidden="true">{say(:range_of(@name))}</span>
      <LengthField
        aria-label={say(:least_gap(@name))}
        typed={@limits.min}
        is_readable={read_gap(@limits.min) is not none}
        on.entry={state.change(sheet => sheet.limits(side).min = copy value)}
      />
      "–"
      <LengthField
        aria-label={say(:most_gap(@name))}
        typed={@limits.max}
        is_readable={read_gap(@limits.max) is not none}
        on.entry={state.change(sheet => sheet.limits(side).max = copy value)}
      />
    </div>
    <small class="problem" role="status">
      if @limits.range() is none {
        {say(if @is_complete { :range_backward } else { :range_missing })}
      }
    </small>
  </div>
}
