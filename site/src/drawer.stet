// The spare shims, and which of them the plan uses or borrows.
import icons { Icon }
import storage
import ./jobs { Shim }
import ./outcomes { destination_of }
import ./spares { UnreadableSpare, read_spares }
import ./stand_ins { borrowed_spares }
import ./state
import ./words { Say, mm, say }

live borrowed = borrowed_spares(state.plan, state.steps)

pub view Drawer() {
  <div class="panel stack">
    <AddSpares/>
    if state.sheet.spares.is_empty() { <p class="muted">{say(:no_spares)}</p> }
    <ul class="spares" tabindex="-1">
      for index, shim in state.sheet.spares key index { <Spare index={index} shim={shim}/> }
    </ul>
  </div>
}

view AddSpares() {
  // A list counts only once it's added. Until then this tab keeps it, in case of a reload.
  live typed = storage.slot("typed-spares", Text(), area: :session)
  var problem: Text? = none

  fn add() {
    shims = read_spares(@typed.value) catch slip {
      @problem = "{say(whats_wrong(slip))} {say(:how_to_list)}"
      return
    }

    state.change(sheet => sheet.add_spares(shims))
    @typed.set("")
  }

  <form on.submit={add()}>
    <label>
      {say(:spares_entry)}
      <input
        autocomplete="off"
        placeholder={say(:spares_example)}
        value={@typed.value}
        on.input={
          @typed.set(value)
          @problem = none
        }
      />
    </label>
    <button>{say(:add)}</button>
    if @problem is some(message) { <small class="problem" role="alert">{message}</small> }
  </form>
}

fn whats_wrong(slip: UnreadableSpare) -> Say {
  match slip.fault {
    :no_thickness => :unreadable_spare(slip.word)
    :no_decimals => :spare_without_decimals(slip.word)
    :lone_count => :count_without_spare(slip.word)
  }
}

view Spare(index: Size, shim: Shim) {
  live destination = destination_of(state.plan, state.plan.job.valves.size + index)
  live thickness = mm(shim.thickness)
  live is_borrowed = @borrowed.has(index)

  <li
    class="spare"
    class.worn={shim.is_worn}
    data-source={
      if @destination is :valve(_) { "spares" } else if @is_borrowed { "stand-in" } else { "" }
    }
  >
    <b class="disc">{@thickness}</b>
    if @destination is :valve(place) {
      <span class="use">"→ {state.name_of(place)}"</span>
    } else if @is_borrowed {
      <span class="use">{say(:borrowed)}</span>
    }
    <label>
      <input
        type="checkbox"
        aria-label={say(:spare_is_worn(@thickness, index + 1))}
        checked={shim.is_worn}
        on.change={state.change(sheet => if edit sheet.spares.get(index) is some(spare) {
          spare.is_worn = checked
        })}
      />
      {say(:worn)}
    </label>
    <button
      class="ghost icon small"
      aria-label={say(:remove_spare(@thickness, index + 1))}
      on.click={state.change(sheet => if index < sheet.spares.size {
        _ = sheet.spares.remove(index)
      })}
    >
      <Icon name={icons.x}/>
    </button>
  </li>
}
