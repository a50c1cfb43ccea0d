// The shims to buy, a line for each size.
import fields
import icons { Icon }
import extra/data_table
import widgets/toasts
import ./head { max_valves }
import ./jobs { Valve }
import ./outcomes { Purchase, shopping_list }
import ./stand_ins { stand_in_window }
import ./state
import ./words { mm, mm_span, say }

data Line { quantity: Text, size: Text, valves: Text, fits: Text }
Line is fields.Fields

live purchases = shopping_list(state.plan).map(purchase => line_for(purchase))
live stand_ins = state.lacking.map(valve => line_for_stand_in(valve))
live lines = @purchases + @stand_ins

fn line_for(purchase: Purchase) -> Line {
  (thinnest, thickest) = purchase.window()
  Line {
    quantity: "{purchase.valves.size} ×",
    size: mm(purchase.size),
    valves: purchase.valves.map(valve => state.name_of(valve.place)).join(", "),
    fits: mm_span(thinnest, thickest),
  }
}

// It has no quantity, since it isn't a purchase, and one shim may do for several valves in turn.
fn line_for_stand_in(valve: Valve) -> Line {
  (thinnest, thickest) = stand_in_window(valve)
  Line {
    quantity: "",
    size: say(:stand_in),
    valves: state.name_of(valve.place),
    fits: mm_span(thinnest, thickest),
  }
}

action copy_list() {
  skip if running

  to_buy = @purchases.map(line => "{line.quantity} {line.size} mm")
  to_find = @stand_ins.map(line => say(:needs_stand_in(line.valves, line.fits)))
  if await Clipboard.write((to_buy + to_find).join("\n")) {
    toasts.show(say(:copied), kind: :success)
  } else {
    toasts.show(say(:not_copied), kind: :error)
  }
}

pub view ShoppingList() {
  live columns = [
    data_table.column("quantity", say(:quantity), sortable: false),
    data_table.column("size", say(:size), sortable: false, cell_class: "strong"),
    data_table.column("valves", say(:for_valves), sortable: false, cell_class: "wrap"),
    data_table.column("fits", say(:fits), sortable: false),
  ]
  live table = data_table.table(
    @lines,
    line => "{line.size} {line.valves}",
    @columns,
    data_table.Query { page_size: 2 * max_valves },
  )

  <div class="panel shopping">
    <header>
      <h3>{say(:shopping_list)}</h3>
      <button class="ghost small screen-only" disabled={@lines.is_empty()} on.click={copy_list()}>
        <Icon name={icons.clipboard}/>{say(:copy_list)}
      </button>
    </header>
    if @lines.is_empty() {
      <p class="muted">{say(:nothing_to_buy)}</p>
    } else {
      <data_table.Table table={@table} label={say(:shopping_list)} cards={false}/>
    }
  </div>
}
