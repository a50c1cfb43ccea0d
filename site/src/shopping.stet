// The shims to buy, a line for each size.
import fields
import icons { Icon }
import extra/data_table
import widgets/toasts
import ./head { max_valves }
import ./outcomes { Purchase, shopping_list }
import ./state
import ./words { mm, mm_span, say }

data Line { quantity: Text, size: Text, valves: Text, fits: Text }
Line is fields.Fields

live lines = shopping_list(state.plan).map(purchase => line_for(purchase))

fn line_for(purchase: Purchase) -> Line {
  (thinnest, thickest) = purchase.window()
  Line {
    quantity: "{purchase.valves.size} ×",
    size: mm(purchase.size),
    valves: purchase.valves.map(valve => state.name_of(valve.place)).join(", "),
    fits: mm_span(thinnest, thickest),
  }
}

action copy_list() {
  skip if running

  text = @lines.map(line => "{line.quantity} {line.size} mm").join("\n")
  if await Clipboard.write(text) {
    toasts.show(say(:copied), kind: :success)
  } else {
    toasts.show(say(:not_copied), kind: :error)
  }
}

pub view ShoppingList() {
  live columns = [
    data_table.column("quantity", say(:quantity), sortable: false),
    data_table.column("size", say(:size), sortable: false, cell_class: "strong"),
    data_table.column("valves", say(:for_valves), sortable: false, cell_class: "wrap"),
    data_table.column("fits", say(:fits), sortable: false),
  ]
  live table = data_table.table(@lines, line => line.size, @columns, data_table.Query {
    page_size: max_valves,
  })

  <div class="panel shopping">
    <header>
      <h3>{say(:shopping_list)}</h3>
      <button class="ghost small screen-only" disabled={@lines.is_empty()} on.click={copy_list()}>
        <Icon name={icons.clipboard}/>{say(:copy_list)}
      </button>
    </header>
    if @lines.is_empty() {
      <p class="muted">{say(:nothing_to_buy)}</p>
    } else {
      <data_table.Table table={@table} label={say(:shopping_list)} cards={false}/>
    }
  </div>
}
