// The sizes that are for sale, each of which can be struck out.
import ./length_field { LengthField }
import ./lengths { Thickness, read_length, read_thickness }
import ./state
import ./suppliers { max_sizes }
import ./words { mm, say }

pub view SupplierForm() {
  live supplier = state.sheet.supplier

  <div class="panel stack">
    <div class="series">
      <label>
        {say(:thinnest)}
        <LengthField
          typed={@supplier.thinnest}
          is_readable={read_thickness(@supplier.thinnest) is not none}
          on.entry={state.change(sheet => sheet.supplier.thinnest = copy value)}
        />
      </label>
      <label>
        {say(:thickest)}
        <LengthField
          typed={@supplier.thickest}
          is_readable={read_thickness(@supplier.thickest) is not none}
          on.entry={state.change(sheet => sheet.supplier.thickest = copy value)}
        />
      </label>
      <label>
        {say(:size_step)}
        <LengthField
          typed={@supplier.step}
          is_readable={read_length(@supplier.step) is not none}
          on.entry={state.change(sheet => sheet.supplier.step = copy value)}
        />
      </label>
    </div>
    if @supplier.series() is some(sizes) {
      <div class="sizes">
        for size in sizes { <SizeButton size={size}/> }
      </div>
    } else {
      <p class="problem" role="alert">{say(:no_series(max_sizes))}</p>
    }
  </div>
}

view SizeButton(size: Thickness) {
  live is_sold_out = state.sheet.supplier.sold_out.has(size)

  <button
    class="plain size"
    aria-label={say(:sold_out(mm(size)))}
    aria-pressed={@is_sold_out}
    data-source={if state.plan.choices.has(:buy(size)) { "shop" } else { "" }}
    on.click={set_sold_out(size, not @is_sold_out)}
  >
    {mm(size)}
  </button>
}

fn set_sold_out(size: Thickness, is_sold_out: Bool) {
  state.change(sheet => sheet.supplier.set_sold_out(size, is_sold_out))
}
