// A worksheet that turns measured valve gaps into shim sizes, and shuffles the shims on hand so
// that few have to be bought.
import site
import widgets/toasts
import widgets/tooltips
import ./drawer { Drawer }
import ./engine_form { EngineForm }
import ./head_grid { HeadGrid }
import ./presses { keep_clicks_on_target }
import ./recheck_table { RecheckTable }
import ./record_work { RecordWork }
import ./replacing { ReplaceQuestion }
import ./shopping { ShoppingList }
import ./state
import ./summary { Totals, Warnings }
import ./supplier_form { SupplierForm }
import ./swap_list { SwapOrder }
import ./swap_map { SwapMap }
import ./toolbar { Toolbar, run_shortcut }
import ./typing { finish_typing_in_time }
import ./welcome { Welcome }
import ./words { say }

const config = site.Config { base: "./" }

view Page() {
  <div
    on.mount={
      finish_typing_in_time()
      keep_clicks_on_target()
    }
    on.keydown={run_shortcut(event)}
  >
    <header class="bar">
      <h1><img src="./shim.svg" alt=""/>{say(:title)}</h1>
      <Totals/>
      <Toolbar/>
    </header>
    <Worksheet/>
    <toasts.ToastList/>
    <tooltips.Tooltips/>
    <ReplaceQuestion/>
  </div>
}

view Worksheet() {
  <main>
    <Welcome/>
    <Letterhead/>
    <Part class="screen-only" title={say(:engine)} hint={say(:engine_hint)}><EngineForm/></Part>
    <Part class="screen-only" title={say(:measure)} hint={say(:measure_hint)}><HeadGrid/></Part>
    <div class="pair screen-only">
      <Part title={say(:spares)} hint={say(:spares_hint)}><Drawer/></Part>
      <Part title={say(:supplier)} hint={say(:supplier_hint)}><SupplierForm/></Part>
    </div>
    <Part id="plan" title={say(:plan)} hint={say(:plan_hint)}>
      <Warnings/>
      if not state.plan.choices.is_empty() or not state.sheet.ticked.is_empty() {
        <div class="plan"><ShoppingList/><SwapMap/><SwapOrder/></div>
      }
    </Part>
    <Part title={say(:measure_again)} hint={say(:measure_again_hint)}>
      <RecheckTable/>
      <RecordWork/>
    </Part>
  </main>
}

// On paper, this takes the place of the entries, with lines to fill in by hand.
view Letterhead() {
  <div class="letterhead">
    <b>{state.sheet.engine}</b>
    <span class="blank">{say(:date)}</span>
    <span class="blank">{say(:odometer)}</span>
    <span>{say(:in_millimeters)}</span>
    if state.sheet.turns_camshaft { <span class="turning">{say(:turns_camshaft)}</span> }
  </div>
}

view Part(title: Str, hint: Str, children: view(), ...section) {
  <section class="part" aria-label={title} ...>
    <header><h2>{title}</h2><p>{hint}</p></header>
    children()
  </section>
}
