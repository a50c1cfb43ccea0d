// What's said above the sheet while it's the example, or if the saved one can't be read.
import ./colors { Note }
import ./engine_form
import ./example { example_engine }
import ./replacing { start_with }
import ./sheets { Sheet }
import ./state
import ./words { say }

pub view Welcome() {
  if state.is_save_unreadable {
    <Note gravity={:danger} role="alert">{say(:unreadable_save)}</Note>
  }
  if engine_form.shown_name.trim() == example_engine {
    <aside class="welcome screen-only">
      <p><b>{say(:welcome)}</b>" {say(:welcome_detail)}"</p>
      <button on.click={start_with(Sheet.blank())}>{say(:start_own)}</button>
    </aside>
  }
}
