// What can be done with the sheet as a whole: undo, start over, save and open.
import browser
import icons { Icon }
import json
import locale
import uploads
import widgets/dialog
import widgets/menus { Menu, MenuItem }
import widgets/shortcuts
import widgets/toasts
import ./colors { Note }
import ./engine_form
import ./example { example_engine, example_sheet }
import ./rounds { next_service }
import ./saves { read_sheet }
import ./sheets { Sheet }
import ./state
import ./words { obstacle_text, say }

type Command = undo | redo

var listener = shortcuts.Listener()

pub fn run_shortcut(event: KeyEvent) {
  commands = [
    shortcuts.Command { id: Command.undo, label: say(:undo), keys: "mod+z" },
    shortcuts.Command { id: Command.redo, label: say(:redo), keys: "mod+shift+z" },
  ]
  match @listener.press(event, commands) else return {
    :undo => state.go_back()
    :redo => state.go_forward()
  }
}

// The sheet that's to replace this one, while the person is asked.
var asked_for: Sheet? = none

// Asks first, unless there's nothing of the person's own to lose.
fn start_with(sheet: Sheet) {
  if @asked_for is not none { return }
  if state.sheet == example_sheet() or state.sheet == Sheet.blank() {
    replace_with(sheet)
  } else {
    @asked_for = sheet
  }
}

action replace_with(sheet: Sheet) {
  restart if running

  @asked_for = none
  state.replace_sheet(sheet)

  // As the question closes, it puts the focus back where it was.
  await next_draw()
  Window.focus("engine-name")
}

// `dialog.confirm` has no room for a third button.
pub view ReplaceQuestion() {
  task cancel_on_going_back {
    run while @asked_for is not none

    await Window.wait_for(["popstate"])
    @asked_for = none
  }

  if @asked_for is some(sheet) {
    <dialog.AlertDialog
      class="confirm"
      aria-labelledby="replace-question"
      aria-describedby="replace-detail"
      on.close={@asked_for = none}
    >
      <h2 id="replace-question">{say(:replace_question)}</h2>
      <p id="replace-detail">{say(:replace_detail(state.max_undo_steps))}</p>
      <div class="confirm-buttons">
        <button class="save" on.click={save_file()}>{say(:save_file)}</button>
        <button autofocus on.click={@asked_for = none}>{say(:cancel)}</button>
        <button class="primary" on.click={replace_with(sheet)}>{say(:replace)}</button>
      </div>
    </dialog.AlertDialog>
  }
}

fn start_next_service() {
  next = next_service(state.sheet) catch obstacle {
    toasts.show("{say(:not_cleared)} {obstacle_text(state.sheet.layout, obstacle)}", kind: :error)
    return
  }

  if not state.sheet.ticked.is_empty() { toasts.show(say(:recorded_first), kind: :success) }
  state.replace_sheet(next)
}

fn save_file() {
  name = if state.sheet.engine.is_blank() { say(:file_name) } else { state.sheet.engine }
  Files.download(File([json.encode(state.sheet)], "{name}.json"))
}

action open_file(file: File) {
  queue if running

  if await Files.read_text(file) is some(text) and read_sheet(text) is some(sheet) {
    start_with(sheet)
  } else {
    toasts.show(say(:not_a_sheet), kind: :error)
  }
}

pub view Toolbar() {
  <div class="toolbar screen-only">
    <button
      class="ghost icon"
      aria-label={say(:undo)}
      data-tip={say(:undo)}
      disabled={not state.can_undo}
      on.click={state.go_back()}
    >
      <Icon name={icons.undo_2}/>
    </button>
    <button
      class="ghost icon"
      aria-label={say(:redo)}
      data-tip={say(:redo)}
      disabled={not state.can_redo}
      on.click={state.go_forward()}
    >
      <Icon name={icons.redo_2}/>
    </button>
    <uploads.FileButton
      class="ghost icon"
      aria-label={say(:open_file)}
      data-tip={say(:open_file)}
      accept=".json"
      multiple={false}
      on.files={for file in value { open_file(file) }}
    >
      <Icon name={icons.folder_open}/>
    </uploads.FileButton>
    <Menu class="ghost">
      view label() { {say(:sheet_menu)}<Icon name={icons.chevron_down}/> }
      <MenuItem on.click={save_file()}>{say(:save_file)}</MenuItem>
      <MenuItem on.click={start_next_service()}>{say(:clear_gaps)}</MenuItem>
      <MenuItem on.click={start_with(Sheet.blank())}>{say(:new_sheet)}</MenuItem>
      <MenuItem on.click={start_with(example_sheet())}>{say(:show_example)}</MenuItem>
    </Menu>
    <OtherLanguage/>
    <button class="primary" on.click={Window.print()}>
      <Icon name={icons.printer}/>{say(:print)}
    </button>
  </div>
}

// Each language has its own document, and they share the saved sheet. A static host picks one by
// its name, and `stet run` by the query.
view OtherLanguage() {
  if locale.language() == "de" {
    <a class="button ghost" lang="en" href="./index.html?lang=en">"English"</a>
  } else {
    <a class="button ghost" lang="de" href="./index.de.html?lang=de">"Deutsch"</a>
  }
}

pub view Welcome() {
  if state.is_save_unreadable {
    <Note gravity={:danger} role="alert">{say(:unreadable_save)}</Note>
  }
  if engine_form.shown_name.trim() == example_engine {
    <aside class="welcome screen-only">
      <p><b>{say(:welcome)}</b>" {say(:welcome_detail)}"</p>
      <button on.click={start_with(Sheet.blank())}>{say(:start_own)}</button>
    </aside>
  }
}
