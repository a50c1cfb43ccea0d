// The buttons, the menu and the shortcuts for the sheet as a whole.
import icons { Icon }
import locale
import uploads
import widgets/menus { Menu, MenuItem }
import widgets/shortcuts
import widgets/toasts
import ./example { example_sheet }
import ./replacing { start_with }
import ./rounds { next_service }
import ./sheet_files { save_file }
import ./sheets { Sheet }
import ./state
import ./words { obstacle_text, say }

type Command = undo | redo

var listener = shortcuts.Listener()

pub fn run_shortcut(event: KeyEvent) {
  commands = [
    shortcuts.Command { id: Command.undo, label: say(:undo), keys: "mod+z" },
    shortcuts.Command { id: Command.redo, label: say(:redo), keys: "mod+shift+z" },
  ]
  match @listener.press(event, commands) else return {
    :undo => state.go_back()
    :redo => state.go_forward()
  }
}

fn start_next_service() {
  next = next_service(state.sheet) catch obstacle {
    toasts.show("{say(:not_cleared)} {obstacle_text(state.sheet.layout, obstacle)}", kind: :error)
    return
  }

  if not state.sheet.ticked.is_empty() { toasts.show(say(:recorded_first), kind: :success) }
  state.replace_sheet(next)
}

pub view Toolbar() {
  <div class="toolbar screen-only">
    <button
      class="ghost icon"
      aria-label={say(:undo)}
      data-tip={say(:undo)}
      disabled={not state.can_undo}
      on.click={state.go_back()}
    >
      <Icon name={icons.undo_2}/>
    </button>
    <button
      class="ghost icon"
      aria-label={say(:redo)}
      data-tip={say(:redo)}
      disabled={not state.can_redo}
      on.click={state.go_forward()}
    >
      <Icon name={icons.redo_2}/>
    </button>
    <uploads.FileButton
      class="ghost icon"
      aria-label={say(:open_file)}
      data-tip={say(:open_file)}
      accept=".json"
      multiple={false}
      on.files={for file in value { replacing.start_with_file(file) }}
    >
      <Icon name={icons.folder_open}/>
    </uploads.FileButton>
    <Menu class="ghost">
      view label() { {say(:sheet_menu)}<Icon name={icons.chevron_down}/> }
      <MenuItem on.click={save_file()}>{say(:save_file)}</MenuItem>
      <MenuItem on.click={start_next_service()}>{say(:clear_gaps)}</MenuItem>
      <MenuItem on.click={start_with(Sheet.blank())}>{say(:new_sheet)}</MenuItem>
      <MenuItem on.click={start_with(example_sheet())}>{say(:show_example)}</MenuItem>
    </Menu>
    <OtherLanguage/>
    <button class="primary" on.click={Window.print()}>
      <Icon name={icons.printer}/>{say(:print)}
    </button>
  </div>
}

// Each language has its own document, and they share the saved sheet. A static host picks one by
// its name, and `stet run` by the query.
view OtherLanguage() {
  if locale.language() == "de" {
    <a class="button ghost" lang="en" href="./index.html?lang=en">"English"</a>
  } else {
    <a class="button ghost" lang="de" href="./index.de.html?lang=de">"Deutsch"</a>
  }
}
