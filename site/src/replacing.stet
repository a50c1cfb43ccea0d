// Replaces the open sheet with another, and first asks if that would lose the person's work.
import widgets/dialog
import widgets/toasts
import ./example { example_sheet }
import ./sheet_files { read_file, save_file }
import ./sheets { Sheet }
import ./state
import ./words { say }

// The sheet that's to replace this one, while the person is asked.
var asked_for: Sheet? = none

// Asks first, unless there's nothing of the person's own to lose.
pub fn start_with(sheet: Sheet) {
  if @asked_for is not none { return }
  if state.sheet == example_sheet() or state.sheet == Sheet.blank() {
    replace_with(sheet)
  } else {
    @asked_for = sheet
  }
}

pub action start_with_file(file: File) {
  queue if running

  if await read_file(file) is some(sheet) {
    start_with(sheet)
  } else {
    toasts.show(say(:not_a_sheet), kind: :error)
  }
}

action replace_with(sheet: Sheet) {
  restart if running

  @asked_for = none
  state.replace_sheet(sheet)

  // As the question closes, it puts the focus back where it was.
  await next_draw()
  Window.focus("engine-name")
}

// `dialog.confirm` has no room for a third button.
pub view ReplaceQuestion() {
  task cancel_on_going_back {
    run while @asked_for is not none

    await Window.wait_for(["popstate"])
    @asked_for = none
  }

  if @asked_for is some(sheet) {
    <dialog.AlertDialog
      class="confirm"
      aria-labelledby="replace-question"
      aria-describedby="replace-detail"
      on.close={@asked_for = none}
    >
      <h2 id="replace-question">{say(:replace_question)}</h2>
      <p id="replace-detail">{say(:replace_detail(state.max_undo_steps))}</p>
      <div class="confirm-buttons">
        <button class="save" on.click={save_file()}>{say(:save_file)}</button>
        <button autofocus on.click={@asked_for = none}>{say(:cancel)}</button>
        <button class="primary" on.click={replace_with(sheet)}>{say(:replace)}</button>
      </div>
    </dialog.AlertDialog>
  }
}
