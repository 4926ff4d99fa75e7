// Says when the figures rest on loaded sheets, and when the browser isn't keeping those.
import widgets/dialog
import ../state

pub view LoadedNote() {
  live count = state.loaded.count_differing(state.built_in)

  if @count > 0 {
    <p>
      <span id="loaded">"Includes {@count.with_noun("loaded sheet", "loaded sheets")}."</span>
      " "
      <button class="link" on.click={ask_to_remove()}>"Remove loaded sheets"</button>
    </p>
  }
  if state.has_unsaved_sheets {
    <p class="danger" role="alert">
      "This browser couldn't save the change to the sheets, so a reload will undo it."
    </p>
  } else if state.has_unreadable_sheets {
    <p class="danger" role="alert">
      "The sheets that this browser saved can't be read, so they're left out. Load them again."
    </p>
  }
}

action ask_to_remove() {
  skip if running

  is_sure = await dialog.confirm(
    "Remove the loaded sheets?",
    detail: "The page goes back to its built-in surveys.",
    accept: "Remove",
    is_destructive: true,
  )
  if not is_sure { return }
  state.remove_loaded()

  // The button that had the focus has gone.
  Window.focus("load-sheets")
}
