// The buttons in the masthead, and their keys.
import icons { Icon }
import widgets/shortcuts { Command }
import ../desk
import ./copy_buttons { CopyButtons }
import ./list_editor { Editing }

pub type Shortcut = undo | redo

pub const commands: List<Command<Shortcut>> = [
  Command { id: Shortcut.undo, label: "Undo", keys: "mod+z" },
  Command { id: Shortcut.redo, label: "Redo", keys: "mod+shift+z" },
]

pub fn run_shortcut(shortcut: Shortcut) {
  match shortcut {
    :undo => desk.step_back()
    :redo => desk.step_forward()
  }
}

pub view Controls(on.open_lists: Editing) {
  <div class="controls">
    <span role="status">
      if desk.is_dividing { "Dividing…" }
    </span>
    <button
      class="icon"
      aria-label="Undo"
      data-tip="Undo"
      data-tip-keys="Ctrl+Z"
      disabled={not desk.can_undo}
      on.click={desk.step_back()}
    >
      <Icon name={icons.undo_2}/>
    </button>
    <button
      class="icon"
      aria-label="Redo"
      data-tip="Redo"
      data-tip-keys="Ctrl+Shift+Z"
      disabled={not desk.can_redo}
      on.click={desk.step_forward()}
    >
      <Icon name={icons.redo_2}/>
    </button>
    <button data-tip="Search again with fresh tie-breaks. Pins stay put." on.click={desk.rerun()}>
      <Icon name={icons.refresh_cw}/>"Rerun"
    </button>
    <button on.click={on.open_lists(:these_lists)}><Icon name={icons.pencil}/>"Edit lists"</button>
    <CopyButtons/>
    <button class="gilt" on.click={on.open_lists(:new_collection)}>
      <Icon name={icons.clipboard_paste}/>"Paste a new collection"
    </button>
  </div>
}
