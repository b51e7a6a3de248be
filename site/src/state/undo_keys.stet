// The keys for Undo and Redo, which are the page's own everywhere but in a dialog.
import browser
import widgets/shortcuts { Command }
import ./desk

type Shortcut = undo | redo

const commands = [
  Command { id: Shortcut.undo, label: "Undo", keys: "mod+z" },
  Command { id: Shortcut.redo, label: "Redo", keys: "mod+shift+z" },
  Command { id: Shortcut.redo, label: "Redo", keys: "mod+y" },
]

var listener = shortcuts.Listener()

// A key that's pressed in a dialog never gets here.
pub fn press(key: KeyEvent) {
  // The listener would leave these keys to a text field, if it knew of one.
  if @listener.press(KeyEvent { ..key, in_text_field: false }, commands) is some(shortcut) {
    run(shortcut)
  }
}

// The browser keeps one history of typing for the whole page. So its own Undo, in a dialog or from
// its menus, can go to any field that was ever typed in.
task keep_browser_undo_in_dialogs {
  document.on_beforeinput(input => {
    shortcut = match input.input_type {
      "historyUndo" => Shortcut.undo
      "historyRedo" => Shortcut.redo
      else => return
    }

    if input.target?.as<Element>()?.closest("dialog") is not none { return }
    input.prevent_default()
    if document.query_selector("dialog[open]") is none { run(shortcut) }
  })

  await sleep(forever)
}

fn run(shortcut: Shortcut) {
  match shortcut {
    :undo => desk.step_back()
    :redo => desk.step_forward()
  }
}
