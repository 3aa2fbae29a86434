// The keyboard's shortcuts.
import page
import widgets/shortcuts { Command }
import ./pointer
import ./state
import ./tools { Tool }

pub type Action = choose(Tool) | cancel | remove | undo | redo

pub live commands = Tool.all.map(tool => Command {
  id: Action.choose(tool),
  label: tool.label,
  keys: tool.shortcut,
})
  + [
    Command { id: Action.cancel, label: "Cancel, or let go", keys: "escape" },
    Command { id: Action.remove, label: "Remove selection", keys: "delete" },
    Command { id: Action.undo, label: "Undo", keys: "mod+z" },
    Command { id: Action.redo, label: "Redo", keys: "mod+shift+z" },
  ]

// The key that a Mac calls Delete.
const backspace = Command { id: Action.remove, label: "", keys: "backspace" }

var listener = shortcuts.Listener()

pub fn press(event: KeyEvent) {
  // A dialog keeps its keys to itself, but a menu doesn't.
  if page.rect("[role=menu]") is not none { return }
  wanted = @listener.press(event, @commands + [backspace]) else return
  pointer.cancel()
  match wanted {
    :choose(tool) => tools.choose(tool)
    :cancel => tools.choose(:select)
    :remove => tools.remove_selection()
    :undo => state.step_back()
    :redo => state.step_forward()
  }
}
