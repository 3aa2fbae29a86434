// The keyboard: the page's shortcuts, and the keys that act on whatever has the focus on the sheet.
import page
import widgets/shortcuts { Command }
import ./changes
import ./diagram { Point }
import ./frame
import ./layout { shifted }
import ./pointer
import ./things { Named, Thing }
import ./tools { Tool }

pub type Action = choose(Tool) | cancel | remove | undo | redo

pub live commands = Tool.all.map(tool => Command {
  id: Action.choose(tool),
  label: tool.label,
  keys: tool.shortcut,
})
  + [
    Command { id: Action.cancel, label: "Cancel, or let go", keys: "escape" },
    Command { id: Action.remove, label: "Remove selection", keys: "delete" },
    Command { id: Action.undo, label: "Undo", keys: "mod+z" },
    Command { id: Action.redo, label: "Redo", keys: "mod+shift+z" },
  ]

// The key that a Mac calls Delete.
const backspace = Command { id: Action.remove, label: "", keys: "backspace" }

var listener = shortcuts.Listener()

pub fn press(event: KeyEvent) {
  // A dialog keeps its keys to itself, but a menu doesn't.
  if page.rect("[role=menu]") is not none { return }
  wanted = @listener.press(event, @commands + [backspace]) else return
  pointer.cancel()
  match wanted {
    :choose(tool) => tools.choose(tool)
    :cancel => tools.choose(:select)
    :remove => tools.remove_selection()
    :undo => changes.step(:back)
    :redo => changes.step(:forward)
  }
}

// How far each arrow moves a name, in the sheet's own units.
table arrow_step(key: Str) -> (Int, Int)? {
  "ArrowLeft"  => (-10, 0)
  "ArrowRight" => (10, 0)
  "ArrowUp"    => (0, -10)
  "ArrowDown"  => (0, 10)
  else         => none
}

pub fn press_on_name(named: Named, middle: Point, event: KeyEvent) {
  if arrow_step(event.key) is some((dx, dy)) {
    tools.move(named, shifted(middle, dx, dy))
    frame.follow_focus()
  }

  press_on(named.thing(), event)
}

// Enter and Space click a name or a link. The arrows stop here too, or they would pan the frame.
pub fn press_on(thing: Thing, event: KeyEvent) {
  is_click = event.key is "Enter" | " "
  if is_click { tools.click(thing) }
  if is_click or arrow_step(event.key) is not none {
    event.prevent_default()
    event.stop_propagation()
  }
}
