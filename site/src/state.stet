// The network that's open, its history, and all that's worked out from it.
import storage
import extra/undo
import widgets/toasts
import ./coverage { Coverage }
import ./diagram { Edit }
import ./network { Network, Part }
import ./sample { sample }
import ./weakness { WeakPoints }

// If another tab saves, the history is dropped, or Undo here would erase the work that was done
// there.
live saved = storage.slot("network", sample(), on.outside_change: forget_history())
var history = undo.History<Network>.new(200)
var is_typing = false

pub live current = @saved.value
pub live is_unreadable = @saved.is_unreadable
pub live can_undo = @history.can_undo()
pub live can_redo = @history.can_redo()

pub live diagram = @current.diagram
pub live struck = @current.struck.keys()
pub live coverage = Coverage(@diagram, @struck)
pub live weak_points = WeakPoints(@diagram, @struck)

pub fn replace_with(next: Network) {
  @is_typing = false
  if next == @current { return }
  @history.record(@current)
  @saved.set(next)
}

pub fn toggle_strike(part: Part) {
  var next = copy @current
  if @struck.has(part) { next.restore(part) } else { next.strike(part) }
  replace_with(next)
}

// Makes all of the edits as one step, or else says why not and makes none.
pub fn apply(edits: [Edit]) { replace_with(edited(edits)) }

// A run of keystrokes is one step to undo.
pub fn apply_keystroke(change: Edit) {
  next = edited([change])
  if next == @current { return }
  if @is_typing { @saved.set(next) } else { replace_with(next) }
  @is_typing = true
}

pub fn finish_typing() { @is_typing = false }

fn edited(edits: [Edit]) -> Network {
  var next = copy @current
  for change in edits {
    next.apply(change) catch refusal {
      toasts.show(refusal.reason)
      return @current
    }
  }

  next
}

pub fn step_back() {
  var earlier = copy @current
  if @history.undo(edit earlier) { @saved.set(earlier) }
  finish_typing()
}

pub fn step_forward() {
  var later = copy @current
  if @history.redo(edit later) { @saved.set(later) }
  finish_typing()
}

fn forget_history() {
  @history.clear()
  finish_typing()
}
