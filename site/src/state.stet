// The network that's open, its history, and all that's worked out from it.
import storage
import extra/undo
import widgets/toasts
import ./coverage { Coverage }
import ./diagram { Edit }
import ./network { Network, Part }
import ./sample { sample }
import ./weakness { WeakPoints }

// If another tab saves, the history is dropped, or Undo here would erase the work that was done
// there.
live saved = storage.slot("network", sample(), area: :unsent, on.outside_change: forget_history())

// Earlier versions of the page saved here, where a crash could lose a minute of work. It's only
// read, and only until the first change is saved.
live saved_earlier = storage.slot("network", sample())
live has_saved = @saved.found is not none or @saved.is_unreadable

var history = undo.History<Network>.new(200)
var is_typing = false

pub live current = if @has_saved { @saved.value } else { @saved_earlier.value }

pub live is_unreadable = if @has_saved {
  @saved.is_unreadable
} else {
  @saved_earlier.is_unreadable
}

pub live can_undo = @history.can_undo()
pub live can_redo = @history.can_redo()

pub live diagram = @current.diagram
pub live struck = @current.struck.keys()
pub live coverage = Coverage(@diagram, @struck)
pub live weak_points = WeakPoints(@diagram, @struck)

// A tab that was frozen may not have heard what another saved. So each change starts here, or it
// would save over that work.
pub fn catch_up() { @saved.read_again() }

pub fn replace_with(next: Network) {
  catch_up()
  save_step(next)
}

fn save_step(next: Network) {
  @is_typing = false
  if next == @current { return }
  @history.record(@current)
  @saved.set(next)
}

pub fn toggle_strike(part: Part) {
  was_shown_struck = @struck.has(part)
  catch_up()
  var next = copy @current
  if was_shown_struck { next.restore(part) } else { next.strike(part) }
  save_step(next)
}

// Makes all of the edits as one step, or else says why not and makes none.
pub fn apply(edits: [Edit]) { save_step(edited(edits)) }

// A run of keystrokes is one step to undo.
pub fn apply_keystroke(change: Edit) {
  next = edited([change])
  if next == @current { return }
  if @is_typing { @saved.set(next) } else { save_step(next) }
  @is_typing = true
}

pub fn finish_typing() { @is_typing = false }

fn edited(edits: [Edit]) -> Network {
  catch_up()
  var next = copy @current
  for change in edits {
    next.apply(change) catch refusal {
      toasts.show(refusal.reason)
      return @current
    }
  }

  next
}

pub fn step_back() {
  catch_up()
  var earlier = copy @current
  if @history.undo(edit earlier) { @saved.set(earlier) }
  finish_typing()
}

pub fn step_forward() {
  catch_up()
  var later = copy @current
  if @history.redo(edit later) { @saved.set(later) }
  finish_typing()
}

fn forget_history() {
  @history.clear()
  finish_typing()
}
