// The steps that this tab can undo and redo.
import extra/undo
import ./things { Snapshot }

pub type Direction = back | forward

var steps = undo.History<Snapshot>.new(200)
var is_typing = false

pub live can_undo = @steps.can_undo()
pub live can_redo = @steps.can_redo()

// A run of keystrokes is one step, until `finish_typing`.
pub fn record(before: Snapshot, is_keystroke: Bool) {
  if not @is_typing { @steps.record(before) }
  @is_typing = is_keystroke
}

pub fn finish_typing() { @is_typing = false }

// Returns where a step that way leads, or none if there's no step to take.
pub fn step(direction: Direction, take from: Snapshot) -> Snapshot? {
  finish_typing()
  has_moved = match direction {
    :back => @steps.undo(edit from)
    :forward => @steps.redo(edit from)
  }

  if has_moved { from } else { none }
}

pub fn forget() {
  @steps.clear()
  finish_typing()
}
