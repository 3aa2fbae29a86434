// Every way to change the network. Each starts from the newest save, by way of `saves.update`, so
// no caller has to allow for a tab that has missed another's work.
import widgets/toasts
import ./diagram { Diagram, Edit }
import ./history { Direction }
import ./network { Network, Part }
import ./refusals { Refusal }
import ./saves
import ./state
import ./things { Thing, added_or_removed, named_by, things_in }

// Makes all of the edits as one step, or else says why not and makes none.
pub fn apply(edits: [Edit]) { apply_planned(edits.flat_map(named_by), _ => edits) }

// This is for edits that depend on the network, as a free id does. `plan` is called once the page
// is up to date, if all that was `shown` is still there. Returns the edits that were made.
pub fn apply_planned(shown: [Thing], plan: fn(Diagram) -> List<Edit>) -> ignorable List<Edit> {
  var edits = List<Edit>()
  is_made = make(:ordinary, shown, network => {
    edits = plan(network.diagram)
    for change in edits { network.apply(change) }
  })

  if is_made { edits } else { [] }
}

pub fn apply_keystroke(change: Edit) {
  make(:keystroke, named_by(change), network => network.apply(change))
}

// This goes by what was on show, so a button does as it says even if another tab got there first.
pub fn toggle_strike(part: Part) {
  was_shown_struck = state.struck.has(part)
  make(:ordinary, [Thing.of(part)], network => {
    if was_shown_struck { network.restore(part) } else { network.strike(part) }
  })
}

pub fn replace_with(next: Network) { make(:replacement, [], network => network = next) }

pub fn step(direction: Direction) { saves.update(newest => history.step(direction, newest)) }

type Kind = ordinary | keystroke | replacement

// Changes the newest network, saves it, and records that for Undo. If the change is refused, or
// anything that was `shown` turns out to be gone, this says why and returns false.
fn make(kind: Kind, shown: [Thing], change: fn(edit Network) fails Refusal) -> ignorable Bool {
  if kind != :keystroke { history.finish_typing() }
  meant = shown.map(thing => state.hold(thing))
  saves.update(newest => {
    if not meant.all(held => state.is_there(held)) { fail Refusal.missing }
    var next = copy newest
    change(edit next.network)
    if next.network == newest.network { return none }
    history.record(newest, kind == :keystroke)

    renewed = to_stamp(kind, newest.network.diagram, next.network.diagram)
    next.stamps.renew(renewed, Random.below(1 << 48))  // A count would repeat after an undo.
    next
  }) catch refusal {
    toasts.show(refusal.reason)
    return false
  }

  true
}

// A network that replaces another is all new, though they may share ids.
fn to_stamp(kind: Kind, before: Diagram, after: Diagram) -> List<Thing> {
  match kind {
    :ordinary => added_or_removed(before, after)
    :keystroke => []
    :replacement => things_in(after).keys()
  }
}
