// The network that's open, its history, and all that's worked out from it.
import storage
import extra/undo
import widgets/toasts
import ./coverage { Coverage }
import ./diagram { Edit, Refusal }
import ./network { Network, Part }
import ./sample { sample }
import ./things { Held, Stamps, Thing, added_or_removed, named_by, things_in }
import ./weakness { WeakPoints }

// If another tab saves, the history is dropped, or Undo here would erase the work that was done
// there.
live saved = storage.slot("network", sample(), area: :unsent, on.outside_change: forget_history())

// Earlier versions of the page saved here, where a crash could lose a minute of work. It's only
// read, and only until the first change is saved.
live saved_earlier = storage.slot("network", sample())
live has_saved = @saved.found is not none or @saved.is_unreadable

// The same two as plain text, which can be offered as a file if it isn't a network.
live saved_text = storage.slot("network", Text(), from_text: verbatim, area: :unsent)
live earlier_text = storage.slot("network", Text(), from_text: verbatim)

// Only open tabs need these, so they're kept apart from the network, and out of its files.
live stamps = storage.slot("stamps", Stamps(), area: :unsent, shows_notice: false)

var history = undo.History<(Network, Stamps)>.new(200)
var is_typing = false

pub live current = if @has_saved { @saved.value } else { @saved_earlier.value }

pub live unreadable_text: Text? = if @saved.is_unreadable {
  @saved_text.value
} else if not @has_saved and @saved_earlier.is_unreadable {
  @earlier_text.value
} else {
  none
}

pub live can_undo = @history.can_undo()
pub live can_redo = @history.can_redo()

pub live diagram = @current.diagram
live on_sheet = things_in(@diagram)
pub live struck = @current.struck.keys()
pub live coverage = Coverage(@diagram, @struck)
pub live short_at_best = Coverage(@diagram, []).short_areas
pub live weak_points = WeakPoints(@diagram, @struck)

// A tab that was frozen may not have heard what another saved. So each change starts here, or it
// would save over that work.
pub fn catch_up() {
  @saved.read_again()
  @saved_text.read_again()
  @stamps.read_again()
}

pub fn hold(thing: Thing) -> Held { @stamps.value.hold(thing) }

pub fn is_there(held: Held) -> Bool { @on_sheet.has(held.thing) and hold(held.thing) == held }

// Catches up, and then says so and returns false if any of these has turned out to be gone.
pub fn catch_up_on(shown: [Thing]) -> Bool {
  meant = shown.map(thing => hold(thing))
  catch_up()
  are_there = meant.all(held => is_there(held))
  if not are_there { toasts.show(Refusal.missing.reason) }
  are_there
}

pub fn replace_with(next: Network) {
  catch_up()
  save_step(next, is_all_new: true)
}

fn save_step(next: Network, is_all_new: Bool = false) {
  @is_typing = false
  if next == @current { return }
  @history.record((@current, @stamps.value))
  changed = if is_all_new {
    things_in(next.diagram).keys()
  } else {
    added_or_removed(@diagram, next.diagram)
  }

  var next_stamps = copy @stamps.value
  next_stamps.renew(changed, Random.below(1 << 48))  // A count would repeat after an undo.
  save(next, next_stamps)
}

// The stamps go first, so that no tab sees a new thing with an old stamp.
fn save(next: Network, next_stamps: Stamps) {
  if next_stamps != @stamps.value { @stamps.set(next_stamps) }
  @saved.set(next)
}

pub fn toggle_strike(part: Part) {
  was_shown_struck = @struck.has(part)
  thing: Thing = match part {
    :site(id) => :site(id)
    :link(link) => :link(link)
  }

  if not catch_up_on([thing]) { return }
  var next = copy @current
  if was_shown_struck { next.restore(part) } else { next.strike(part) }
  save_step(next)
}

// Makes all of the edits as one step, or else says why not and makes none.
pub fn apply(edits: [Edit]) { save_step(edited(edits)) }

// A run of keystrokes is one step to undo.
pub fn apply_keystroke(change: Edit) {
  next = edited([change])
  if next == @current { return }
  if @is_typing { @saved.set(next) } else { save_step(next) }
  @is_typing = true
}

pub fn finish_typing() { @is_typing = false }

fn edited(edits: [Edit]) -> Network {
  if not catch_up_on(edits.flat_map(named_by)) { return @current }
  var next = copy @current
  for change in edits {
    next.apply(change) catch refusal {
      toasts.show(refusal.reason)
      return @current
    }
  }

  next
}

pub fn step_back() {
  catch_up()
  var earlier = (copy @current, copy @stamps.value)
  if @history.undo(edit earlier) { save(earlier.0, earlier.1) }
  finish_typing()
}

pub fn step_forward() {
  catch_up()
  var later = (copy @current, copy @stamps.value)
  if @history.redo(edit later) { save(later.0, later.1) }
  finish_typing()
}

fn forget_history() {
  @history.clear()
  finish_typing()
}

fn verbatim(text: Str) -> Text? { text }
