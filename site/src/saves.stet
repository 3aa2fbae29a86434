// The network as it's kept in the browser, where every tab shares it.
import storage
import ./history
import ./sample { sample }
import ./things { Snapshot, Stamps }

// If another tab saves, the history is dropped, or Undo here would erase the work that was done
// there.
live saved = storage.slot("network", sample(), area: :unsent, on.outside_change: history.forget())

// Earlier versions of the page saved here, where a crash could lose a minute of work. It's only
// read, and only until the first change is saved.
live saved_earlier = storage.slot("network", sample())
live has_saved = @saved.found is not none or @saved.is_unreadable

// The same two as plain text, which can be offered as a file if it isn't a network.
live saved_text = storage.slot("network", Text(), from_text: verbatim, area: :unsent)
live earlier_text = storage.slot("network", Text(), from_text: verbatim)

// Only open tabs need these, so they're kept apart from the network, and out of its files.
live saved_stamps = storage.slot("stamps", Stamps(), area: :unsent, shows_notice: false)

// These are as this tab last heard of them. A tab that was frozen may have missed a newer save.
pub live current = if @has_saved { @saved.value } else { @saved_earlier.value }
pub live stamps = @saved_stamps.value

pub live unreadable_text: Text? = if @saved.is_unreadable {
  @saved_text.value
} else if not @has_saved and @saved_earlier.is_unreadable {
  @earlier_text.value
} else {
  none
}

// Reads the save again, which also brings all that's worked out from it up to date.
pub fn newest() -> Snapshot {
  @saved.read_again()
  @saved_text.read_again()
  @saved_stamps.read_again()
  Snapshot { network: @current, stamps: @stamps }
}

// This is the only way to save, so every change starts from the newest save and can't erase another
// tab's work. If `change` returns none or fails, nothing is saved.
pub fn update<E>(change: fn(Snapshot) -> Snapshot? fails E) fails E {
  next = change(newest()) else return

  // The stamps go first, so that no tab sees a new thing with an old stamp.
  if next.stamps != @stamps { @saved_stamps.set(next.stamps) }
  @saved.set(next.network)
}

fn verbatim(text: Str) -> Text? { text }
