// Keeps the keyboard's place in a long list, when the button that had the focus has gone.

// Focuses the row that's now at this position, or else the last. It's the row and not its button,
// so that a key that's held down can't go through the whole list.
pub fn focus(list_id: Str, at: Int, row_count: Int) {
  if row_count > 0 { Window.focus_match("#{list_id} li", min(at, row_count - 1)) }
}
