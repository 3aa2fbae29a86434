// The network that's open, and all that's worked out from it.
import widgets/toasts
import ./coverage { Coverage }
import ./diagram { Edit }
import ./network { Part }
import ./sample { sample }
import ./weakness { WeakPoints }

var current = sample()

pub live diagram = @current.diagram
pub live struck = @current.struck.keys()
pub live coverage = Coverage(@diagram, @struck)
pub live weak_points = WeakPoints(@diagram, @struck)

pub fn toggle_strike(part: Part) {
  if @struck.has(part) { @current.restore(part) } else { @current.strike(part) }
}

// Makes all of the edits, or else says why not and makes none.
pub fn apply(edits: [Edit]) {
  var edited = copy @current
  for change in edits {
    edited.apply(change) catch refusal { return toasts.show(refusal.reason) }
  }

  @current = edited
}
