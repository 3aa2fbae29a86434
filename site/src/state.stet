// The network that's open, and all that's worked out from it.
import ./coverage { Coverage }
import ./network { Part }
import ./sample { sample }
import ./weakness { WeakPoints }

var current = sample()

pub live diagram = @current.diagram
pub live struck = @current.struck.keys()
pub live coverage = Coverage(@diagram, @struck)
pub live weak_points = WeakPoints(@diagram, @struck)

pub fn toggle_strike(part: Part) {
  if @struck.has(part) { @current.restore(part) } else { @current.strike(part) }
}
