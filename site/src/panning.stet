// Where to pan a zoomed sheet, so that a name or a link is in its frame.

// One direction of the screen, measured so that the whole picture runs from 0 to 1. The frame has
// its `middle` and its size, and what's to be shown runs `from` one place `to` another.
pub data Axis { middle: F64, frame: F64, from: F64, to: F64 }

// The share of the frame that's left clear beyond whatever is brought into it.
const margin = 0.1

// Returns where the frame's middle should be.
pub fn showing_name(across: Axis, down: Axis) -> (F64, F64) { (across.panned(), down.panned()) }

// If a link is too long for the frame, this shows the nearest stretch of it that fits.
pub fn showing_link(across: Axis, down: Axis) -> (F64, F64) {
  longer = if across.frames() > down.frames() { across } else { down }
  if longer.frames() <= 1.0 { return showing_name(across, down) }
  half = 0.5 / longer.frames()
  nearest = ((longer.middle - longer.from) / (longer.to - longer.from)).clamp(half, 1.0 - half)
  (start, end) = (nearest - half, nearest + half)
  showing_name(across.stretch(start, end), down.stretch(start, end))
}

// The frame stays put if it holds all that's to be shown, or is filled by it.
fn Axis.panned(self) -> F64 {
  target = (@from + @to) / 2.0
  leeway = (1.0 - @frames()).abs() * @frame / 2.0
  if @frame >= 1.0 or (@middle - target).abs() <= leeway { return @middle }
  reach = max(0.0, leeway - @frame * margin)
  @middle.clamp(target - reach, target + reach).clamp(@frame / 2.0, 1.0 - @frame / 2.0)
}

fn Axis.frames(self) -> F64 { (@to - @from).abs() / @frame }

pub fn Axis.reversed(self) -> Axis { Axis { ..self, from: @to, to: @from } }

fn Axis.stretch(self, start: F64, end: F64) -> Axis {
  Axis { ..self, from: @from + (@to - @from) * start, to: @from + (@to - @from) * end }
}
