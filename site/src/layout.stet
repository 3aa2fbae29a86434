// Where names and hairlines go on the sheet, in the sheet's own units.
import ./diagram { AreaId, Point, sheet_height, sheet_width }
import ./links { SiteId }

// The type that a name and its caption are set in, which is also their class in the style sheet.
// Widths are estimated, and not measured, so that hairlines stay still when a name turns bold.
pub table Lettering | name_letter_width: F64 | caption_letter_width: F64 {
  upright           | 10.0                   | 6.4
  bold              | 10.0                   | 6.4
  italic            | 10.0                   | 6.4
  capitals          | 15.0                   | 6.4
  spaced            | 15.0                   | 8.0
}

// A name as it's drawn. (x, y) is its middle, and the last three are the white space round that.
pub data Label {
  name: Text,
  caption: Text,
  lettering: Lettering,
  x: F64,
  y: F64,
  half_width: F64,
  above: F64,
  below: F64,
}

pub data Line { x1: F64, y1: F64, x2: F64, y2: F64 }

// Where the middle of each name is drawn. Distances are measured between these, since beside an
// edge they aren't the places that are saved.
pub data Middles { sites: Map<SiteId, Point>, areas: Map<AreaId, Point> }

pub fn Label.new(at: Point, name: Str, lettering: Lettering, caption: Str) -> Label {
  name_width = width(name) * lettering.name_letter_width
  caption_width = width(caption) * lettering.caption_letter_width
  half_width = max(name_width, caption_width) / 2.0 + 7.0
  below = if caption.is_empty() { 15.0 } else { 29.0 }
  Label { name, caption, lettering, x: 0.0, y: 0.0, half_width, above: 15.0, below }.moved_to(at)
}

// A label with no words, so that a hairline can run to a bare point and stop just short of it.
pub fn Label.blank(at: Point) -> Label { Label(at, "", :upright, "") }

// A name near an edge is nudged inward, so that none of it is cut off.
pub fn Label.moved_to(self, at: Point) -> Label {
  Label {
    ..self,
    x: F64(at.x).clamp(@half_width, F64(sheet_width) - @half_width),
    y: F64(at.y).clamp(@above, F64(sheet_height) - @below),
  }
}

pub fn Label.middle(self) -> Point { nearest_point(@x, @y) }

// The nearest whole point that's on the sheet.
pub fn nearest_point(x: F64, y: F64) -> Point {
  Point {
    x: x.round().to_int_clamped(0, sheet_width),
    y: y.round().to_int_clamped(0, sheet_height),
  }
}

pub fn shifted(at: Point, dx: Int, dy: Int) -> Point {
  nearest_point(F64(at.x + dx), F64(at.y + dy))
}

// This is in ordinary letters.
fn width(text: Str) -> F64 {
  var letters = 0.0
  for letter in text.chars { letters += relative_width(letter) }
  letters
}

fn relative_width(letter: Char) -> F64 {
  match letter {
    ' ' | 'f' | 'i' | 'j' | 'l' | 'r' | 't' => 0.7
    'm' | 'w' | 'A'..='Z' => 1.5
    '\u{2e80}'..='\u{10ffff}' => 2.1  // East Asian scripts and emoji
    else => 1.0
  }
}

// Where a link is drawn. A cramped one lies wholly under its names' targets, so it also has a
// `grip`, which is the stretch of it that takes clicks in their place.
pub data Span { line: Line, grip: Line? }

// A hairline stops short of the names at its ends. It's cramped if they're too close to leave room
// for that. Then it runs from middle to middle, and shows in whatever gap their words leave.
pub fn Span.new(from: Label, to: Label) -> Span {
  match open_stretch(from, to) {
    some((leaves, arrives)) => Span { line: stretch(from, to, leaves, arrives), grip: none }
    none => Span { line: stretch(from, to, 0.0, 1.0), grip: stretch(from, to, 0.25, 0.75) }
  }
}

// The line between two fractions of the way from one label's middle to another's.
fn stretch(from: Label, to: Label, start: F64, end: F64) -> Line {
  (dx, dy) = (to.x - from.x, to.y - from.y)
  Line {
    x1: from.x + dx * start,
    y1: from.y + dy * start,
    x2: from.x + dx * end,
    y2: from.y + dy * end,
  }
}

// The fractions of the way at which a hairline leaves one label and arrives at the other.
fn open_stretch(from: Label, to: Label) -> (F64, F64)? {
  (dx, dy) = (to.x - from.x, to.y - from.y)
  (leaves, arrives) = (from.exit(dx, dy), 1.0 - to.exit(-dx, -dy))
  if (arrives - leaves) * dx.hypot(dy) >= 4.0 { (leaves, arrives) } else { none }
}

// Whether it goes up from left to right.
pub fn Line.rises(self) -> Bool { (@x2 > @x1) != (@y2 > @y1) }

// The fraction of a step from the middle that's inside the label.
fn Label.exit(self, dx: F64, dy: F64) -> F64 {
  height = if dy < 0.0 { @above } else { @below }
  min(@half_width / max(dx.abs(), @half_width), height / max(dy.abs(), height))
}
