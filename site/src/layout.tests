fn mill_at(x: Int, y: Int) -> Label { Label(Point { x, y }, "Mill", :upright, "") }

test "a hairline stops short of both names" {
  expect Span(mill_at(100, 50), mill_at(300, 50))
    == Span { line: Line { x1: 125.0, y1: 50.0, x2: 275.0, y2: 50.0 }, grip: none }
}

test "a hairline between names that overlap is still drawn, and its middle half is a grip" {
  span = Span(mill_at(100, 50), mill_at(120, 50))
  expect span.line == Line { x1: 100.0, y1: 50.0, x2: 120.0, y2: 50.0 }
  expect span.grip == Line { x1: 105.0, y1: 50.0, x2: 115.0, y2: 50.0 }
}

test "names and hairlines stay on the sheet" (a: Point, b: Point) {
  label = Label(a, "W".repeat(28), :capitals, "caption")
  expect label.half_width <= label.x <= 1000.0 - label.half_width
  line = Span(label, mill_at(b.x, b.y)).line
  expect [line.x1, line.x2].all(x => 0.0 <= x <= 1000.0)
  expect [line.y1, line.y2].all(y => 0.0 <= y <= 700.0)
}
