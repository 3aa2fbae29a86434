import ./sample { sample }

test "the first station starts an area, wherever it's put" (at: Point) {
  var diagram = Diagram("Center", at)
  for change in new_station(diagram, SiteId(1), at) { diagram.apply(change) }
  expect diagram.sites_with(:station(AreaId(0))) == [SiteId(1)]
}

test "the emptiest point of the sample is well clear of every name" {
  diagram = sample().diagram
  point = emptiest_point(diagram)
  expect diagram.sites.all((_, site) => site.at.squared_distance(point) > 100 * 100)
}

test "an area is as near as its nearest station, however far off its name is" {
  // This is beside Ash Creek, in the caldera, though Larch Fault's name is the nearer.
  expect nearest_area(sample().diagram, Point { x: 600, y: 230 }) == AreaId(0)
}
