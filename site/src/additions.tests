import ./sample { sample }

test "the first station starts an area, wherever it's put" (at: Point) {
  var diagram = Diagram("Center", at)
  for change in new_station(diagram, SiteId(1), at) { diagram.apply(change) }
  expect diagram.sites_with(:station(AreaId(0))) == [SiteId(1)]
}

test "the emptiest point of the sample is well clear of every name" {
  diagram = sample().diagram
  point = emptiest_point(diagram)
  expect diagram.sites.all((_, site) => site.at.squared_distance(point) > 100 * 100)
}
