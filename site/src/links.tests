// The route that's found to each site, by number.
fn routes_over(pairs: [(Int, Int)]) -> List<List<Int>> {
  links = pairs.filter_map(((a, b)) => Link.between(SiteId(a), SiteId(b)))
  find_routes(links).map((_, route) => route.map(site => Int(site)))
}

expect Link.between(SiteId(3), SiteId(3)) is none
expect Link.between(SiteId(3), SiteId(1)) == Link.between(SiteId(1), SiteId(3))
expect routes_over([]) == [[0]]

test "a loop that's cut off from the center carries nothing" {
  expect routes_over([(0, 1), (2, 3), (3, 4), (4, 2)]) == [[0], [0, 1]]
}

test "of several routes, the one with the fewest hops is found" {
  ring = [(0, 1), (1, 2), (2, 3), (3, 4), (4, 0)]
  expect routes_over(ring) == [[0], [0, 1], [0, 4], [0, 1, 2], [0, 4, 3]]
}
