// The route that's found to each site, by number.
fn routes_over(pairs: [(Int, Int)], end_only: [Int] = []) -> List<List<Int>> {
  links = pairs.filter_map(((a, b)) => Link.between(SiteId(a), SiteId(b)))
  find_routes(links, Set.of(end_only.map(n => SiteId(n))))
    .map((_, route) => route.map(site => Int(site)))
}

expect Link.between(SiteId(3), SiteId(3)) is none
expect Link.between(SiteId(3), SiteId(1)) == Link.between(SiteId(1), SiteId(3))
expect routes_over([]) == [[0]]

test "a loop that's cut off from the center carries nothing" {
  expect routes_over([(0, 1), (2, 3), (3, 4), (4, 2)]) == [[0], [0, 1]]
}

test "of several routes, the one with the fewest hops is found" {
  ring = [(0, 1), (1, 2), (2, 3), (3, 4), (4, 0)]
  expect routes_over(ring) == [[0], [0, 1], [0, 4], [0, 1, 2], [0, 4, 3]]
}

test "a route can finish at a site that's end only, but goes the long way round it" {
  ring = [(0, 1), (1, 2), (2, 3), (3, 4), (4, 0)]
  expect routes_over(ring, end_only: [1]) == [[0], [0, 1], [0, 4], [0, 4, 3], [0, 4, 3, 2]]
  expect routes_over(ring, end_only: [1, 3]) == [[0], [0, 1], [0, 4], [0, 4, 3]]
}
