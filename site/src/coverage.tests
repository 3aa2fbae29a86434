import ./small_networks { SiteNumber, SmallQuota, small_diagram }

test "a station with three paths counts once" {
  diagram = small_diagram([(0, 1), (0, 2), (6, 0), (6, 1), (6, 2)], 2)
  expect Coverage(diagram, []).reporting.values() == [1, 0]
}

test "stations on a loop of relays fall silent when the loop is cut off" {
  diagram = small_diagram([(0, 1), (1, 2), (2, 3), (3, 4), (4, 2), (5, 3), (6, 4), (8, 0)], 1)
  expect Coverage(diagram, []).reporting.values() == [2, 1]
  cut_off = Coverage(diagram, [:site(SiteId(1))])
  expect cut_off.reporting.values() == [1, 0] and cut_off.short_areas == [AreaId(1)]
}

test "the counts match a plain flood from the center" (
  pairs: List<(SiteNumber, SiteNumber)>,
  needed: SmallQuota,
  lost: SiteNumber,
) {
  var is_heard = List.filled_by(10, n => n == 0)
  for _ in 0..10 {
    for (a, b) in pairs {
      if a != lost and b != lost and (is_heard[a] or is_heard[b]) {
        is_heard[a] = true
        is_heard[b] = true
      }
    }
  }

  coverage = Coverage(small_diagram(pairs, needed), [:site(SiteId(lost))])
  counts = [[6, 8].count(n => is_heard[n]), [5, 7, 9].count(n => is_heard[n])]
  expect coverage.reporting.values() == counts
  expect coverage.short_areas == [0, 1].filter(n => counts[n] < needed).map(n => AreaId(n))
}
