import ./helpers { SiteNumber, SmallQuota, random_network, small_diagram }
import ./trial { Verdict }

fn compare_with_trying_each_link(drawn: Diagram) {
  suggested = suggest(drawn)
  var diagram = copy drawn
  for low in 0..10 {
    for high in low + 1..10 {
      link = Link { low: SiteId(low), high: SiteId(high) }
      diagram.apply(if diagram.links.has(link) { :discard_trial } else { :try_link(link) })
      verdict = Verdict(diagram)
      tried = Suggestion { link, revived: verdict.revived.size, cured: verdict.cured.size }
      expect suggested.filter(it => it.link == link)
        == [tried].filter(it => it.revived + it.cured > 0)
    }
  }

  expect suggested == suggested.sorted_by(it => {
    (a, b) = (drawn.sites[it.link.low].at, drawn.sites[it.link.high].at)
    (-it.revived, -it.cured, (a.x - b.x).pow(2) + (a.y - b.y).pow(2))
  })
}

test "the search agrees with trying each link in turn" (
  pairs: [(SiteNumber, SiteNumber); 10],
  needed: SmallQuota,
  passes_on: [Bool; 5],
) {
  set_time_limit(120s)
  var diagram = small_diagram(pairs, needed)
  compare_with_trying_each_link(diagram)
  for at, passes in passes_on { diagram.apply(:set_passes_on(SiteId(5 + at), passes)) }
  compare_with_trying_each_link(diagram)
}

test "it agrees too when most sites are connected, and the radio is on trial elsewhere" {
  set_time_limit(120s)
  for seed in 0..40 { compare_with_trying_each_link(random_network(seed).diagram) }
}

test "no link is suggested that would need an end-only station to pass data on" {
  // Area 0 needs both 6 and 8, which are cut off together. Area 1 has 5, 7 and 9 on the center.
  var diagram = small_diagram([(6, 8), (0, 5), (0, 7), (0, 9)], 2)
  for n in [5, 6] { diagram.apply(:set_passes_on(SiteId(n), false)) }
  expect suggest(diagram).map(it => (Int(it.link.low), Int(it.link.high))).sorted()
    == [(0, 8), (7, 8), (8, 9)]
}
