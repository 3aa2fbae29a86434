import ./helpers { SiteNumber, SmallQuota, random_network, small_diagram }
import ./trial { Verdict }

fn compare_with_trying_each_link(drawn: Diagram) {
  suggested = suggest(drawn)
  var diagram = copy drawn
  for low in 0..10 {
    for high in low + 1..10 {
      link = Link { low: SiteId(low), high: SiteId(high) }
      diagram.apply(if diagram.links.has(link) { :discard_trial } else { :try_link(link) })
      verdict = Verdict(diagram)
      tried = Suggestion { link, revived: verdict.revived.size, cured: verdict.cured.size }
      expect suggested.filter(it => it.link == link)
        == [tried].filter(it => it.revived + it.cured > 0)
    }
  }

  expect suggested == suggested.sorted_by(it => {
    (a, b) = (drawn.sites[it.link.low].at, drawn.sites[it.link.high].at)
    (-it.revived, -it.cured, (a.x - b.x).pow(2) + (a.y - b.y).pow(2))
  })
}

test "the search agrees with trying each link in turn" (
  pairs: [(SiteNumber, SiteNumber); 10],
  needed: SmallQuota,
) {
  set_time_limit(120s)
  compare_with_trying_each_link(small_diagram(pairs, needed))
}

test "it agrees too when most sites are connected, and the radio is on trial elsewhere" {
  set_time_limit(120s)
  for seed in 0..40 { compare_with_trying_each_link(random_network(seed).diagram) }
}
