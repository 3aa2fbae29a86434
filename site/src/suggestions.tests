import ./helpers { SiteNumber, SmallQuota, small_diagram }
import ./trial { Verdict }

test "the search agrees with trying each link in turn" (
  pairs: [(SiteNumber, SiteNumber); 10],
  needed: SmallQuota,
) {
  set_time_limit(120s)
  var diagram = small_diagram(pairs, needed)
  suggested = suggest(diagram)
  for low in 0..10 {
    for high in low + 1..10 {
      link = Link { low: SiteId(low), high: SiteId(high) }
      diagram.apply(if diagram.links.has(link) { :discard_trial } else { :try_link(link) })
      verdict = Verdict(diagram)
      tried = Suggestion { link, revived: verdict.revived.size, cured: verdict.cured.size }
      expect suggested.filter(it => it.link == link)
        == [tried].filter(it => it.revived + it.cured > 0)
    }
  }

  expect suggested == suggested.sorted_by(it => (-it.revived, -it.cured))
}
