import messages
import ./model
import ./sample { sample }
import ./small_networks { SiteNumber, SmallQuota, as_saved, random_network, small_diagram }
import ./trial { Verdict }

with Intl = messages.English {}

// Returns how many links would have helped, but are ruled out.
fn compare_with_trying_each_link(drawn: Diagram) -> Int {
  found = suggest(drawn)
  suggested = best(drawn, as_saved(drawn), found.allowed, 45)
  var diagram = copy drawn, ruled_out = 0
  for id in drawn.ruled_out_sites { diagram.apply(:set_takes_radio(id, true)) }
  for pair in drawn.ruled_out_pairs { diagram.apply(:allow_pair(pair)) }
  for low in 0..10 {
    for high in low + 1..10 {
      link = Link { low: SiteId(low), high: SiteId(high) }
      diagram.apply(if diagram.links.has(link) { :discard_trial } else { :try_link(link) })
      verdict = Verdict(diagram)
      tried = Suggestion { link, revived: verdict.revived.size, cured: verdict.cured.size }
      helps = tried.revived + tried.cured > 0
      is_allowed = model.can_be_built(drawn, link)
      expect suggested.filter(it => it.link == link) == [tried].filter(_ => helps and is_allowed)
      ruled_out += Int(helps and not is_allowed)
    }
  }

  expect found.ruled_out == ruled_out
  expect suggested == suggested.sorted_by(it => {
    (a, b) = (drawn.sites[it.link.low].at, drawn.sites[it.link.high].at)
    (
      -it.revived,
      -it.cured,
      (a.x - b.x).pow(2) + (a.y - b.y).pow(2),
      model.name(drawn, :link(it.link)),
    )
  })

  ruled_out
}

test "the search agrees with trying each link in turn" (
  pairs: [(SiteNumber, SiteNumber); 10],
  needed: SmallQuota,
  passes_on: [Bool; 5],
) {
  set_time_limit(120s)
  var diagram = small_diagram(pairs, needed)
  expect compare_with_trying_each_link(diagram) == 0
  for at, passes in passes_on { diagram.apply(:set_passes_on(SiteId(5 + at), passes)) }
  expect compare_with_trying_each_link(diagram) == 0
}

test "it agrees too when most sites are connected, and the radio is on trial elsewhere" {
  set_time_limit(120s)
  var with_rulings = 0
  for seed in 0..120 {
    with_rulings += Int(compare_with_trying_each_link(random_network(seed).diagram) > 0)
  }

  expect with_rulings >= 10
}

test "no link is suggested that would need an end-only station to pass data on" {
  // Area 0 needs both 6 and 8, which are cut off together. Area 1 has 5, 7 and 9 on the center.
  var diagram = small_diagram([(6, 8), (0, 5), (0, 7), (0, 9)], 2)
  for n in [5, 6] { diagram.apply(:set_passes_on(SiteId(n), false)) }
  expect suggest(diagram).allowed.map(it => (Int(it.link.low), Int(it.link.high))).sorted()
    == [(0, 8), (7, 8), (8, 9)]
}

test "the best few are the start of the whole order, even if that cuts through a tie" {
  diagram = sample().diagram
  allowed = suggest(diagram).allowed
  whole = best(diagram, as_saved(diagram), allowed, 200)
  expect whole.size == 105
  for most in 0..=105 {
    expect best(diagram, as_saved(diagram), allowed, most) == whole[..most]
  }
}
