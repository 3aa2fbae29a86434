import ./sample { sample, site_named }
import ./small_networks { SiteNumber, small_diagram }

fn bold_names(struck: [Str]) -> List<Text> {
  diagram = sample().diagram
  parts = struck.map(name => Part.site(site_named(diagram, name)))
  WeakPoints(diagram, parts).relays.map(id => "{diagram.sites[id].name}")
}

test "the sample has just one weakness, among all its relays, stations and links" {
  diagram = sample().diagram
  sawmill = Part.site(site_named(diagram, "Sawmill"))
  expect find_weaknesses(diagram, []) == [Weakness { part: sawmill, area: AreaId(0) }]
}

test "striking out one relay shows which would be next, and hides none" {
  expect bold_names([]) == ["Sawmill"]
  expect bold_names(["Windy Gap"]) == ["Raven Crag", "Sawmill"]
  expect bold_names(["Windy Gap", "Raven Crag"]) == ["Sawmill"]
}

test "an area that's short with everything working blames no relay" {
  chain: List<(SiteNumber, SiteNumber)> = [(0, 1), (1, 6)]
  expect WeakPoints(small_diagram(chain, 1), []).relays == [SiteId(1)]
  expect WeakPoints(small_diagram(chain, 2), []).relays == []
}
