import ./model
import ./network { Part }
import ./refusals { Refusal }
import ./sample { link_named, sample, site_named }
import ./small_networks { as_saved, random_network }

test "the first station starts an area, wherever it's put" (at: Point) {
  var diagram = Diagram("Center", at)
  for change in new_station(diagram, as_saved(diagram), SiteId(1), at) { diagram.apply(change) }
  expect diagram.sites_with(:station(AreaId(0))) == [SiteId(1)]
}

test "the emptiest point of the sample is well clear of every name" {
  diagram = sample().diagram
  point = emptiest_point(as_saved(diagram))
  expect diagram.sites.all((_, site) => site.at.squared_distance(point) > 100 * 100)
}

test "an area is as near as its nearest station, however far off its name is" {
  // This is beside Ash Creek, in the caldera, though Larch Fault's name is the nearer.
  diagram = sample().diagram
  expect nearest_area(diagram, as_saved(diagram), Point { x: 600, y: 230 }) == AreaId(0)
}

test "a relay on a link goes halfway, under the first name and id that are free" {
  var diagram = sample().diagram
  high_camp = site_named(diagram, "High Camp")
  diagram.apply(:remove_site(high_camp))
  diagram.apply(:rename_site(site_named(diagram, "Quarry"), "Relay 1"))
  diagram.apply(:rename_area(AreaId(0), "Relay 2"))
  link = link_named(diagram, "Sawmill", "Inlet")
  diagram.apply(relay_on(diagram, as_saved(diagram), link, diagram.unused_site_id()))
  expect diagram.sites[high_camp]
    == Site { name: "Relay 3", role: :relay, at: Point { x: 230, y: 417 } }
  expect diagram.links.keys().filter(it => it.touches(high_camp))
    == ["Sawmill", "Inlet"].map(end => link_named(diagram, end, "Relay 3"))
}

test "a relay on a link works, and losing it or either of its links is like losing the old link" (
  seed: Int,
) {
  before = random_network(seed)
  id = before.diagram.unused_site_id()
  for link in before.diagram.links {
    var after = copy before
    change = relay_on(before.diagram, as_saved(before.diagram), link, id)
    struck = before.struck.keys()
    if struck.has(:link(link)) {
      expect after.apply(change) fails Refusal.struck_out
      expect after == before
      continue
    }

    after.apply(change)
    expect after.struck.keys() == struck

    expect model.heard(after.diagram, struck).filter(site => site != id)
      == model.heard(before.diagram, struck)
    new_links = after.diagram.links.keys().filter(it => it.touches(id))
    expect new_links.size == 2
    for part in new_links.map(it => Part.link(it)) + [Part.site(id)] {
      expect model.heard(after.diagram, struck + [part]).filter(site => site != id)
        == model.heard(before.diagram, struck + [Part.link(link)])
    }
  }
}
