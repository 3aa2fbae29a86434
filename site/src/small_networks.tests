// Small networks, made to order or from a seed, for tests of the rules and of the page.
import random
import ./diagram { Area, AreaId, Diagram, Point, Role, Site }
import ./layout { Middles }
import ./links { Link, SiteId }
import ./model
import ./network { Network }

// Site 0 is the center, 1 to 4 are relays, and 5 to 9 are stations, whose area is 0 if they're even
// and 1 if they're odd.
pub type SiteNumber = Int where 0 <= it <= 9
pub type SmallQuota = Int where 1 <= it <= 3

pub fn small_diagram(pairs: [(SiteNumber, SiteNumber)], needed: SmallQuota) -> Diagram {
  corner = Point { x: 0, y: 0 }
  var diagram = Diagram("Center", corner)
  for n in 0..2 {
    diagram.apply(:add_area(AreaId(n), Area { name: "Area {n}", needed, at: corner }))
  }

  for n in 1..=9 {
    role: Role = if n <= 4 { :relay } else { :station(AreaId(n % 2)) }
    at = Point { x: n * n * 12, y: n * 250 % 700 }
    diagram.apply(:add_site(SiteId(n), Site { name: "Site {n}", role, at }))
  }

  for (a, b) in pairs {
    link = Link.between(SiteId(a), SiteId(b)) else continue
    if not diagram.links.has(link) { diagram.apply(:add_link(link)) }
  }

  diagram
}

// Links that are drawn purely at random seldom reach the center. So this starts from a tree with a
// few gaps, adds some loops, and often a trial link, and then strikes out up to three parts.
// In half of them, some stations are end only, and in half, some new links are ruled out.
pub fn random_network(seed: Int) -> Network {
  var rng = random.new(seed), pairs = List<(SiteNumber, SiteNumber)>()
  for n in 1..=9 {
    if rng.chance(0.9) { pairs.push((n, rng.below(n))) }
  }

  for _ in 0..rng.below(12) { pairs.push((rng.below(10), rng.below(10))) }
  var network = Network(small_diagram(pairs, 1))
  if rng.chance(0.25) { network.apply(:set_needed(AreaId(0), 2)) }
  network.apply(:set_needed(AreaId(1), 1 + rng.below(5) / 2))
  if Link.between(SiteId(rng.below(3)), SiteId(rng.below(10))) is some(link) {
    if not network.diagram.links.has(link) { network.apply(:try_link(link)) }
  }

  how_many = if rng.chance(0.5) { 0 } else { 1 + rng.below(3) }
  for part in rng.sample(model.parts(network.diagram), how_many) { network.strike(part) }
  if rng.chance(0.5) {
    for n in rng.sample([5, 6, 7, 8, 9], 1 + rng.below(3)) {
      network.apply(:set_passes_on(SiteId(n), false))
    }
  }

  if rng.chance(0.5) {
    for _ in 0..rng.below(3) {
      network.apply(:set_takes_radio(SiteId(rng.below(10)), false))
    }

    for _ in 0..rng.below(8) {
      link = Link.between(SiteId(rng.below(10)), SiteId(rng.below(10))) else continue
      if not network.diagram.links.has(link) { network.apply(:rule_out_pair(link)) }
    }
  }

  network
}

// For tests that draw nothing, each name is taken to be just where it's saved.
pub fn as_saved(diagram: Diagram) -> Middles {
  Middles {
    sites: Map.of(diagram.sites.keys(), id => (id, diagram.sites[id].at)),
    areas: Map.of(diagram.areas.keys(), id => (id, diagram.areas[id].at)),
  }
}
