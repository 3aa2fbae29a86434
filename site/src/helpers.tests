// Small networks for generated tests.
import ./diagram { Area, AreaId, Diagram, Point, Role, Site }
import ./links { Link, SiteId }

// Site 0 is the center, 1 to 4 are relays, and 5 to 9 are stations, whose area is 0 if they're even
// and 1 if they're odd.
pub type SiteNumber = Int where 0 <= it <= 9
pub type SmallQuota = Int where 1 <= it <= 3

pub fn small_diagram(pairs: [(SiteNumber, SiteNumber)], needed: SmallQuota) -> Diagram {
  corner = Point { x: 0, y: 0 }
  var diagram = Diagram("Center", corner)
  for n in 0..2 {
    diagram.apply(:add_area(AreaId(n), Area { name: "Area {n}", needed, at: corner }))
  }

  for n in 1..=9 {
    role: Role = if n <= 4 { :relay } else { :station(AreaId(n % 2)) }
    at = Point { x: n * n * 12, y: n * 250 % 700 }
    diagram.apply(:add_site(SiteId(n), Site { name: "Site {n}", role, at }))
  }

  for (a, b) in pairs {
    link = Link.between(SiteId(a), SiteId(b)) else continue
    if not diagram.links.has(link) { diagram.apply(:add_link(link)) }
  }

  diagram
}
