// Chooses a name, an area and a place for something that's being added to a diagram.
import ./diagram { Area, AreaId, Diagram, Edit, Name, Point, Site, sheet_height, sheet_width }
import ./layout { Middles }
import ./links { Link, SiteId }

// It takes three arrival times to fix an epicenter.
const usual_quota = 3

pub fn new_area(diagram: Diagram, id: AreaId, at: Point) -> Edit {
  :add_area(id, Area { name: unused_name(diagram, "Area"), needed: usual_quota, at })
}

pub fn new_relay(diagram: Diagram, id: SiteId, at: Point) -> Edit {
  :add_site(id, Site { name: unused_name(diagram, "Relay"), role: :relay, at })
}

pub fn relay_on(diagram: Diagram, middles: Middles, link: Link, id: SiteId) -> Edit {
  require middles.sites.has(link.low) and middles.sites.has(link.high)
  spec a = middles.sites[link.low]
  spec b = middles.sites[link.high]

  // It's as far from one end as from the other, to the nearest unit.
  claim result is :put_relay_on(target, relay, _, at)
    and target == link
    and relay == id
    and -1 <= (at.x - a.x) - (b.x - at.x) <= 1
    and -1 <= (at.y - a.y) - (b.y - at.y) <= 1

  (from, to) = (middles.sites[link.low], middles.sites[link.high])
  halfway = Point { x: (from.x + to.x) / 2, y: (from.y + to.y) / 2 }
  :put_relay_on(link, id, unused_name(diagram, "Relay"), halfway)
}

// A station joins the nearest area. If there's none, it starts one.
pub fn new_station(diagram: Diagram, middles: Middles, id: SiteId, at: Point) -> List<Edit> {
  area = nearest_area(diagram, middles, at) else diagram.unused_area_id()
  station =
    Edit.add_site(id, Site { name: unused_name(diagram, "Station"), role: :station(area), at })
  if diagram.areas.has(area) { return [station] }
  beside = Point { x: at.x, y: if at.y < 120 { at.y + 80 } else { at.y - 80 } }
  [new_area(diagram, area, beside), station]
}

// An area is as near as its name or the nearest of its stations.
fn nearest_area(diagram: Diagram, middles: Middles, at: Point) -> AreaId? {
  var places = middles.areas.map((id, middle) => (id, middle))
  for id, site in diagram.sites {
    if site.role is :station(area) { places.push((area, middles.sites[id])) }
  }

  places.min_by(((_, place)) => place.squared_distance(at)).map(((id, _)) => id)
}

fn unused_name(diagram: Diagram, kind: Str) -> Name {
  names = diagram.sites.map((_, site) => site.name) + diagram.areas.map((_, area) => area.name)
  var number = 1
  while names.any(name => name == "{kind} {number}") { number += 1 }
  "{kind} {number}"
}

// The point that's farthest from any name, for someone who can't point at one.
pub fn emptiest_point(middles: Middles) -> Point {
  taken = middles.sites.values() + middles.areas.values()
  var best = Point { x: 0, y: 0 }, most_room = -1
  for x in 100..sheet_width - 50 by 50 {
    for y in 100..sheet_height - 50 by 50 {
      point = Point { x, y }
      room = taken.map(other => other.squared_distance(point)).min() else 0
      if room > most_room { (best, most_room) = (point, room) }
    }
  }

  best
}
