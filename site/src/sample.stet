// The invented network that the page opens with. Signal Peak looks like the relay to worry about,
// but everything can go round it. The ring of relays in the caldera looks safe, with its two ways
// down, but both of those meet at Sawmill.
import ./diagram { Area, AreaId, Diagram, Name, Point, Role, Site }
import ./links { Link, SiteId }
import ./network { Network }

const caldera = AreaId(0)
const fault = AreaId(1)
const lake = AreaId(2)

const areas = [
  (caldera, Area { name: "Cinder Caldera", needed: 3, at: Point { x: 270, y: 50 } }),
  (fault, Area { name: "Larch Fault", needed: 3, at: Point { x: 835, y: 70 } }),
  (lake, Area { name: "Mirror Lake", needed: 3, at: Point { x: 125, y: 635 } }),
]

const sites = [
  site("High Camp", :relay, 290, 215),
  site("Raven Crag", :relay, 185, 305),
  site("Windy Gap", :relay, 405, 300),
  site("Sawmill", :relay, 320, 405),
  site("Signal Peak", :relay, 565, 385),
  site("Ferry Hill", :relay, 345, 525),
  site("Eagle Nest", :relay, 770, 280),
  site("Quarry", :relay, 795, 505),
  site("Fumarole", :station(caldera), 75, 235),
  site("Obsidian", :station(caldera), 150, 145),
  site("North Rim", :station(caldera), 345, 125),
  site("Pumice Flat", :station(caldera), 455, 185),
  site("Ash Creek", :station(caldera), 560, 240),
  site("Scarp", :station(fault), 735, 160),
  site("Tamarack", :station(fault), 900, 185),
  site("Sag Pond", :station(fault), 910, 375),
  site("Deer Lick", :station(fault), 740, 400),
  site("Old Mine", :station(fault), 905, 605),
  site("Inlet", :station(lake), 140, 430),
  site("Boathouse", :station(lake), 120, 540),
  site("Heron Bay", :station(lake), 305, 630),
  site("Spillway", :station(lake), 455, 645),
]

const linked_names = [
  ("Observatory", "Signal Peak"), ("Observatory", "Ferry Hill"), ("Observatory", "Quarry"),
  ("Sawmill", "Signal Peak"), ("Sawmill", "Ferry Hill"), ("Sawmill", "Raven Crag"),
  ("Sawmill", "Windy Gap"), ("High Camp", "Raven Crag"), ("High Camp", "Windy Gap"),
  ("Eagle Nest", "Signal Peak"), ("Fumarole", "Raven Crag"), ("Obsidian", "Raven Crag"),
  ("Obsidian", "High Camp"), ("North Rim", "High Camp"), ("Pumice Flat", "Windy Gap"),
  ("Ash Creek", "Signal Peak"), ("Scarp", "Eagle Nest"), ("Tamarack", "Eagle Nest"),
  ("Sag Pond", "Eagle Nest"), ("Sag Pond", "Quarry"), ("Deer Lick", "Signal Peak"),
  ("Deer Lick", "Quarry"), ("Old Mine", "Quarry"), ("Inlet", "Sawmill"), ("Inlet", "Boathouse"),
  ("Boathouse", "Ferry Hill"), ("Heron Bay", "Ferry Hill"), ("Spillway", "Ferry Hill"),
  ("Spillway", "Observatory"),
]

fn site(name: Name, role: Role, x: Int, y: Int) -> Site { Site { name, role, at: Point { x, y } } }

pub fn sample() -> Network {
  Network(draw() catch e { panic("the sample is misdrawn: {e.reason}") })
}

fn draw() -> Diagram {
  var diagram = Diagram("Observatory", Point { x: 595, y: 560 })
  for (id, area) in areas { diagram.apply(:add_area(id, area)) }
  for new_site in sites { diagram.apply(:add_site(diagram.unused_site_id(), new_site)) }
  for (a, b) in linked_names { diagram.apply(:add_link(link_named(diagram, a, b))) }
  diagram
}

pub fn site_named(diagram: Diagram, name: Str) -> SiteId {
  diagram.sites.keys().first_where(id => diagram.sites[id].name == name) else panic("no {name}")
}

pub fn link_named(diagram: Diagram, a: Str, b: Str) -> Link {
  Link.between(site_named(diagram, a), site_named(diagram, b)) else panic("{a} links to itself")
}
