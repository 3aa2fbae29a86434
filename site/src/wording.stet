// The page's words for the things in a diagram.
import ./diagram { AreaId, Diagram, Role }
import ./links { Link, SiteId }
import ./network { Part }

pub fn listed(names: [Text]) -> Text {
  if names.size <= 2 { return names.join(" and ") }
  last = names.size - 1
  "{names[..last].join(", ")} and {names[last]}"
}

expect listed(["a"]) == "a"
expect listed(["a", "b", "c"]) == "a, b and c"

pub fn area_names(diagram: Diagram, areas: [AreaId]) -> Text {
  listed(areas.map(id => "{diagram.areas[id].name}"))
}

pub fn site_names(diagram: Diagram, sites: [SiteId]) -> Text {
  listed(sites.map(id => "{diagram.sites[id].name}"))
}

pub fn part_name(diagram: Diagram, part: Part) -> Text {
  match part {
    :site(id) => diagram.sites[id].name
    :link(link) => link_name(diagram, link)
  }
}

pub fn link_name(diagram: Diagram, link: Link) -> Text {
  "{diagram.sites[link.low].name} – {diagram.sites[link.high].name}"
}

// What's written in small type under a site's name.
pub fn caption(diagram: Diagram, role: Role) -> Text {
  match role {
    :center => "recording center"
    :relay => ""
    :station(area) => diagram.areas[area].name
  }
}

pub fn tally(reporting: Int, needed: Int) -> Text {
  if reporting < needed {
    "only {reporting} reporting, needs {needed}"
  } else {
    "{reporting} reporting, needs {needed}"
  }
}
