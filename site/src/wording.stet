// The page's words for the things in a diagram.
import ./diagram { AreaId, Diagram }
import ./links { Link, SiteId }
import ./network { Part }

pub fn listed(names: [Text], last_word: Str = "and") -> Text {
  if names.size <= 2 { return names.join(" {last_word} ") }
  last = names.size - 1
  "{names[..last].join(", ")} {last_word} {names[last]}"
}

expect listed(["a"]) == "a"
expect listed(["a", "b", "c"]) == "a, b and c"

pub fn area_names(diagram: Diagram, areas: [AreaId]) -> Text {
  listed(areas.map(id => "{diagram.areas[id].name}"))
}

pub fn site_names(diagram: Diagram, sites: [SiteId]) -> Text {
  listed(sites.map(id => "{diagram.sites[id].name}"))
}

// A long list is cut short, since a chain of relays can make dozens of parts weak.
pub fn part_names(diagram: Diagram, parts: [Part], last_word: Str = "and") -> Text {
  names = Set.of(parts).map(part => part_name(diagram, part))
  if names.size <= 3 { return listed(names, last_word) }
  listed([names[0], names[1], "{names.size - 2} more"], last_word)
}

pub fn part_name(diagram: Diagram, part: Part) -> Text {
  match part {
    :site(id) => diagram.sites[id].name
    :link(link) => link_name(diagram, link)
  }
}

pub fn link_name(diagram: Diagram, link: Link) -> Text {
  "{diagram.sites[link.low].name} – {diagram.sites[link.high].name}"
}

pub fn tally(reporting: Int, needed: Int) -> Text {
  if reporting == 0 {
    "none reporting, needs {needed}"
  } else if reporting < needed {
    "only {reporting} reporting, needs {needed}"
  } else {
    "{reporting} reporting, needs {needed}"
  }
}
