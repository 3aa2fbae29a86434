// The page's words for the things in a diagram.
import ./diagram { Diagram, Role }
import ./links { Link }

pub fn link_name(diagram: Diagram, link: Link) -> Text {
  "{diagram.sites[link.low].name} – {diagram.sites[link.high].name}"
}

// What's written in small type under a site's name.
pub fn caption(diagram: Diagram, role: Role) -> Text {
  match role {
    :center => "recording center"
    :relay => ""
    :station(area) => diagram.areas[area].name
  }
}

pub fn tally(reporting: Int, needed: Int) -> Text {
  if reporting < needed {
    "only {reporting} reporting, needs {needed}"
  } else {
    "{reporting} reporting, needs {needed}"
  }
}
