// What's written for each site and area, how it's lettered, and so where it's drawn.
import ./diagram { Area, AreaId, Role, Site }
import ./layout { Label, Lettering, Middles }
import ./links { SiteId }
import ./pointer
import ./state
import ./things { Named }
import ./wording

// Every label, where it is when nothing is being dragged.
live at_rest = Map.of(
  state.diagram.areas.map((id, area) => (Named.area(id), area_label(id, area)))
    + state.diagram.sites.map((id, site) => (Named.site(id), site_label(id, site))),
  entry => entry,
)

// These differ from those only in a name that's being dragged.
pub live drawn = following_the_drag(@at_rest)

// Distances go by the names at rest, so a drag changes no answer until it's let go.
pub live middles = Middles {
  sites: Map.of(state.diagram.sites.keys(), id => (id, @at_rest[:site(id)].middle())),
  areas: Map.of(state.diagram.areas.keys(), id => (id, @at_rest[:area(id)].middle())),
}

fn following_the_drag(take labels: Map<Named, Label>) -> Map<Named, Label> {
  if pointer.moving is some((named, to)) and labels.get(named) is some(label) {
    labels[named] = label.moved_to(to)
  }

  labels
}

fn area_label(id: AreaId, area: Area) -> Label {
  Label(area.at, area.name, :spaced, wording.tally(state.coverage.reporting[id], area.needed))
}

fn site_label(id: SiteId, site: Site) -> Label {
  lettering = lettering_of(site.role, state.weak_points.relays.has(id))
  Label(site.at, site.name, lettering, caption_of(id, site))
}

table lettering_of(role: Role, is_weak: Bool) -> Lettering {
  :center     | _     => :capitals
  :station(_) | _     => :italic
  :relay      | true  => :bold
  :relay      | false => :upright
}

// What's written in small type under a site's name.
fn caption_of(id: SiteId, site: Site) -> Text {
  is_weak_alone = state.weak_points.alone.any(weakness => weakness.part == :site(id))
  match site.role {
    :center => "recording center"
    :station(area) if state.diagram.end_only.has(id) => "{state.diagram.areas[area].name}, end only"
    :station(area) => state.diagram.areas[area].name
    :relay if state.weak_points.relays.has(id) and not is_weak_alone => "if it fails too"
    :relay => ""
  }
}
