// What's written for each site and area, and so where its name is drawn.
import ./diagram { AreaId, Point, Site }
import ./layout { Label, Lettering, Middles }
import ./links { SiteId }
import ./state
import ./wording

pub live middles = Middles {
  sites: Map.of(state.diagram.sites.keys(), id => {
    (id, site_label(id, state.diagram.sites[id].at).middle())
  }),
  areas: Map.of(state.diagram.areas.keys(), id => {
    (id, area_label(id, state.diagram.areas[id].at).middle())
  }),
}

pub fn site_label(id: SiteId, at: Point) -> Label {
  site = state.diagram.sites[id]
  lettering: Lettering = if site.role == :center { :capitals } else { :plain }
  Label(at, site.name, lettering, caption_of(id, site))
}

pub fn area_label(id: AreaId, at: Point) -> Label {
  Label(at, state.diagram.areas[id].name, :capitals, tally_of(id), caption_lettering: :tally)
}

// What's written in small type under a site's name.
pub fn caption_of(id: SiteId, site: Site) -> Text {
  is_weak_alone = state.weak_points.alone.any(weakness => weakness.part == :site(id))
  match site.role {
    :center => "recording center"
    :station(area) if state.diagram.end_only.has(id) => "{state.diagram.areas[area].name}, end only"
    :station(area) => state.diagram.areas[area].name
    :relay if state.weak_points.relays.has(id) and not is_weak_alone => "if it fails too"
    :relay => ""
  }
}

pub fn tally_of(id: AreaId) -> Text {
  wording.tally(state.coverage.reporting[id], state.diagram.areas[id].needed)
}
