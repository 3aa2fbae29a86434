// A slow, plain version of the rules, to compare the page with. It reads a diagram's fields, and
// calls none of the code that it checks.
import ./diagram { AreaId, Diagram }
import ./links { Link, SiteId }
import ./network { Part }

pub fn all_links(diagram: Diagram) -> List<Link> {
  diagram.links.keys() + [diagram.trial].filter_map(link => link)
}

pub fn parts(diagram: Diagram) -> List<Part> {
  sites = diagram.sites.filter((_, site) => site.role != :center)
  sites.map((id, _) => Part.site(id)) + all_links(diagram).map(link => Part.link(link))
}

// The sites whose data gets to the center.
pub fn heard(diagram: Diagram, lost: [Part]) -> Set<SiteId> {
  var found = Set.of(diagram.sites.filter((_, site) => site.role == :center).keys())
  working = all_links(diagram).filter(link => {
    [Part.link(link), :site(link.low), :site(link.high)].all(part => not lost.has(part))
  })

  for _ in 0..diagram.sites.size {
    for link in working {
      if [link.low, link.high].any(end => found.has(end) and not diagram.end_only.has(end)) {
        found.extend([link.low, link.high])
      }
    }
  }

  found
}

pub fn reporting(diagram: Diagram, lost: [Part], area: AreaId) -> Int {
  heard(diagram, lost).count(id => diagram.sites[id].role == :station(area))
}

pub fn short_areas(diagram: Diagram, lost: [Part]) -> List<AreaId> {
  diagram.areas.filter((id, area) => reporting(diagram, lost, id) < area.needed).keys()
}

// The areas that have enough now, and wouldn't if this part were lost too.
pub fn dropped_by(diagram: Diagram, lost: [Part], part: Part) -> List<AreaId> {
  short_already = short_areas(diagram, lost)
  short_areas(diagram, lost + [part]).filter(area => not short_already.has(area))
}

pub fn is_weak(diagram: Diagram, lost: [Part], part: Part) -> Bool {
  not dropped_by(diagram, lost, part).is_empty()
}

pub fn survives_any_failure(diagram: Diagram) -> Bool {
  short_areas(diagram, []).is_empty()
    and parts(diagram).all(part => short_areas(diagram, [part]).is_empty())
}

// To do without the trial link is to lose it.
pub fn unbuilt(diagram: Diagram) -> List<Part> {
  [diagram.trial].filter_map(link => link).map(link => Part.link(link))
}

pub fn survives_as_built(diagram: Diagram) -> Bool {
  short_areas(diagram, unbuilt(diagram)).is_empty()
    and parts(diagram).all(part => short_areas(diagram, unbuilt(diagram) + [part]).is_empty())
}

pub fn can_be_built(diagram: Diagram, link: Link) -> Bool {
  diagram.ruled_out_pairs.all(pair => pair != link)
    and diagram.ruled_out_sites.all(id => id != link.low and id != link.high)
}

pub fn name(diagram: Diagram, part: Part) -> Text {
  match part {
    :site(id) => diagram.sites[id].name
    :link(link) => "{diagram.sites[link.low].name} – {diagram.sites[link.high].name}"
  }
}
