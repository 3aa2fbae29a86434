// Searches every pair of sites for the places where the spare radio would do the most good.
import locale
import ./coverage { Coverage, working_links }
import ./diagram { AreaId, Diagram }
import ./links { Link, SiteId, center, find_routes }
import ./network { Part }
import ./weakness { find_weaknesses }
import ./wording { link_name }

// `revived` counts short areas that would have enough, and `cured` counts weaknesses that would go.
pub data Suggestion { key link: Link, revived: Int = 0, cured: Int = 0 }

// Of the links that would help, `ruled_out` counts those that aren't offered.
pub data Search { allowed: List<Suggestion>, ruled_out: Int }

pub fn suggest(diagram: Diagram) -> Search {
  helpful = find_helpful(diagram.without_trial())
  allowed = helpful.filter(it => not diagram.is_ruled_out(it.link))
  Search { allowed, ruled_out: helpful.size - allowed.size }
}

// The best few, in order. Of two that help as much, the shorter wins, and then the first by name.
pub fn best(diagram: Diagram, suggestions: [Suggestion], most: Size) -> List<Suggestion> {
  count = min(most, suggestions.size)
  worst_rank = suggestions.map(it => rank(diagram, it)).sorted()[..count].last() else return []

  // There can be thousands, and names are slow to compare, so the rest are dropped first.
  var leading = suggestions.filter(it => rank(diagram, it) <= worst_rank)
  locale.sort_by(edit leading, it => link_name(diagram, it.link))
  leading.sorted_by(it => rank(diagram, it))[..count]
}

fn rank(diagram: Diagram, suggestion: Suggestion) -> (Int, Int, Int) {
  (from, to) = (diagram.sites[suggestion.link.low], diagram.sites[suggestion.link.high])
  (-suggestion.revived, -suggestion.cured, from.at.squared_distance(to.at))
}

fn find_helpful(diagram: Diagram) -> List<Suggestion> {
  var found = Map<Link, Suggestion>()
  for area in Coverage(diagram, []).short_areas {
    for link in remedies(diagram, [], area) {
      found.get_or_insert(link, Suggestion { link }).revived += 1
    }
  }

  for weakness in find_weaknesses(diagram, []) {
    for link in remedies(diagram, [weakness.part], weakness.area) {
      found.get_or_insert(link, Suggestion { link }).cured += 1
    }
  }

  found.values()
}

// The new links that would each give a short area enough stations. A link can only help by joining
// an island to a site that's still connected and passes data on, and it doesn't matter which.
fn remedies(diagram: Diagram, lost: [Part], area: AreaId) -> List<Link> {
  coverage = Coverage(diagram, lost)
  missing = diagram.areas[area].needed - coverage.reporting[area]
  shore = coverage.routes.keys().filter(id => not diagram.end_only.has(id))
  var found = List<Link>()
  for island in islands(diagram, lost, coverage) {
    if island.sites.count(id => diagram.sites[id].role == :station(area)) < missing { continue }
    for near in shore {
      found += island.landings.filter_map(far => Link.between(near, far))
    }
  }

  found.filter(link => not diagram.links.has(link))
}

// Working sites that are cut off, and would all be heard over a new link to any of the `landings`.
data Island { sites: List<SiteId>, landings: List<SiteId> }

// A station that's end only can be on several islands, but is a landing only for itself.
fn islands(diagram: Diagram, lost: [Part], coverage: Coverage) -> List<Island> {
  working = working_links(diagram, lost)
  var found = List<Island>()
  for id, _ in diagram.sites {
    if coverage.routes.has(id) or lost.has(:site(id)) or found.any(it => it.landings.has(id)) {
      continue
    }

    if diagram.end_only.has(id) {
      found.push(Island { sites: [id], landings: [id] })
      continue
    }

    bridge = Link.between(center, id) else continue
    routes = find_routes(copy working + [bridge], diagram.end_only)
    sites = routes.keys().filter(site => not coverage.routes.has(site))
    found.push(Island { sites, landings: sites.filter(site => not diagram.end_only.has(site)) })
  }

  found
}
