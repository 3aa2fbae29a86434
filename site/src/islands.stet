// What one new link would bring in. It can only help by joining a site that's cut off, its landing,
// to one that's heard and passes data on, and it doesn't matter which of those it joins.
import ./links { Link, SiteId, Walk, center, find_routes, has_route, is_route }

part proofs/islands

// Whether the site would be heard, given a new link from the center to the landing.
pub spec fn is_heard_via(
  links: [Link],
  end_only: Set<SiteId>,
  landing: SiteId,
  site: SiteId,
) -> Bool {
  has_route(bridged(links, landing), end_only, site)
}

pub spec fn bridged(links: [Link], landing: SiteId) -> [Link] {
  if Link.between(center, landing) is some(bridge) { links + [bridge] } else { links }
}

// Sites that are cut off, and would all be heard over a new link to any of the `landings`. A
// station that's end only can be on several islands, but is a landing only for itself.
pub data Island { sites: Set<SiteId>, landings: Set<SiteId> }

pub fn Island.new(
  links: [Link],
  end_only: Set<SiteId>,
  heard: Set<SiteId>,
  landing: SiteId,
) -> Island {
  proved require every site: SiteId { heard.has(site) == has_route(links, end_only, site) }
  proved require not heard.has(landing) and not end_only.has(center)
  claim result.landings.has(landing)
  claim every other in result.landings {
    not heard.has(other) and every site: SiteId {
      is_heard_via(links, end_only, other, site) == (heard.has(site) or result.sites.has(site))
    }
  }

  proof the_landing_is_heard(links, end_only, landing)
  if end_only.has(landing) {
    proof an_end_only_landing_brings_no_other(links, end_only, landing)
    return Island { sites: Set.of([landing]), landings: Set.of([landing]) }
  }

  bridge = Link.between(center, landing) else panic("the center is always heard")
  routes = find_routes(copy links + [bridge], end_only)
  prove every site: SiteId {
    routes.has(site) == is_heard_via(links, end_only, landing, site)
  }

  sites = Set.of(routes.keys().filter(site => not heard.has(site)))
  prove every site: SiteId {
    sites.has(site) == (routes.has(site) and not heard.has(site))
  }

  landings = sites.filter(site => not end_only.has(site))
  prove every other in landings {
    every site: SiteId {
      is_heard_via(links, end_only, other, site) == is_heard_via(links, end_only, landing, site)
    }
  } by {
    landings_are_alike(links, end_only, landing, other)
  }

  Island { sites, landings }
}
