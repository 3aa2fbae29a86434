// Links between sites, and the routes along them to the recording center.
import json { Json }

pub type SiteId = distinct Int

pub const center = SiteId(0)

// A link carries data both ways. Its ends are kept in order, so two sites have only one link.
pub data Link { low: SiteId, high: SiteId } where low < high
pub Link is Json

// Returns none for a link from a site to itself.
pub fn Link.between(a: SiteId, b: SiteId) -> Link? {
  claim if result is some(link) { link.joins(a, b) } else { a == b }

  if a == b { return none }
  Link { low: min(a, b), high: max(a, b) }
}

pub fn Link.touches(self, site: SiteId) -> Bool { @low == site or @high == site }

pub fn Link.joins(self, a: SiteId, b: SiteId) -> Bool {
  (@low == a and @high == b) or (@low == b and @high == a)
}

// The sites along a path, with the center first.
pub type Route = List<SiteId>

// A route of any length, even one too long for a List, so that a proof can always add a hop.
pub spec data Walk { route: Route }

// A route may finish at a site that's end only, but can't go on from one.
pub spec fn is_route(links: [Link], end_only: Set<SiteId>, route: [SiteId], site: SiteId) -> Bool {
  route.size > 0
    and route[0] == center
    and route[route.size - 1] == site
    and every i in 1..route.size {
      not end_only.has(route[i - 1]) and any link in links { link.joins(route[i - 1], route[i]) }
    }
}

// Whether an unbroken path of these links joins the site to the center.
pub spec fn has_route(links: [Link], end_only: Set<SiteId>, site: SiteId) -> Bool {
  any walk: Walk { is_route(links, end_only, walk.route, site) }
}

// Finds one route for each site that has any, by searching outward from the center.
pub fn find_routes(links: [Link], end_only: Set<SiteId>) -> Map<SiteId, Route> {
  claim every site, route in result { is_route(links, end_only, route, site) }
  claim every site: SiteId { result.has(site) == has_route(links, end_only, site) }

  // A Map keeps its entries in order, so it's also the queue of sites to search from.
  var routes = Map<SiteId, Route>(), searched: Size = 0
  routes[center] = [center]
  while searched < routes.size {
    invariant every i in 0..searched { has_neighbors(routes, links, end_only, routes.key_at(i)) }

    add_neighbors(edit routes, links, end_only, copy routes.key_at(searched))
    searched += 1
  }

  prove every site: SiteId {
    every walk: Walk {
      if is_route(links, end_only, walk.route, site) { routes.has(site) }
    }
  } by {
    route_is_found(routes, links, end_only, walk.route, site)
  }

  routes
}

fn add_neighbors(
  edit routes: Map<SiteId, Route>,
  links: [Link],
  end_only: Set<SiteId>,
  here: SiteId,
) {
  proved require routes.has(here)
  proved require every site, route in routes { is_route(links, end_only, route, site) }
  claim every site, route in routes { is_route(links, end_only, route, site) }
  claim has_neighbors(routes, links, end_only, here)
  claim begins_with(routes, old routes)

  if end_only.has(here) { return }
  for link in links {
    invariant begins_with(routes, old routes)

    if not link.touches(here) { continue }
    there = if link.low == here { link.high } else { link.low }
    if not routes.has(there) { routes[there] = routes[here] + [there] }
  }
}

// Whether the routes reach every site whose data this one would pass on.
spec fn has_neighbors(
  routes: Map<SiteId, Route>,
  links: [Link],
  end_only: Set<SiteId>,
  site: SiteId,
) -> Bool {
  end_only.has(site) or every link in links {
    if link.touches(site) { routes.has(link.low) and routes.has(link.high) }
  }
}

spec fn begins_with(routes: Map<SiteId, Route>, earlier: Map<SiteId, Route>) -> Bool {
  earlier.size <= routes.size
    and (every i in 0..earlier.size { routes.key_at(i) == earlier.key_at(i) })
    and every site: SiteId {
      if earlier.has(site) { routes.has(site) }
    }
}

// No route can lead out of a set that has the center and all of its own sites' neighbors.
proof fn route_is_found(
  routes: Map<SiteId, Route>,
  links: [Link],
  end_only: Set<SiteId>,
  route: [SiteId],
  site: SiteId,
) {
  require routes.has(center)
    and every found, _ in routes { has_neighbors(routes, links, end_only, found) }
  require is_route(links, end_only, route, site)
  claim routes.has(site)

  if route.size > 1 {
    route_is_found(routes, links, end_only, route[..route.size - 1], route[route.size - 2])
  }
}
