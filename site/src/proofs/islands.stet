// Why one search from each island is enough to judge every new link.
part of islands

pub proof fn a_link_from_the_shore_is_as_good_as_any(
  links: [Link],
  end_only: Set<SiteId>,
  link: Link,
  near: SiteId,
  far: SiteId,
) {
  require link.joins(near, far) and not end_only.has(center)
  require has_route(links, end_only, near)
    and not end_only.has(near)
    and not has_route(links, end_only, far)
  claim every site: SiteId {
    has_route(links + [link], end_only, site) == is_heard_via(links, end_only, far, site)
  }

  the_landing_is_heard(links, end_only, far)
  a_route_goes_on(links + [link], end_only, link, near, far)
  if Link.between(center, far) is some(bridge) {
    a_link_does_no_more(links, end_only, link, near, far, bridge)
    a_link_does_no_more(links, end_only, bridge, center, far, link)
  }
}

pub proof fn any_other_link_adds_nothing(links: [Link], end_only: Set<SiteId>, link: Link) {
  require every near: SiteId {
    every far: SiteId {
      if link.joins(near, far) and has_route(links, end_only, near) and not end_only.has(near) {
        has_route(links, end_only, far)
      }
    }
  }

  claim every site: SiteId {
    has_route(links + [link], end_only, site) == has_route(links, end_only, site)
  }

  routes_go_on(links, end_only)
  no_route_leaves(links + [link], end_only, site => has_route(links, end_only, site))
}

proof fn an_end_only_landing_brings_no_other(
  links: [Link],
  end_only: Set<SiteId>,
  landing: SiteId,
) {
  require end_only.has(landing) and not end_only.has(center)
  claim every site: SiteId {
    is_heard_via(links, end_only, landing, site)
      == (site == landing or has_route(links, end_only, site))
  }

  the_landing_is_heard(links, end_only, landing)

  // Nothing goes on from the landing, so no route can leave it and the sites that were heard.
  routes_go_on(links, end_only)
  no_route_leaves(
    bridged(links, landing),
    end_only,
    site => site == landing or has_route(links, end_only, site),
  )
}

proof fn landings_are_alike(links: [Link], end_only: Set<SiteId>, landing: SiteId, other: SiteId) {
  require not end_only.has(center) and not end_only.has(other)
  require is_heard_via(links, end_only, landing, other) and not has_route(links, end_only, other)
  claim every site: SiteId {
    is_heard_via(links, end_only, other, site) == is_heard_via(links, end_only, landing, site)
  }

  prove every walk: Walk {
    if is_route(bridged(links, landing), end_only, walk.route, other) {
      is_heard_via(links, end_only, other, landing)
    }
  } by {
    a_route_runs_backward(links, end_only, landing, walk.route, other)
  }

  a_landing_does_no_more(links, end_only, landing, other)
  a_landing_does_no_more(links, end_only, other, landing)
}

proof fn a_route_runs_backward(
  links: [Link],
  end_only: Set<SiteId>,
  landing: SiteId,
  route: [SiteId],
  other: SiteId,
) {
  require not end_only.has(center) and not end_only.has(other)
  require is_route(bridged(links, landing), end_only, route, other)
    and not has_route(links, end_only, other)
  claim is_heard_via(links, end_only, other, landing)

  the_landing_is_heard(links, end_only, other)
  if other != landing {
    before = route[route.size - 2]
    routes_go_on(links, end_only)
    routes_go_on(bridged(links, other), end_only)
    a_route_runs_backward(links, end_only, landing, route[..route.size - 1], before)
    a_landing_does_no_more(links, end_only, before, other)
  }
}

proof fn a_landing_does_no_more(
  links: [Link],
  end_only: Set<SiteId>,
  lesser: SiteId,
  greater: SiteId,
) {
  require not end_only.has(center) and is_heard_via(links, end_only, greater, lesser)
  claim every site: SiteId {
    if is_heard_via(links, end_only, lesser, site) { is_heard_via(links, end_only, greater, site) }
  }

  routes_go_on(bridged(links, greater), end_only)
  no_route_leaves(
    bridged(links, lesser),
    end_only,
    site => is_heard_via(links, end_only, greater, site),
  )
}

proof fn a_link_does_no_more(
  links: [Link],
  end_only: Set<SiteId>,
  link: Link,
  near: SiteId,
  far: SiteId,
  other: Link,
) {
  require link.joins(near, far)
    and has_route(links, end_only, near)
    and has_route(links + [other], end_only, far)
  claim every site: SiteId {
    if has_route(links + [link], end_only, site) { has_route(links + [other], end_only, site) }
  }

  routes_go_on(links + [other], end_only)
  no_route_leaves(links + [link], end_only, site => has_route(links + [other], end_only, site))
}

proof fn the_landing_is_heard(links: [Link], end_only: Set<SiteId>, landing: SiteId) {
  require not end_only.has(center)
  claim has_route(links, end_only, center) and is_heard_via(links, end_only, landing, landing)
  claim every site: SiteId {
    if has_route(links, end_only, site) { is_heard_via(links, end_only, landing, site) }
  }

  routes_go_on(links, end_only)
  routes_go_on(bridged(links, landing), end_only)
}

// Whether a group has the center, and every site whose data one of its own would pass on.
spec fn is_closed(links: [Link], end_only: Set<SiteId>, is_inside: fn(SiteId) -> Bool) -> Bool {
  is_inside(center) and every link in links {
    (if is_inside(link.low) and not end_only.has(link.low) { is_inside(link.high) })
      and (if is_inside(link.high) and not end_only.has(link.high) { is_inside(link.low) })
  }
}

proof fn routes_go_on(links: [Link], end_only: Set<SiteId>) {
  claim is_closed(links, end_only, site => has_route(links, end_only, site))

  prove is_route(links, end_only, Walk { route: [center] }.route, center)
  prove every link in links {
    (if has_route(links, end_only, link.low) and not end_only.has(link.low) {
      has_route(links, end_only, link.high)
    })
      and (if has_route(links, end_only, link.high) and not end_only.has(link.high) {
        has_route(links, end_only, link.low)
      })
  } by {
    // A link carries data both ways.
    a_route_goes_on(links, end_only, link, link.low, link.high)
    a_route_goes_on(links, end_only, link, link.high, link.low)
  }
}

proof fn a_route_goes_on(
  links: [Link],
  end_only: Set<SiteId>,
  link: Link,
  near: SiteId,
  far: SiteId,
) {
  require links.has(link) and link.joins(near, far)
  claim if has_route(links, end_only, near) and not end_only.has(near) {
    has_route(links, end_only, far)
  }

  prove every walk: Walk {
    if is_route(links, end_only, walk.route, near) and not end_only.has(near) {
      has_route(links, end_only, far)
    }
  } by {
    prove is_route(links, end_only, Walk { route: walk.route + [far] }.route, far)
  }
}

proof fn no_route_leaves(links: [Link], end_only: Set<SiteId>, is_inside: fn(SiteId) -> Bool) {
  require is_closed(links, end_only, is_inside)
  claim every site: SiteId {
    if has_route(links, end_only, site) { is_inside(site) }
  }

  prove every site: SiteId {
    every walk: Walk {
      if is_route(links, end_only, walk.route, site) { is_inside(site) }
    }
  } by {
    prove every i in 0..walk.route.size { is_inside(walk.route[i]) }
  }
}
