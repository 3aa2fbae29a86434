// The lemmas that harms.stet relies on.
part of harms

// Where every hop that worked still does, every site that was connected still is.
proof fn more_hops_carry_more(
  worse: Diagram,
  worse_lost: [Part],
  better: Diagram,
  better_lost: [Part],
  area: AreaId,
) {
  require identical(worse.sites, better.sites)
  require every from: SiteId {
    every to: SiteId {
      if can_pass_on(worse, worse_lost, from, to) { can_pass_on(better, better_lost, from, to) }
    }
  }

  claim every site: SiteId {
    if is_connected(worse, worse_lost, site) { is_connected(better, better_lost, site) }
  }

  claim reporting_count(worse, worse_lost, area) <= reporting_count(better, better_lost, area)
}

// A route can't enter a group if no working hop crosses its border.
proof fn route_stays_outside(
  diagram: Diagram,
  lost: [Part],
  group: [SiteId],
  route: [SiteId],
  site: SiteId,
) {
  require not group.has(center) and is_working_route(diagram, lost, route, site)
  require every from: SiteId {
    every to: SiteId {
      if is_working_hop(diagram, lost, from, to) { group.has(from) == group.has(to) }
    }
  }

  claim not group.has(site)

  if route.size > 1 {
    route_stays_outside(diagram, lost, group, route[..route.size - 1], route[route.size - 2])
  }
}

// The rest shows why a route carries over, in either direction, when a link is given a relay.

// The hops that work are the same, except that those along the link now go by way of the relay.
spec fn goes_by_relay(before: Diagram, relay: SiteId, after: Diagram, lost: [Part]) -> Bool {
  relay != center and every near: SiteId {
    every far: SiteId {
      (if can_pass_on(before, lost, near, far) {
        can_pass_on(after, lost, near, far)
          or (can_pass_on(after, lost, near, relay) and can_pass_on(after, lost, relay, far))
      })
        and (if can_pass_on(after, lost, near, far) and near != relay and far != relay {
          can_pass_on(before, lost, near, far)
        })
        and (if can_pass_on(after, lost, near, relay) and can_pass_on(after, lost, relay, far) {
          near != relay and (near == far or can_pass_on(before, lost, near, far))
        })
    }
  }
}

proof fn hops_go_by_the_relay(
  before: Diagram,
  link: Link,
  relay: SiteId,
  name: Name,
  at: Point,
  after: Diagram,
  lost: [Part],
) {
  require is_allowed(before, :put_relay_on(link, relay, name, at))
  require is_result_of(before, :put_relay_on(link, relay, name, at), after)
  require not lost.has(:link(link)) and every part in lost { can_fail(before, part) }
  claim goes_by_relay(before, relay, after, lost)

  prove not lost.has(:site(relay)) and not after.end_only.has(relay)
  prove every other: Link {
    if other.touches(relay) { not lost.has(:link(other)) }
  }

  if Link.between(link.low, relay) is some(first)
      and Link.between(link.high, relay) is some(second) {
    prove after.links.has(first) and after.links.has(second)
    prove every end: SiteId {
      is_working_hop(after, lost, end, relay) == (link.touches(end) and not lost.has(:site(end)))
    }
  }
}

proof fn route_takes_in_the_relay(
  before: Diagram,
  relay: SiteId,
  after: Diagram,
  lost: [Part],
  route: [SiteId],
  site: SiteId,
) {
  require goes_by_relay(before, relay, after, lost)
  require is_working_route(before, lost, route, site)
  claim is_connected(after, lost, site)

  if route.size > 1 {
    near = route[route.size - 2]
    route_takes_in_the_relay(before, relay, after, lost, route[..route.size - 1], near)
    if can_pass_on(after, lost, near, site) {
      one_hop_further(after, lost, near, site)
    } else {
      // The last hop was along the old link, and is now two.
      one_hop_further(after, lost, near, relay)
      one_hop_further(after, lost, relay, site)
    }
  }
}

proof fn route_does_without_the_relay(
  before: Diagram,
  relay: SiteId,
  after: Diagram,
  lost: [Part],
  route: [SiteId],
  site: SiteId,
) {
  require goes_by_relay(before, relay, after, lost)
  require is_working_route(after, lost, route, site) and site != relay
  claim is_connected(before, lost, site)

  if route.size > 1 {
    rest = route.size - (if route[route.size - 2] == relay { 2 } else { 1 })
    near = route[rest - 1]
    route_does_without_the_relay(before, relay, after, lost, route[..rest], near)
    if near != site { one_hop_further(before, lost, near, site) }
  }
}

proof fn one_hop_further(diagram: Diagram, lost: [Part], near: SiteId, far: SiteId) {
  require is_connected(diagram, lost, near) and can_pass_on(diagram, lost, near, far)
  claim is_connected(diagram, lost, far)

  prove every walk: Walk {
    if is_working_route(diagram, lost, walk.route, near) { is_connected(diagram, lost, far) }
  } by {
    prove is_working_route(diagram, lost, Walk { route: walk.route + [far] }.route, far)
  }
}
