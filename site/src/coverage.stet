// Which stations are reporting, and which areas have too few, once some parts are lost.
import ./diagram { AreaId, Diagram }
import ./links { Link, Route, SiteId, Walk, center, find_routes, is_route }
import ./network { Part }

// Whether an unbroken path of working links carries the site's data to the center, through no other
// station that's end only.
pub spec fn is_connected(diagram: Diagram, lost: [Part], site: SiteId) -> Bool {
  any walk: Walk { is_working_route(diagram, lost, walk.route, site) }
}

pub spec fn is_working_route(
  diagram: Diagram,
  lost: [Part],
  route: [SiteId],
  site: SiteId,
) -> Bool {
  route.size > 0
    and route[0] == center
    and route[route.size - 1] == site
    and every i in 1..route.size { can_pass_on(diagram, lost, route[i - 1], route[i]) }
}

// Whether `near` can take the data of `far` a step toward the center.
pub spec fn can_pass_on(diagram: Diagram, lost: [Part], near: SiteId, far: SiteId) -> Bool {
  not diagram.end_only.has(near) and is_working_hop(diagram, lost, near, far)
}

pub spec fn is_working_hop(diagram: Diagram, lost: [Part], from: SiteId, to: SiteId) -> Bool {
  not lost.has(:site(from)) and not lost.has(:site(to)) and any link: Link {
    link.joins(from, to)
      and (diagram.links.has(link) or diagram.trial == link)
      and not lost.has(:link(link))
  }
}

// This counts stations and not paths, so each counts once.
pub spec fn reporting_count(diagram: Diagram, lost: [Part], area: AreaId) -> Int {
  diagram.sites.keys().count(id => {
    diagram.sites.get(id)?.role == :station(area) and is_connected(diagram, lost, id)
  })
}

pub spec fn is_short(diagram: Diagram, lost: [Part], id: AreaId) -> Bool {
  diagram.areas.get(id) is some(area) and reporting_count(diagram, lost, id) < area.needed
}

pub data Coverage {
  // A working route for each site that has one.
  routes: Map<SiteId, Route>,
  // How many of each area's stations are reporting.
  reporting: Map<AreaId, Int>,
  short_areas: List<AreaId>,
}

pub fn Coverage.new(diagram: Diagram, lost: [Part]) -> Coverage {
  claim every site: SiteId { result.routes.has(site) == is_connected(diagram, lost, site) }
  claim every site, route in result.routes { is_working_route(diagram, lost, route, site) }
  claim every id, _ in diagram.areas {
    result.reporting.get(id) == reporting_count(diagram, lost, id)
  }

  claim every id: AreaId { result.short_areas.has(id) == is_short(diagram, lost, id) }

  routes = working_routes(diagram, lost)
  var reporting = Map<AreaId, Int>(), short_areas = List<AreaId>()
  for id, area in diagram.areas {
    count = diagram.sites.keys().count(site => {
      diagram.sites.get(site)?.role == :station(id) and routes.has(site)
    })

    prove count == reporting_count(diagram, lost, id)
    reporting[id] = count
    if count < area.needed { short_areas.push(id) }
  }

  Coverage { routes, reporting, short_areas }
}

// The stations that report when this part works, and don't when it fails. The other struck parts
// stay out in both cases.
pub fn stations_behind(diagram: Diagram, struck: [Part], part: Part) -> List<SiteId> {
  claim every id: SiteId {
    result.has(id)
      == (diagram.sites.get(id)?.role is some(:station(_))
        and is_connected(diagram, struck.filter(other => other != part), id)
        and not is_connected(diagram, struck + [part], id))
  }

  working = working_routes(diagram, struck.filter(other => other != part))
  failed = working_routes(diagram, struck + [part])
  prove every id: SiteId {
    working.has(id) == is_connected(diagram, struck.filter(other => other != part), id)
  }

  prove every id: SiteId { failed.has(id) == is_connected(diagram, struck + [part], id) }
  diagram.sites.keys().filter(id => {
    diagram.sites.get(id)?.role is some(:station(_)) and working.has(id) and not failed.has(id)
  })
}

fn working_routes(diagram: Diagram, lost: [Part]) -> Map<SiteId, Route> {
  claim every site: SiteId { result.has(site) == is_connected(diagram, lost, site) }
  claim every site, route in result { is_working_route(diagram, lost, route, site) }

  working = working_links(diagram, lost)

  // A working route is just a route along the links that still work.
  prove every site: SiteId {
    every walk: Walk {
      is_route(working, diagram.end_only, walk.route, site)
        == is_working_route(diagram, lost, walk.route, site)
    }
  }

  find_routes(working, diagram.end_only)
}

pub fn working_links(diagram: Diagram, lost: [Part]) -> List<Link> {
  claim every from: SiteId {
    every to: SiteId {
      (any link in result { link.joins(from, to) }) == is_working_hop(diagram, lost, from, to)
    }
  }

  diagram.links_and_trial().filter(link => {
    not (lost.has(:link(link)) or lost.has(:site(link.low)) or lost.has(:site(link.high)))
  })
}
