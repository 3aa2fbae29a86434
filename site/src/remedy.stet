// Which new links would give a short area enough stations.
import ./coverage { is_connected, is_short, is_working_hop, reporting_count, working_links }
import ./diagram { AreaId, Diagram }
import ./islands { Island, is_heard_via }
import ./links { Link, SiteId, center, find_routes, has_route }
import ./network { Part }

part proofs/remedy

// It takes a link from any site on the shore to any of the landings.
pub type Remedy { shore: Set<SiteId>, landings: Set<SiteId> }

pub fn Remedy.is_given_by(self, link: Link) -> Bool {
  (@landings.has(link.high) and @shore.has(link.low))
    or (@landings.has(link.low) and @shore.has(link.high))
}

pub fn Remedy.new(built: Diagram, lost: [Part], area: AreaId) -> Remedy {
  proved require built.trial is none and is_short(built, lost, area) and not lost.has(:site(center))
  claim every link: Link {
    if built.can_try(link) and not lost.has(:link(link)) {
      result.is_given_by(link) == not is_short(built.with_trial(link), lost, area)
    }
  }

  working = working_links(built, lost)
  heard = Set.of(find_routes(working, built.end_only).keys())
  remedy = Remedy {
    shore: heard.filter(id => not built.end_only.has(id)),
    landings: find_landings(built, working, heard, area).filter(id => not lost.has(:site(id))),
  }

  prove every id: SiteId {
    remedy.shore.has(id) == (has_route(working, built.end_only, id) and not built.end_only.has(id))
  }

  prove every id, _ in built.sites {
    remedy.landings.has(id)
      == (not has_route(working, built.end_only, id)
        and not lost.has(:site(id))
        and is_enough(built, working, area, id))
  }

  prove every link: Link {
    if built.can_try(link) and not lost.has(:link(link)) {
      remedy.is_given_by(link) == not is_short(built.with_trial(link), lost, area)
    }
  } by {
    only_a_landing_helps(built, lost, area, working, link)
  }

  remedy
}

// Whether the area would have enough, given a new link from the center to the landing.
spec fn is_enough(built: Diagram, working: [Link], area: AreaId, landing: SiteId) -> Bool {
  built.areas[area].needed <= built.sites.keys().count(id => {
    built.sites.get(id)?.role == :station(area)
      and is_heard_via(working, built.end_only, landing, id)
  })
}

fn find_landings(built: Diagram, working: [Link], heard: Set<SiteId>, area: AreaId) -> Set<SiteId> {
  proved require built.areas.has(area)
  proved require every site: SiteId { heard.has(site) == has_route(working, built.end_only, site) }
  claim every id, _ in built.sites {
    result.has(id) == (not heard.has(id) and is_enough(built, working, area, id))
  }

  stations = built.sites.keys().filter(id => built.sites.get(id)?.role == :station(area))
  var judged = Set<SiteId>(), found = Set<SiteId>()
  for id, _ in built.sites {
    invariant every site, _ in built.sites {
      _rest.has(site) or heard.has(site) or judged.has(site)
    }

    invariant every site: SiteId {
      found.has(site)
        == (judged.has(site) and not heard.has(site) and is_enough(built, working, area, site))
    }

    if heard.has(id) or judged.has(id) { continue }
    island = Island(working, built.end_only, heard, id)
    count = stations.count(site => heard.has(site) or island.sites.has(site))
    prove every site in island.landings {
      is_enough(built, working, area, site) == (count >= built.areas[area].needed)
    }

    judged.extend(island.landings.keys())
    if count >= built.areas[area].needed { found.extend(island.landings.keys()) }
  }

  found
}
