// What must never happen, as the technician would put it. The other claims hold the code to the
// definitions of "connected", "short" and "weakness". These would catch a slip in the definitions.
// Nothing here is ever called. Each function is there for the prover, to state one rule.
import ./coverage {
  can_pass_on, is_connected, is_short, is_working_hop, is_working_route, reporting_count,
}
import ./diagram { AreaId, Diagram, Edit, Name, Point }
import ./edit_rules { is_allowed, is_result_of }
import ./links { Link, Route, SiteId, Walk, center }
import ./network { Network, Part, can_fail, puts_relay_on }
import ./weakness { Weakness, is_weakness }

part proofs/harms

// A part that couldn't fail would never be tried, and its weakness would stay hidden.
pub proof fn only_the_center_is_taken_on_trust(diagram: Diagram) {
  claim every id, site in diagram.sites { can_fail(diagram, :site(id)) == (site.role != :center) }
  claim every link in diagram.links { can_fail(diagram, :link(link)) }
  claim if diagram.trial is some(link) { can_fail(diagram, :link(link)) }
}

pub proof fn a_failed_site_never_reports(diagram: Diagram, lost: [Part], site: SiteId) {
  require lost.has(:site(site)) and site != center
  claim not is_connected(diagram, lost, site)
}

// Nobody is counted on the strength of a radio that can't repeat. Nor is such a station held to
// more than any other: a working link to a site that's heard, and can repeat, is enough.
pub proof fn an_end_only_station_carries_just_its_own_data(
  diagram: Diagram,
  lost: [Part],
  route: Route,
  site: SiteId,
) {
  require route.size > 0 and route[0] == center and route[route.size - 1] == site
  require every i in 1..route.size { is_working_hop(diagram, lost, route[i - 1], route[i]) }
  claim is_working_route(diagram, lost, route, site)
    == every i in 1..route.size - 1 { not diagram.end_only.has(route[i]) }
}

// So no radio is sent to guard such a station for the sake of its neighbors.
pub proof fn losing_an_end_only_station_silences_no_other(
  diagram: Diagram,
  lost: [Part],
  station: SiteId,
  site: SiteId,
) {
  require diagram.end_only.has(station) and site != station
  claim if is_connected(diagram, lost, site) {
    is_connected(diagram, lost + [Part.site(station)], site)
  }
}

// However its sites are linked to each other, a group whose every way out has failed is silent.
pub proof fn a_cut_off_loop_carries_nothing(diagram: Diagram, lost: [Part], group: [SiteId]) {
  require not group.has(center)
  require every link: Link {
    if (diagram.links.has(link) or diagram.trial == link)
        and group.has(link.low) != group.has(link.high) {
      lost.has(:link(link)) or lost.has(:site(link.low)) or lost.has(:site(link.high))
    }
  }

  claim every site in group { not is_connected(diagram, lost, site) }

  prove every site: SiteId {
    every walk: Walk {
      if is_working_route(diagram, lost, walk.route, site) { not group.has(site) }
    }
  } by {
    route_stays_outside(diagram, lost, group, walk.route, site)
  }
}

// Read the other way, this says that restoring parts never silences a station.
pub proof fn a_failure_never_helps(diagram: Diagram, lost: [Part], more: [Part], area: AreaId) {
  require every part in lost { more.has(part) }
  claim every site: SiteId {
    if is_connected(diagram, more, site) { is_connected(diagram, lost, site) }
  }

  claim if is_short(diagram, lost, area) { is_short(diagram, more, area) }

  more_hops_carry_more(diagram, more, diagram, lost, area)
}

pub proof fn the_trial_link_never_hurts(diagram: Diagram, lost: [Part], area: AreaId) {
  claim every site: SiteId {
    if is_connected(diagram.without_trial(), lost, site) { is_connected(diagram, lost, site) }
  }

  claim if is_short(diagram, lost, area) { is_short(diagram.without_trial(), lost, area) }

  // Every hop that works without the link still works with it.
  more_hops_carry_more(diagram.without_trial(), lost, diagram, lost, area)
}

// No radio is sent to guard an area that would be short even with everything working.
pub proof fn a_short_area_blames_no_part(diagram: Diagram, struck: [Part], weakness: Weakness) {
  require is_short(diagram, [], weakness.area)
  claim not is_weakness(diagram, struck, weakness)

  a_failure_never_helps(diagram, [], struck, weakness.area)
}

// Whatever else has failed, putting a relay on a working link cuts no site off. Nor does it connect
// one that wasn't, which would hide a weakness.
pub proof fn a_relay_on_a_link_changes_nobodys_connection(
  before: Diagram,
  link: Link,
  relay: SiteId,
  name: Name,
  at: Point,
  after: Diagram,
  lost: [Part],
) {
  require is_allowed(before, :put_relay_on(link, relay, name, at))
  require is_result_of(before, :put_relay_on(link, relay, name, at), after)
  require not lost.has(:link(link)) and every part in lost { can_fail(before, part) }
  claim every site, _ in before.sites {
    is_connected(after, lost, site) == is_connected(before, lost, site)
  }

  hops_go_by_the_relay(before, link, relay, name, at, after, lost)
  prove every site: SiteId {
    every walk: Walk {
      if is_working_route(before, lost, walk.route, site) { is_connected(after, lost, site) }
    }
  } by {
    route_takes_in_the_relay(before, relay, after, lost, walk.route, site)
  }

  prove every site: SiteId {
    every walk: Walk {
      if is_working_route(after, lost, walk.route, site) and site != relay {
        is_connected(before, lost, site)
      }
    }
  } by {
    route_does_without_the_relay(before, relay, after, lost, walk.route, site)
  }
}

// Whichever link it is, and whether or not it takes the relay, the same parts are struck out and
// the same sites are heard.
pub fn asking_for_a_relay_mends_and_breaks_nothing(
  before: Network,
  link: Link,
  relay: SiteId,
  name: Name,
  at: Point,
) -> Network {
  spec lost = before.struck.keys()
  claim result.struck == before.struck
  claim every site, _ in before.diagram.sites {
    is_connected(result.diagram, lost, site) == is_connected(before.diagram, lost, site)
  }

  var after = copy before
  after.apply(:put_relay_on(link, relay, name, at)) catch _ { return after }
  proof a_relay_on_a_link_changes_nobodys_connection(
    before.diagram, link, relay, name, at, after.diagram, lost,
  )
  after
}

// Restoring a part brings back exactly what was there, and loses nothing that was done meanwhile,
// which may be nothing at all.
pub fn restoring_keeps_what_was_done(network: Network, part: Part, meanwhile: [Step]) -> Bool {
  require not network.struck.has(part) and not meanwhile.has(:strike(part))
  claim result

  var restored = copy network, never_struck = copy network
  restored.strike(part)
  for step in meanwhile {
    invariant identical(restored.diagram, never_struck.diagram)
    invariant every other: Part {
      never_struck.struck.has(other) == (other != part and restored.struck.has(other))
    }

    // A struck link is refused a relay, so that step was never done.
    is_refused =
      restored.struck.has(part) and step is :change(change) and puts_relay_on(change, part)
    take_step(edit restored, step)
    if not is_refused { take_step(edit never_struck, step) }
  }

  restored.restore(part)
  restored == never_struck
}

// Anything that the technician can do to a network.
pub type Step = change(Edit) | strike(Part) | restore(Part)

fn take_step(edit network: Network, step: Step) {
  match step {
    :change(change) => network.apply(change) catch _ {}
    :strike(part) => network.strike(part)
    :restore(part) => network.restore(part)
  }
}
