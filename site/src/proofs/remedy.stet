// Carries what islands.stet proves of a list of links over to a diagram and its trial link.
part of remedy

spec fn are_working(diagram: Diagram, lost: [Part], links: [Link]) -> Bool {
  every from: SiteId {
    every to: SiteId {
      (any link in links { link.joins(from, to) }) == is_working_hop(diagram, lost, from, to)
    }
  }
}

spec fn lands(built: Diagram, lost: [Part], working: [Link], near: SiteId, far: SiteId) -> Bool {
  has_route(working, built.end_only, near)
    and not built.end_only.has(near)
    and not has_route(working, built.end_only, far)
    and not lost.has(:site(far))
}

proof fn only_a_landing_helps(
  built: Diagram,
  lost: [Part],
  area: AreaId,
  working: [Link],
  link: Link,
) {
  require built.trial is none and is_short(built, lost, area) and not lost.has(:site(center))
  require are_working(built, lost, working) and built.can_try(link) and not lost.has(:link(link))
  claim not is_short(built.with_trial(link), lost, area)
    == ((lands(built, lost, working, link.low, link.high)
        and is_enough(built, working, area, link.high))
      or (lands(built, lost, working, link.high, link.low)
        and is_enough(built, working, area, link.low)))

  if lands(built, lost, working, link.low, link.high) {
    a_landing_decides(built, lost, area, working, link, link.low, link.high)
  } else if lands(built, lost, working, link.high, link.low) {
    a_landing_decides(built, lost, area, working, link, link.high, link.low)
  } else {
    nothing_else_helps(built, lost, area, working, link)
  }
}

proof fn a_landing_decides(
  built: Diagram,
  lost: [Part],
  area: AreaId,
  working: [Link],
  link: Link,
  near: SiteId,
  far: SiteId,
) {
  require built.trial is none and built.areas.has(area) and not lost.has(:site(center))
  require are_working(built, lost, working) and built.can_try(link) and not lost.has(:link(link))
  require link.joins(near, far) and lands(built, lost, working, near, far)
  claim is_short(built.with_trial(link), lost, area) == not is_enough(built, working, area, far)

  connected_is_having_a_route(built, lost, working)
  prove not lost.has(:site(near))
  connected_is_having_a_route(built.with_trial(link), lost, working + [link])
  islands.a_link_from_the_shore_is_as_good_as_any(working, built.end_only, link, near, far)
}

proof fn nothing_else_helps(
  built: Diagram,
  lost: [Part],
  area: AreaId,
  working: [Link],
  link: Link,
) {
  require built.trial is none
    and are_working(built, lost, working)
    and built.can_try(link)
    and not lost.has(:link(link))
  require not lands(built, lost, working, link.low, link.high)
    and not lands(built, lost, working, link.high, link.low)
  claim reporting_count(built.with_trial(link), lost, area) == reporting_count(built, lost, area)

  connected_is_having_a_route(built, lost, working)
  if lost.has(:site(link.low)) or lost.has(:site(link.high)) {
    connected_is_having_a_route(built.with_trial(link), lost, working)
  } else {
    connected_is_having_a_route(built.with_trial(link), lost, working + [link])
    islands.any_other_link_adds_nothing(working, built.end_only, link)
  }
}

proof fn connected_is_having_a_route(diagram: Diagram, lost: [Part], links: [Link]) {
  require are_working(diagram, lost, links)
  claim every site: SiteId {
    is_connected(diagram, lost, site) == has_route(links, diagram.end_only, site)
  }
}
