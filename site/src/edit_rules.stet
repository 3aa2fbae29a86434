// What each edit has to do, and to leave alone. `Diagram.apply` is proved to follow these rules.
// They're arranged by what changes, and not by edit, so each `else` says "and nothing else does".
import ./diagram { Area, AreaId, Diagram, Edit, Site }
import ./links { Link, SiteId, center }

// An edit is refused only if it would spoil the diagram, or has nothing to change. Removing what's
// gone already is harmless.
pub spec fn is_allowed(diagram: Diagram, change: Edit) -> Bool {
  match change {
    :add_site(id, site) => not diagram.sites.has(id) and match site.role {
      :center => false
      :relay => true
      :station(area) => diagram.areas.has(area)
    }
    :rename_site(id, _) | :move_site(id, _) | :set_takes_radio(id, _) => diagram.sites.has(id)
    :assign(id, area) =>
      diagram.sites.get(id)?.role is some(:station(_)) and diagram.areas.has(area)
    :set_passes_on(id, _) => diagram.sites.get(id)?.role is some(:station(_))
    :remove_site(id) => id != center
    :add_link(link) | :rule_out_pair(link) => is_new(diagram, link)
    :try_link(link) => is_new(diagram, link)
      and not diagram.ruled_out_pairs.has(link)
      and every id in diagram.ruled_out_sites { id != link.low and id != link.high }
    :remove_link(_) | :discard_trial | :allow_pair(_) => true
    :put_relay_on(link, id, _, _) => diagram.links.has(link) and not diagram.sites.has(id)
    :add_area(id, _) => not diagram.areas.has(id)
    :rename_area(id, _) | :move_area(id, _) | :set_needed(id, _) => diagram.areas.has(id)
    :remove_area(id) => every _, site in diagram.sites { site.role != :station(id) }
  }
}

pub spec fn is_new(diagram: Diagram, link: Link) -> Bool {
  diagram.sites.has(link.low) and diagram.sites.has(link.high) and not diagram.links.has(link)
}

pub spec fn site_after(before: Diagram, change: Edit, id: SiteId) -> Site? {
  match (change, before.sites.get(id)) {
    (:add_site(target, site), _) if target == id => site
    (:put_relay_on(_, target, name, at), _) if target == id => Site { name, role: :relay, at }
    (:rename_site(target, name), some(site)) if target == id => Site { ..site, name }
    (:move_site(target, at), some(site)) if target == id => Site { ..site, at }
    (:assign(target, area), some(site)) if target == id => Site { ..site, role: :station(area) }
    (:remove_site(target), _) if target == id => none
    else => before.sites.get(id)
  }
}

pub spec fn area_after(before: Diagram, change: Edit, id: AreaId) -> Area? {
  match (change, before.areas.get(id)) {
    (:add_area(target, area), _) if target == id => area
    (:rename_area(target, name), some(area)) if target == id => Area { ..area, name }
    (:move_area(target, at), some(area)) if target == id => Area { ..area, at }
    (:set_needed(target, needed), some(area)) if target == id => Area { ..area, needed }
    (:remove_area(target), _) if target == id => none
    else => before.areas.get(id)
  }
}

pub spec fn has_link_after(before: Diagram, change: Edit, link: Link) -> Bool {
  match change {
    :add_link(target) if target == link => true
    :remove_link(target) | :put_relay_on(target, _, _, _) if target == link => false
    :put_relay_on(target, id, _, _) if link.touches(id) =>
      link.joins(id, target.low) or link.joins(id, target.high)
    :remove_site(id) if id == link.low or id == link.high => false
    else => before.links.has(link)
  }
}

pub spec fn trial_after(before: Diagram, change: Edit) -> Link? {
  match (change, before.trial) {
    (:try_link(link), _) => link
    (:discard_trial, _) => none
    (:add_link(link) | :rule_out_pair(link), some(trial)) if link == trial => none
    (:remove_site(id) | :set_takes_radio(id, false), some(trial))
      if id == trial.low or id == trial.high => none
    else => before.trial
  }
}

pub spec fn is_end_only_after(before: Diagram, change: Edit, id: SiteId) -> Bool {
  match change {
    :set_passes_on(target, passes_on) if target == id => not passes_on
    :remove_site(target) if target == id => false
    else => before.end_only.has(id)
  }
}

pub spec fn is_site_ruled_out_after(before: Diagram, change: Edit, id: SiteId) -> Bool {
  match change {
    :set_takes_radio(target, takes_radio) if target == id => not takes_radio
    :remove_site(target) if target == id => false
    else => before.ruled_out_sites.has(id)
  }
}

pub spec fn is_pair_ruled_out_after(before: Diagram, change: Edit, link: Link) -> Bool {
  match change {
    :rule_out_pair(target) if target == link => true
    :allow_pair(target) | :add_link(target) if target == link => false
    :remove_site(id) if id == link.low or id == link.high => false
    else => before.ruled_out_pairs.has(link)
  }
}

pub spec fn is_result_of(before: Diagram, change: Edit, after: Diagram) -> Bool {
  (every id: SiteId { after.sites.get(id) == site_after(before, change, id) })
    and (every id: AreaId { after.areas.get(id) == area_after(before, change, id) })
    and (every link: Link {
      after.links.has(link) == has_link_after(before, change, link)
    })
    and after.trial == trial_after(before, change)
    and (every id: SiteId {
      after.end_only.has(id) == is_end_only_after(before, change, id)
    })
    and (every id: SiteId {
      after.ruled_out_sites.has(id) == is_site_ruled_out_after(before, change, id)
    })
    and (every link: Link {
      after.ruled_out_pairs.has(link) == is_pair_ruled_out_after(before, change, link)
    })
}
