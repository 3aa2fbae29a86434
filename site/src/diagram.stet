// What the technician has drawn, and the edits that she can make to it. A diagram knows nothing of
// failures, so striking something out can't change one.
import json { Json }
import ./edit_rules { is_allowed, is_result_of }
import ./links { Link, SiteId, center }
import ./refusals { Refusal }

pub const sheet_width = 1000
pub const sheet_height = 700
pub const longest_name = 28

pub type AreaId = distinct Int
pub type Name = Text where not it.is_blank() and it.char_count() <= longest_name
pub type Quota = Int where 1 <= it <= 99

pub data Point { x: Int, y: Int } where 0 <= x <= sheet_width and 0 <= y <= sheet_height
pub type Role = center | relay | station(area: AreaId)
pub data Site { name: Name, role: Role, at: Point }

// `needed` is how many stations must be reporting to locate an earthquake there.
pub data Area { name: Name, needed: Quota, at: Point }

pub type Diagram {
  pub readonly sites: Map<SiteId, Site>,
  pub readonly areas: Map<AreaId, Area>,
  pub readonly links: Set<Link>,
  // There's one spare radio, so there's at most one trial link.
  pub readonly trial: Link?,
  // The stations that report their own data, and pass on nobody else's.
  pub readonly end_only: Set<SiteId> = Set(),
  // The sites that can't take the spare radio, and the pairs that were ruled out one by one.
  pub readonly ruled_out_sites: Set<SiteId> = Set(),
  pub readonly ruled_out_pairs: Set<Link> = Set(),
}
  claim @sites.has(center)
  claim every id, site in @sites { (site.role == :center) == (id == center) }
  // Each station belongs to a watched area.
  claim every _, site in @sites {
    if site.role is :station(area) { @areas.has(area) }
  }
  // No link has a loose end.
  claim every link in @links { @sites.has(link.low) and @sites.has(link.high) }
  claim if @trial is some(link) {
    @sites.has(link.low) and @sites.has(link.high) and not @links.has(link)
  }
  // Relays always pass data on.
  claim every id in @end_only { @sites.get(id)?.role is some(:station(_)) }
  // A ruling goes with its site, so no site that's added later can inherit one.
  claim every id in @ruled_out_sites { @sites.has(id) }
  claim every link in @ruled_out_pairs {
    @sites.has(link.low) and @sites.has(link.high) and not @links.has(link)
  }
  // A link that's ruled out is never the trial link.
  claim if @trial is some(link) {
    not @ruled_out_pairs.has(link)
      and not @ruled_out_sites.has(link.low)
      and not @ruled_out_sites.has(link.high)
  }

pub Diagram is Json { omits_defaults = true }

pub type Edit =
  | add_site(SiteId, Site)
  | rename_site(SiteId, Name)
  | move_site(SiteId, Point)
  | assign(SiteId, AreaId)
  | set_passes_on(SiteId, Bool)
  | set_takes_radio(SiteId, Bool)
  | remove_site(SiteId)
  | add_link(Link)
  | remove_link(Link)
  | put_relay_on(Link, SiteId, Name, Point)
  | try_link(Link)
  | discard_trial
  | rule_out_pair(Link)
  | allow_pair(Link)
  | add_area(AreaId, Area)
  | rename_area(AreaId, Name)
  | move_area(AreaId, Point)
  | set_needed(AreaId, Quota)
  | remove_area(AreaId)

pub fn Point.squared_distance(self, other: Point) -> Int {
  (@x - other.x).pow(2) + (@y - other.y).pow(2)
}

pub fn Diagram.new(center_name: Name, at: Point) -> Diagram {
  var sites = Map<SiteId, Site>()
  sites[center] = Site { name: center_name, role: :center, at }
  Diagram { sites, areas: Map(), links: Set(), trial: none }
}

pub fn Diagram.apply(edit self, change: Edit) {
  claim succeeds == is_allowed(old self, change)
  claim if succeeds { is_result_of(old self, change, self) }
  claim if fails { identical(self, old self) }
  claim if succeeds and change is :try_link(link) { identical(self, (old self).with_trial(link)) }

  // Planning for the spare radio never disturbs the real network.
  claim if change is :try_link(_)
      | :discard_trial
      | :set_takes_radio(_, _)
      | :rule_out_pair(_)
      | :allow_pair(_) {
    @links == old @links
      and identical(@sites, old @sites)
      and identical(@areas, old @areas)
      and @end_only == old @end_only
  }

  // A relay that's put on a link is linked to its two ends and to nothing else, and takes its
  // place.
  claim if succeeds and change is :put_relay_on(link, id, _, _) {
    not @links.has(link) and every other: Link {
      (other.touches(id) and (@links.has(other) or @trial == other))
        == (other.joins(id, link.low) or other.joins(id, link.high))
    }
  }

  match change {
    :add_site(id, site) => @add_site(id, site)
    :rename_site(id, name) => @sites[id] = Site { ..@site(id), name }
    :move_site(id, at) => @sites[id] = Site { ..@site(id), at }
    :assign(id, area) => @assign(id, area)
    :set_passes_on(id, passes_on) => @set_passes_on(id, passes_on)
    :set_takes_radio(id, takes_radio) => @set_takes_radio(id, takes_radio)
    :remove_site(id) => @remove_site(id)
    :add_link(link) => @add_link(link)
    :remove_link(link) => @links.retain(other => other != link)
    :put_relay_on(link, id, name, at) => @put_relay_on(link, id, name, at)
    :try_link(link) => @try_link(link)
    :discard_trial => @trial = none
    :rule_out_pair(link) => @rule_out_pair(link)
    :allow_pair(link) => @ruled_out_pairs.retain(other => other != link)
    :add_area(id, area) => @add_area(id, area)
    :rename_area(id, name) => @areas[id] = Area { ..@area(id), name }
    :move_area(id, at) => @areas[id] = Area { ..@area(id), at }
    :set_needed(id, needed) => @areas[id] = Area { ..@area(id), needed }
    :remove_area(id) => @remove_area(id)
  }
}

fn Diagram.site(self, id: SiteId) -> Site { @sites.get(id) else fail Refusal.missing }
fn Diagram.area(self, id: AreaId) -> Area { @areas.get(id) else fail Refusal.missing }

fn Diagram.add_site(edit self, id: SiteId, site: Site) {
  if @sites.has(id) { fail Refusal.taken }
  if site.role == :center { fail Refusal.one_center }
  if site.role is :station(area) and not @areas.has(area) { fail Refusal.missing }
  @sites[id] = site
}

fn Diagram.assign(edit self, id: SiteId, area: AreaId) {
  site = @site(id)
  if site.role is not :station(_) { fail Refusal.not_a_station }
  if not @areas.has(area) { fail Refusal.missing }
  @sites[id] = Site { ..site, role: :station(area) }
}

fn Diagram.set_passes_on(edit self, id: SiteId, passes_on: Bool) {
  if @site(id).role is not :station(_) { fail Refusal.always_passes }
  if passes_on { @end_only.retain(other => other != id) } else { @end_only.add(id) }
}

fn Diagram.set_takes_radio(edit self, id: SiteId, takes_radio: Bool) {
  if not @sites.has(id) { fail Refusal.missing }
  if takes_radio { return @ruled_out_sites.retain(other => other != id) }
  if @trial is some(link) and link.touches(id) { @trial = none }
  @ruled_out_sites.add(id)
}

fn Diagram.remove_site(edit self, id: SiteId) {
  if id == center { fail Refusal.one_center }
  @links.retain(link => not link.touches(id))
  if @trial is some(link) and link.touches(id) { @trial = none }
  @end_only.retain(other => other != id)
  @ruled_out_sites.retain(other => other != id)
  @ruled_out_pairs.retain(link => not link.touches(id))
  @sites.retain((other, _) => other != id)
  prove every other: SiteId {
    @sites.has(other) == (other != id and (old @sites).has(other))
  }

  prove every link in @ruled_out_pairs { (old @ruled_out_pairs).has(link) and not link.touches(id) }
}

fn Diagram.check_new(self, link: Link) {
  if not @sites.has(link.low) or not @sites.has(link.high) { fail Refusal.missing }
  if @links.has(link) { fail Refusal.already_linked }
}

pub fn Diagram.check_built(self, link: Link) {
  claim succeeds == @links.has(link)

  if @trial == link { fail Refusal.not_built }
  if not @links.has(link) { fail Refusal.missing }
}

// Adding the link that's on trial makes it permanent. This records what's really there, so no
// ruling can stop it.
fn Diagram.add_link(edit self, link: Link) {
  @check_new(link)
  if @trial == link { @trial = none }
  @ruled_out_pairs.retain(other => other != link)
  @links.add(link)
}

// Like a link that's added, these two record what's really there, so no ruling can stop them.
fn Diagram.put_relay_on(edit self, link: Link, id: SiteId, name: Name, at: Point) {
  @check_built(link)
  @add_site(id, Site { name, role: :relay, at })
  @links.retain(other => other != link)
  @links.add(Link.between(link.low, id) else panic("the relay isn't new"))
  @links.add(Link.between(link.high, id) else panic("the relay isn't new"))
}

fn Diagram.try_link(edit self, link: Link) {
  @check_new(link)
  if @is_ruled_out(link) { fail Refusal.ruled_out }
  @trial = link
}

fn Diagram.rule_out_pair(edit self, link: Link) {
  @check_new(link)
  if @trial == link { @trial = none }
  @ruled_out_pairs.add(link)
}

fn Diagram.add_area(edit self, id: AreaId, area: Area) {
  if @areas.has(id) { fail Refusal.taken }
  @areas[id] = area
}

fn Diagram.remove_area(edit self, id: AreaId) {
  if @sites.any((_, site) => site.role == :station(id)) { fail Refusal.area_in_use }
  @areas.retain((other, _) => other != id)
}

// This is about a new link. One that's already built goes on working.
pub fn Diagram.is_ruled_out(self, link: Link) -> Bool {
  @ruled_out_pairs.has(link) or @ruled_out_sites.has(link.low) or @ruled_out_sites.has(link.high)
}

pub spec fn Diagram.can_try(self, link: Link) -> Bool { is_allowed(self, :try_link(link)) }

// What trying the link would make of the diagram.
pub spec fn Diagram.with_trial(self, link: Link) -> Diagram {
  require @can_try(link)

  Diagram { ..self, trial: link }
}

pub fn Diagram.sites_with(self, role: Role) -> List<SiteId> {
  claim every id: SiteId { result.has(id) == (@sites.get(id)?.role == role) }
  claim every j in 0..result.size {
    every i in 0..j { result[i] != result[j] }
  }

  @sites.keys().filter(id => @sites.get(id)?.role == role)
}

pub fn Diagram.links_and_trial(self) -> List<Link> {
  if @trial is some(link) { @links.keys() + [link] } else { @links.keys() }
}

pub fn Diagram.without_trial(self) -> Diagram {
  claim identical(result.sites, @sites) and identical(result.areas, @areas)
  claim identical(result.links, @links) and result.trial is none
  claim identical(result.end_only, @end_only)

  Diagram { ..self, trial: none }
}

pub fn Diagram.unused_site_id(self) -> SiteId {
  claim not @sites.has(result)

  var number = 0
  while @sites.has(SiteId(number)) { number += 1 }
  SiteId(number)
}

pub fn Diagram.unused_area_id(self) -> AreaId {
  claim not @areas.has(result)

  var number = 0
  while @areas.has(AreaId(number)) { number += 1 }
  AreaId(number)
}
