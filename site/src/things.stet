// The things on the sheet, and how to tell one from another that had its id before.
import json { Json }
import ./diagram { AreaId, Diagram, Edit }
import ./links { Link, SiteId }
import ./network { Network, Part }

// Anything on the sheet that can be clicked.
pub type Thing = site(SiteId) | link(Link) | area(AreaId)

pub fn Thing.of(part: Part) -> Thing {
  match part {
    :site(id) => :site(id)
    :link(link) => :link(link)
  }
}

// An area isn't a part, since it can't fail.
pub fn Thing.part(self) -> Part? {
  match self {
    :site(id) => :site(id)
    :link(link) => :link(link)
    :area(_) => none
  }
}

// A thing that's drawn as a name, and so has a place of its own. A link only follows its ends.
pub type Named = site(SiteId) | area(AreaId)

pub fn Named.thing(self) -> Thing {
  match self {
    :site(id) => :site(id)
    :area(id) => :area(id)
  }
}

// Ids are reused, and networks share them. So a thing gets a new stamp whenever it comes or goes,
// which even a tab that missed those changes can see.
pub type Stamps { latest: Map<Thing, Int> }
pub Stamps is Json

// A network with its stamps, which are saved and undone together.
pub data Snapshot { network: Network, stamps: Stamps }

// One particular thing, and not whatever has its id later.
pub type Held { pub readonly thing: Thing, stamp: Int? }

pub fn Stamps.new() -> Stamps { Stamps { latest: Map() } }

pub fn Stamps.hold(self, thing: Thing) -> Held { Held { thing, stamp: @latest.get(thing) } }

pub fn Stamps.renew(edit self, things: [Thing], stamp: Int) {
  for thing in things { @latest[thing] = stamp }
}

pub fn things_in(diagram: Diagram) -> Set<Thing> {
  Set.of(
    diagram.sites.map((id, _) => Thing.site(id))
      + diagram.areas.map((id, _) => Thing.area(id))
      + diagram.links_and_trial().map(link => Thing.link(link))
  )
}

pub fn added_or_removed(before: Diagram, after: Diagram) -> List<Thing> {
  (was, now) = (things_in(before), things_in(after))
  was.keys().filter(thing => not now.has(thing)) + now.keys().filter(thing => not was.has(thing))
}

// The things that an edit names, and expects to find on the sheet.
pub fn named_by(change: Edit) -> List<Thing> {
  match change {
    :rename_site(id, _) | :move_site(id, _) | :remove_site(id) => [:site(id)]
    :set_passes_on(id, _) | :set_takes_radio(id, _) => [:site(id)]
    :assign(id, area) => [:site(id), :area(area)]
    :add_link(link) | :try_link(link) | :rule_out_pair(link) | :allow_pair(link) => [
      :site(link.low),
      :site(link.high),
    ]
    :remove_link(link) | :put_relay_on(link, _, _, _) => [:link(link)]
    :rename_area(id, _) | :move_area(id, _) | :set_needed(id, _) | :remove_area(id) => [:area(id)]
    :add_site(_, _) | :add_area(_, _) | :discard_trial => []
  }
}

// The site or the area that an edit adds, if there is one.
pub fn added_by(change: Edit) -> Named? {
  match change {
    :add_site(id, _) | :put_relay_on(_, id, _, _) => :site(id)
    :add_area(id, _) => :area(id)
    else => none
  }
}
