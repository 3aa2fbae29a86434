// Finds the parts whose loss would leave an area with too few stations reporting.
import ./coverage { Coverage, is_short }
import ./diagram { AreaId, Diagram }
import ./links { SiteId, center }
import ./network { Part, can_fail }

// Losing this part would drop this area below its number.
pub data Weakness { part: Part, area: AreaId }

// An area that's short already can't be dropped, so it's reported as short and blames no part.
pub spec fn is_weakness(diagram: Diagram, lost: [Part], weakness: Weakness) -> Bool {
  can_fail(diagram, weakness.part)
    and not is_short(diagram, lost, weakness.area)
    and is_short(diagram, lost + [weakness.part], weakness.area)
}

// Every area has enough stations, and still would after the loss of any one part.
pub spec fn survives_any_failure(diagram: Diagram) -> Bool {
  every area: AreaId {
    not is_short(diagram, [], area) and every part: Part {
      if can_fail(diagram, part) { not is_short(diagram, [part], area) }
    }
  }
}

// Whether the page may give the all clear. It's passed the weaknesses, since they're slow to find.
pub fn is_all_safe(diagram: Diagram, weaknesses: [Weakness]) -> Bool {
  spec are_right = every weakness: Weakness {
    weaknesses.has(weakness) == is_weakness(diagram, [], weakness)
  }

  claim if are_right { result == survives_any_failure(diagram) }

  short_areas = Coverage(diagram, []).short_areas
  prove every area: AreaId {
    every part: Part {
      is_weakness(diagram, [], Weakness { part, area })
        == (can_fail(diagram, part)
          and not is_short(diagram, [], area)
          and is_short(diagram, [part], area))
    }
  }

  prove if are_right and weaknesses.first() is some(first) { is_weakness(diagram, [], first) }
  prove if short_areas.first() is some(first) { is_short(diagram, [], first) }
  weaknesses.is_empty() and short_areas.is_empty()
}

// Tries the loss of each part in turn, on top of those that are lost already.
pub fn find_weaknesses(diagram: Diagram, lost: [Part]) -> List<Weakness> {
  claim every weakness: Weakness { result.has(weakness) == is_weakness(diagram, lost, weakness) }

  short_already = Coverage(diagram, lost).short_areas
  parts = parts_that_can_fail(diagram)
  var found = List<Weakness>()
  for at, part in parts {
    invariant every weakness: Weakness {
      found.has(weakness)
        == (parts[..at].has(weakness.part) and is_weakness(diagram, lost, weakness))
    }

    found += weaknesses_of(diagram, lost, part, short_already)
  }

  found
}

fn weaknesses_of(
  diagram: Diagram,
  lost: [Part],
  part: Part,
  short_already: [AreaId],
) -> List<Weakness> {
  claim every weakness: Weakness {
    result.has(weakness)
      == (weakness.part == part
        and not short_already.has(weakness.area)
        and is_short(diagram, lost + [part], weakness.area))
  }

  short_areas = Coverage(diagram, lost + [part]).short_areas
  short_areas.filter(area => not short_already.has(area)).map(area => Weakness { part, area })
}

fn parts_that_can_fail(diagram: Diagram) -> List<Part> {
  claim every part: Part { result.has(part) == can_fail(diagram, part) }

  sites = diagram.sites.keys().filter(id => id != center)
  sites.map(id => Part.site(id)) + diagram.links_and_trial().map(link => Part.link(link))
}

pub data WeakPoints {
  // What a single failure would do, with everything else working.
  alone: List<Weakness>,
  // What else one more failure would do, while the struck parts are out.
  next: List<Weakness>,
  // The relays in either list, which are drawn in bold.
  relays: List<SiteId>,
}

pub fn WeakPoints.new(diagram: Diagram, struck: [Part]) -> WeakPoints {
  claim every weakness: Weakness {
    result.alone.has(weakness) == is_weakness(diagram, [], weakness)
  }

  claim every weakness: Weakness {
    result.next.has(weakness)
      == (is_weakness(diagram, struck, weakness) and not result.alone.has(weakness))
  }

  claim every id: SiteId {
    result.relays.has(id)
      == (diagram.sites.get(id)?.role == :relay
        and any weakness in result.alone + result.next { weakness.part == :site(id) })
  }

  // The harm would be false comfort: no area goes short by losing a relay that isn't in bold.
  claim every id, site in diagram.sites {
    every area: AreaId {
      if site.role == :relay and not result.relays.has(id) and not is_short(diagram, struck, area) {
        not is_short(diagram, struck + [Part.site(id)], area)
      }
    }
  }

  alone = find_weaknesses(diagram, [])
  next = find_weaknesses(diagram, struck).filter(weakness => not alone.has(weakness))
  all = alone + next
  relays = diagram.sites_with(:relay).filter(id => all.any(weakness => weakness.part == :site(id)))
  prove every id: SiteId {
    every area: AreaId {
      if is_weakness(diagram, struck, Weakness { part: :site(id), area }) {
        all.has(Weakness { part: :site(id), area })
      }
    }
  }

  WeakPoints { alone, next, relays }
}
