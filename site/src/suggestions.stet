// Searches every pair of sites for the places where the spare radio would do the most good.
import locale
import ./coverage { Coverage, is_short }
import ./diagram { AreaId, Diagram }
import ./edit_rules { is_new }
import ./layout { Middles }
import ./links { Link, SiteId }
import ./remedy { Remedy }
import ./weakness { Weakness, find_weaknesses, is_weakness }
import ./wording { link_name }

part proofs/suggestions

// `revived` counts short areas that would have enough, and `cured` counts weaknesses that would go.
pub data Suggestion { key link: Link, revived: Int, cured: Int }

// Of the links that would help, `ruled_out` counts those that aren't offered.
pub data Search { allowed: List<Suggestion>, ruled_out: Int }

// Whether trying the link would bring back an area or end a weakness, with nothing struck out.
pub spec fn would_help(built: Diagram, link: Link) -> Bool {
  if not built.can_try(link) { return false }
  tried = built.with_trial(link)
  (any area: AreaId { is_short(built, [], area) and not is_short(tried, [], area) })
    or any weakness: Weakness {
      is_weakness(built, [], weakness) and not is_short(tried, [weakness.part], weakness.area)
    }
}

// How many of these short areas trying the link would bring back, and how many of these weaknesses
// it would end.
pub spec fn outcome(
  built: Diagram,
  short_areas: [AreaId],
  weaknesses: [Weakness],
  link: Link,
) -> (Int, Int) {
  require built.can_try(link)

  tried = built.with_trial(link)
  (
    short_areas.count(area => not is_short(tried, [], area)),
    weaknesses.count(it => not is_short(tried, [it.part], it.area)),
  )
}

pub fn suggest(drawn: Diagram) -> Search {
  spec built = drawn.without_trial()
  claim every link: Link {
    (any it in result.allowed { it.link == link }) == would_help(built, link)
  }

  claim every it in result.allowed {
    built.can_try(it.link)
      and (it.revived, it.cured)
        == outcome(built, Coverage(built, []).short_areas, find_weaknesses(built, []), it.link)
  }

  // The harm would be a drive to a site that can't take the radio.
  claim every it in result.allowed {
    not drawn.ruled_out_pairs.has(it.link)
      and every id in drawn.ruled_out_sites { not it.link.touches(id) }
  }

  diagram = drawn.without_trial()
  (short_areas, weaknesses) = (Coverage(diagram, []).short_areas, find_weaknesses(diagram, []))
  prove every link: Link {
    if diagram.can_try(link) {
      would_help(diagram, link) == (outcome(diagram, short_areas, weaknesses, link) != (0, 0))
    }
  } by {
    helping_shows_in_the_outcome(diagram, short_areas, weaknesses, link)
  }

  search(diagram, short_areas, weaknesses)
}

fn search(built: Diagram, short_areas: [AreaId], weaknesses: [Weakness]) -> Search {
  proved require built.trial is none
  proved require every area in short_areas { is_short(built, [], area) }
  proved require every weakness in weaknesses { is_weakness(built, [], weakness) }
  claim every it in result.allowed {
    built.can_try(it.link)
      and (it.revived, it.cured) == outcome(built, short_areas, weaknesses, it.link)
  }

  claim every link: Link {
    (any it in result.allowed { it.link == link })
      == (built.can_try(link) and outcome(built, short_areas, weaknesses, link) != (0, 0))
  }

  revivals = short_areas.map(area => Remedy(built, [], area))
  cures = weaknesses.map(it => Remedy(built, [it.part], it.area))
  prove every link: Link {
    if built.can_try(link) {
      (count_given(revivals, link), count_given(cures, link))
        == outcome(built, short_areas, weaknesses, link)
    }
  } by {
    prove every at, area in short_areas {
      revivals[at].is_given_by(link) == not is_short(built.with_trial(link), [], area)
    }

    prove every at, it in weaknesses {
      cures[at].is_given_by(link) == not is_short(built.with_trial(link), [it.part], it.area)
    }
  }

  links = new_links(built)
  var allowed = List<Suggestion>(), ruled_out = 0
  for at, link in links {
    invariant every it in allowed {
      built.can_try(it.link)
        and (it.revived, it.cured) == outcome(built, short_areas, weaknesses, it.link)
        and (it.revived, it.cured) != (0, 0)
    }

    invariant every done in links[..at] {
      if built.can_try(done) and outcome(built, short_areas, weaknesses, done) != (0, 0) {
        any it in allowed { it.link == done }
      }
    }

    (revived, cured) = (count_given(revivals, link), count_given(cures, link))
    if revived == 0 and cured == 0 { continue }
    if built.is_ruled_out(link) {
      ruled_out += 1
    } else {
      allowed.push(Suggestion { link, revived, cured })
    }
  }

  Search { allowed, ruled_out }
}

fn count_given(remedies: [Remedy], link: Link) -> Int { remedies.count(it => it.is_given_by(link)) }

fn new_links(diagram: Diagram) -> List<Link> {
  claim every link: Link { result.has(link) == is_new(diagram, link) }

  var found = List<Link>()
  for low, _ in diagram.sites {
    invariant every link: Link {
      found.has(link) == (is_new(diagram, link) and not _rest.has(link.low))
    }

    found += new_links_from(diagram, low)
  }

  found
}

fn new_links_from(diagram: Diagram, low: SiteId) -> List<Link> {
  claim every link: Link {
    result.has(link)
      == (link.low == low and diagram.sites.has(link.high) and not diagram.links.has(link))
  }

  diagram.sites.keys()
    .filter(high => low < high)
    .map(high => Link { low, high })
    .filter(link => not diagram.links.has(link))
}

// The best few, in order. Of two that help as much, the shorter wins, and then the first by name.
pub fn best(
  diagram: Diagram,
  middles: Middles,
  suggestions: [Suggestion],
  most: Size,
) -> List<Suggestion> {
  count = min(most, suggestions.size)
  worst_rank = suggestions.map(it => rank(middles, it)).sorted()[..count].last() else return []

  // There can be thousands, and names are slow to compare, so the rest are dropped first.
  var leading = suggestions.filter(it => rank(middles, it) <= worst_rank)
  locale.sort_by(edit leading, it => link_name(diagram, it.link))
  leading.sorted_by(it => rank(middles, it))[..count]
}

fn rank(middles: Middles, suggestion: Suggestion) -> (Int, Int, Int) {
  (from, to) = (middles.sites[suggestion.link.low], middles.sites[suggestion.link.high])
  (-suggestion.revived, -suggestion.cured, from.squared_distance(to))
}
