import ./links { Link }
import ./model
import ./sample { sample, site_named }
import ./small_networks { random_network, small_diagram }

// What's said of one of the sample's sites, while these are struck out.
fn about(name: Str, struck: [Str]) -> Text {
  diagram = sample().diagram
  parts = struck.map(other => Part.site(site_named(diagram, other)))
  about_site(diagram, parts, site_named(diagram, name))
}

test "a loss silences the stations whose other path is out, but not those that are silent already" {
  expect about("Signal Peak", []) == "Losing it would silence Ash Creek."
  expect about("Signal Peak", ["Quarry"])
    == "Losing it would silence Ash Creek, Scarp, Tamarack, Sag Pond and Deer Lick."
  expect about("High Camp", ["North Rim"]) == "Losing it would silence no station."
  expect about("High Camp", ["Sawmill"]) == "It has no working path to the center."
}

test "restoring one part brings back nothing that another still cuts off" {
  expect about("Sawmill", ["Sawmill", "Windy Gap"])
    == "Restoring it would bring back Fumarole, Obsidian and North Rim."
  expect about("Windy Gap", ["Sawmill", "Windy Gap"]) == "Restoring it would bring back no station."
  expect about("Scarp", ["Scarp"]) == "Restoring it would bring back Scarp."
}

test "a station beside the center reports straight to it, and the center has no route" {
  expect about("Spillway", []) == "It reports straight to the center."
  expect about("Observatory", [])
    == "The recording center. A station counts only if its data gets here."
}

test "each part's loss names just the stations that the model says would change" (seed: Int) {
  set_time_limit(120s)
  network = random_network(seed)
  (diagram, struck) = (network.diagram, network.struck.keys())
  now = model.heard(diagram, struck)
  for part in model.parts(diagram) {
    var toggled = copy network.struck
    if not toggled.swap_remove(part) { toggled.add(part) }
    then = model.heard(diagram, toggled.keys())
    changed =
      diagram.sites.filter((id, site) => site.role is :station(_) and now.has(id) != then.has(id))
    names = if changed.is_empty() {
      "no station"
    } else {
      listed(changed.map((_, site) => "{site.name}"))
    }

    opening = if struck.has(part) {
      "Restoring it would bring back"
    } else {
      "Losing it would silence"
    }

    expect about_loss(diagram, struck, part) == "{opening} {names}."
  }
}

// The model's sentence about the areas that this part's loss would drop, if there are any.
fn modeled_effect(
  opening: Str,
  diagram: Diagram,
  lost: [Part],
  part: Part,
  areas: [AreaId],
) -> Text? {
  if areas.is_empty() { return none }
  figures = areas.map(id => {
    left = model.reporting(diagram, lost + [part], id)
    "{diagram.areas[id].name} with {left} of the {diagram.areas[id].needed} it needs"
  })

  "{opening} leaves {listed(figures)}."
}

test "each weak part has one finding, with the model's figures" (seed: Int) {
  set_time_limit(120s)
  network = random_network(seed)
  (diagram, struck) = (network.diagram, network.struck.keys())
  found = findings(diagram, struck, WeakPoints(diagram, struck))
  for part in model.parts(diagram) {
    alone = model.dropped_by(diagram, [], part)
    next = model.dropped_by(diagram, struck, part).filter(area => not alone.has(area))
    effect = [
      modeled_effect("Its loss alone", diagram, [], part, alone),
      modeled_effect("Losing it too", diagram, struck, part, next),
    ]
      .filter_map(sentence => sentence)
      .join(" ")

    expected = [Finding { part, name: model.name(diagram, part), effect }]
    expect found.filter(it => it.part == part) == expected.filter(it => it.effect != "")
  }
}

fn headline_of(diagram: Diagram, struck: [Part]) -> Text {
  headline(diagram, struck, Coverage(diagram, struck), WeakPoints(diagram, struck)).text
}

test "the headline names two or three weak relays, and counts more" {
  expect headline_of(small_diagram([(0, 1), (1, 5), (0, 2), (2, 6)], 1), [])
    == "Losing Site 1 or Site 2 would leave an area with too few stations."
  expect headline_of(small_diagram([(0, 3), (3, 2), (2, 1), (1, 5), (1, 6)], 1), [])
    == "Losing Site 1, Site 2 or Site 3 would leave an area with too few stations."
  expect headline_of(small_diagram([(0, 1), (1, 2), (2, 3), (3, 4), (4, 5), (4, 6)], 1), [])
    == "Any one of 4 relays could leave an area with too few stations."
}

test "the headline doesn't blame the weak relay for an area that hangs on a station" {
  expect headline_of(small_diagram([(0, 1), (1, 5), (0, 6)], 1), [])
    == "Losing Site 1 would leave Area 1 with too few stations."
}

test "the headline names each failure that the network is surviving" {
  expect headline_of(small_diagram([(0, 5), (0, 6)], 1), [:site(SiteId(1)), :site(SiteId(2))])
    == "With Site 1 and Site 2 out, every area still has enough stations."
}

const first_hop = Link { low: SiteId(0), high: SiteId(1) }

// Both areas hang on Site 1, which has no link to the center.
fn verdict_on(link: Link) -> Text {
  var diagram = small_diagram([(1, 5), (1, 6), (1, 7), (1, 8)], 1)
  diagram.apply(:try_link(link))
  verdict(diagram, Verdict(diagram), WeakPoints(diagram, []).alone)
}

test "the verdict names every area that's revived or still short, and each weak part once" {
  expect verdict_on(first_hop)
    == "It helps. It gives Area 0 and Area 1 enough stations."
      + " Still weak: Site 1 and Center – Site 1."
  expect verdict_on(Link { low: SiteId(0), high: SiteId(2) })
    == "It's no help there. Still short: Area 0 and Area 1."
}

expect search(1, 0) == "Only one link would help."
expect search(1, 1) == "Only one link would help. 1 more is ruled out."

expect search(2, 7)
  == "2 links would help. These do the most, and are the shortest as drawn. 7 more are ruled out."

expect search(0, 1) == "Every link that would help is ruled out."

expect gain(Suggestion { link: first_hop, revived: 2, cured: 3 })
  == "brings back 2 areas and ends 3 weaknesses"
