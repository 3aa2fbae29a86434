// Puts what was found about a network into sentences.
import ./coverage { Coverage, stations_behind }
import ./diagram { AreaId, Diagram }
import ./links { SiteId }
import ./network { Part }
import ./suggestions { Suggestion }
import ./trial { AllClear, AsStruck, Verdict, find_all_clear }
import ./weakness { WeakPoints, Weakness, is_all_safe }
import ./wording { area_names, listed, part_name, part_names, site_names }

pub data Headline { text: Text, proviso: Text? = none }

// The one thing that matters most just now.
pub fn headline(
  diagram: Diagram,
  struck: [Part],
  coverage: Coverage,
  weak: WeakPoints,
) -> Headline {
  if diagram.areas.is_empty() { return Headline { text: "No area is being watched yet." } }
  if struck.is_empty() and find_all_clear(diagram, weak.alone) is some(kind) {
    return Headline {
      text: all_clear(kind),
      proviso: "This supposes that the recording center keeps working.",
    }
  }

  Headline { text: chief_concern(diagram, struck, coverage, weak) }
}

table all_clear(kind: AllClear) -> Str {
  :as_built            => "Every area can survive any single failure."
  :once_trial_is_built => "Once the trial link is built, every area can survive any single failure."
}

fn chief_concern(diagram: Diagram, struck: [Part], coverage: Coverage, weak: WeakPoints) -> Text {
  if not coverage.short_areas.is_empty() {
    return "Too few stations are reporting from {area_names(diagram, coverage.short_areas)}."
  }

  if not struck.is_empty() {
    return "With {part_names(diagram, struck)} out, every area still has enough stations."
  }

  match weak.relays {
    [] => "No relay is a weak point, but a station or a link is."
    [relay] => {
      areas =
        weak.alone.filter(weakness => weakness.part == :site(relay)).map(weakness => weakness.area)
      "Losing {diagram.sites[relay].name} would leave {area_names(diagram, areas)} with too few stations."
    }
    [_, _] | [_, _, _] => {
      names = part_names(diagram, weak.relays.map(id => Part.site(id)), "or")
      "Losing {names} would leave an area with too few stations."
    }
    else => "Any one of {weak.relays.size} relays could leave an area with too few stations."
  }
}

pub data Finding { key part: Part, name: Text, effect: Text }

// One finding for each weak part, however many areas depend on it.
pub fn findings(diagram: Diagram, struck: [Part], weak: WeakPoints) -> List<Finding> {
  parts = Set.of((weak.alone + weak.next).map(weakness => weakness.part))
  parts.map(part => {
    var sentences = List<Text>()
    if shortfall(diagram, [], part, weak.alone) is some(text) {
      sentences.push("Its loss alone leaves {text}.")
    }

    if shortfall(diagram, struck, part, weak.next) is some(text) {
      sentences.push("Losing it too leaves {text}.")
    }

    Finding { part, name: part_name(diagram, part), effect: sentences.join(" ") }
  })
}

fn shortfall(diagram: Diagram, lost: [Part], part: Part, weaknesses: [Weakness]) -> Text? {
  areas = weaknesses.filter(weakness => weakness.part == part).map(weakness => weakness.area)
  if areas.is_empty() { return none }
  left = Coverage(diagram, lost + [part]).reporting
  listed(areas.map(id => {
    "{diagram.areas[id].name} with {left[id]} of the {diagram.areas[id].needed} it needs"
  }))
}

// `remaining` has the weaknesses that are left with the trial link in place.
pub fn verdict(diagram: Diagram, trial: Verdict, remaining: [Weakness]) -> Text {
  short_areas = Coverage(diagram, []).short_areas
  helps = not (trial.revived.is_empty() and trial.cured.is_empty())
  var text: Text = opening(helps, is_all_safe(diagram, remaining))
  if not trial.revived.is_empty() {
    text += " It gives {area_names(diagram, trial.revived)} enough stations."
  }

  for id, area in diagram.areas {
    parts = trial.cured.filter(weakness => weakness.area == id).map(weakness => weakness.part)
    if parts.is_empty() { continue }
    text += " {area.name} no longer depends on {part_names(diagram, parts, "or")}."
  }

  weak_parts = remaining.map(weakness => weakness.part)
  if not short_areas.is_empty() { text += " Still short: {area_names(diagram, short_areas)}." }
  if not weak_parts.is_empty() { text += " Still weak: {part_names(diagram, weak_parts)}." }
  text
}

table opening(helps: Bool, is_safe: Bool) -> Str {
  true  | true  => "The weakness is gone."
  true  | false => "It helps."
  false | true  => "There's no weakness for it to mend."
  false | false => "It's no help there."
}

pub fn verdict_as_struck(diagram: Diagram, trial: AsStruck) -> Text {
  var sentences = List<Text>()
  if not trial.brought_back.is_empty() {
    sentences.push("It brings back {area_names(diagram, trial.brought_back)}.")
  }

  if not trial.still_short.is_empty() {
    sentences.push("Still short: {area_names(diagram, trial.still_short)}.")
  }

  if sentences.is_empty() { "Every area has enough without it." } else { sentences.join(" ") }
}

pub fn search(allowed: Int, ruled_out: Int) -> Text {
  others = match ruled_out {
    0 => ""
    1 => " 1 more is ruled out."
    else => " {ruled_out} more are ruled out."
  }

  match allowed {
    0 if ruled_out > 0 => "Every link that would help is ruled out."
    0 => "No single new link would improve on this."
    1 => "Only one link would help.{others}"
    else => "{allowed} links would help. These do the most, and are the shortest as drawn.{others}"
  }
}

pub fn gain(suggestion: Suggestion) -> Text {
  var gains = List<Text>()
  if suggestion.revived > 0 {
    gains.push("brings back {suggestion.revived.with_noun("area", "areas")}")
  }

  if suggestion.cured > 0 {
    gains.push("ends {suggestion.cured.with_noun("weakness", "weaknesses")}")
  }

  gains.join(" and ")
}

pub fn about_site(diagram: Diagram, struck: [Part], id: SiteId) -> Text {
  role = diagram.sites[id].role
  if role == :center {
    return "The recording center. A station counts only if its data gets here."
  }

  if struck.has(:site(id)) { return about_loss(diagram, struck, :site(id)) }
  route =
    Coverage(diagram, struck).routes.get(id) else return "It has no working path to the center."
  if role == :relay { return about_loss(diagram, struck, :site(id)) }
  between = route[1..route.size - 1].reversed()
  if between.is_empty() { return "It reports straight to the center." }
  "It reports by way of {site_names(diagram, between)}."
}

pub fn about_loss(diagram: Diagram, struck: [Part], part: Part) -> Text {
  behind = stations_behind(diagram, struck, part)
  names = if behind.is_empty() { "no station" } else { site_names(diagram, behind) }
  if struck.has(part) {
    "Restoring it would bring back {names}."
  } else {
    "Losing it would silence {names}."
  }
}

pub fn about_area(diagram: Diagram, id: AreaId) -> Text {
  stations = diagram.sites_with(:station(id))
  if stations.is_empty() {
    return "No station watches it yet. Add one, or select one and change its area."
  }

  "It's watched by {site_names(diagram, stations)}."
}
