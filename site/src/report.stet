// Puts what was found about a network into sentences.
import ./coverage { Coverage }
import ./diagram { Diagram }
import ./network { Part }
import ./weakness { WeakPoints, Weakness }
import ./wording { area_names, part_name }

// The one thing that matters most just now.
pub fn headline(diagram: Diagram, coverage: Coverage, weak: WeakPoints) -> Text {
  if diagram.areas.is_empty() { return "No area is being watched yet." }
  if not coverage.short_areas.is_empty() {
    return "Too few stations are reporting from {area_names(diagram, coverage.short_areas)}."
  }

  all = weak.alone + weak.next
  match weak.relays {
    [] if all.is_empty() => "Every area can survive any single failure."
    [] => "No relay is a weak point, but a station or a link is."
    [relay] => {
      areas = all.filter(weakness => weakness.part == :site(relay)).map(weakness => weakness.area)
      "Losing {diagram.sites[relay].name} would leave {area_names(diagram, areas)} with too few stations."
    }
    else => "Any one of {weak.relays.size} relays could leave an area with too few stations."
  }
}

pub data Finding { key part: Part, name: Text, effect: Text }

// One finding for each weak part, however many areas depend on it.
pub fn findings(diagram: Diagram, struck: [Part], weak: WeakPoints) -> List<Finding> {
  parts = Set.of((weak.alone + weak.next).map(weakness => weakness.part))
  parts.map(part => {
    alone = effects(diagram, [], part, weak.alone).map(text => "Its loss alone leaves {text}.")
    next = effects(diagram, struck, part, weak.next).map(text => "Losing it too leaves {text}.")
    Finding { part, name: part_name(diagram, part), effect: (alone + next).join(" ") }
  })
}

fn effects(diagram: Diagram, lost: [Part], part: Part, weaknesses: [Weakness]) -> List<Text> {
  left = Coverage(diagram, lost + [part]).reporting
  weaknesses.filter(weakness => weakness.part == part).map(weakness => {
    area = diagram.areas[weakness.area]
    "{area.name} with {left[weakness.area]} of the {area.needed} it needs"
  })
}
