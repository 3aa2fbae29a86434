// What difference the trial link makes.
import ./coverage { Coverage, is_short }
import ./diagram { AreaId, Diagram }
import ./network { Part }
import ./weakness { Weakness, find_weaknesses, is_all_safe, is_weakness, survives_any_failure }

// This is judged with nothing struck out, so it doesn't depend on which failure is on show.
pub data Verdict {
  // The areas that are short without the link, and have enough with it.
  revived: List<AreaId>,
  cured: List<Weakness>,
}

pub fn Verdict.new(diagram: Diagram) -> Verdict {
  claim every area: AreaId {
    result.revived.has(area)
      == (is_short(diagram.without_trial(), [], area) and not is_short(diagram, [], area))
  }

  // A weakness is only called cured if the area really would survive that loss.
  claim every weakness: Weakness {
    result.cured.has(weakness)
      == (is_weakness(diagram.without_trial(), [], weakness)
        and not is_short(diagram, [weakness.part], weakness.area))
  }

  before = diagram.without_trial()
  still_short = Coverage(diagram, []).short_areas
  Verdict {
    revived: Coverage(before, []).short_areas.filter(area => not still_short.has(area)),
    cured: find_weaknesses(before, []).filter(weakness => survives(diagram, weakness)),
  }
}

fn survives(diagram: Diagram, weakness: Weakness) -> Bool {
  claim result == not is_short(diagram, [weakness.part], weakness.area)

  not Coverage(diagram, [weakness.part]).short_areas.has(weakness.area)
}

// What the link does for the sheet as it stands, with the struck parts out.
pub data AsStruck { brought_back: List<AreaId>, still_short: List<AreaId> }

pub fn AsStruck.new(diagram: Diagram, struck: [Part]) -> AsStruck {
  claim every area: AreaId {
    result.brought_back.has(area)
      == (is_short(diagram.without_trial(), struck, area) and not is_short(diagram, struck, area))
  }

  claim every area: AreaId {
    result.still_short.has(area) == is_short(diagram, struck, area)
  }

  // The harm would be to leave the radio behind, on being told that every area can do without it.
  claim if result.brought_back.is_empty() and result.still_short.is_empty() {
    every area: AreaId { not is_short(diagram.without_trial(), struck, area) }
  }

  short_without = Coverage(diagram.without_trial(), struck).short_areas
  still_short = Coverage(diagram, struck).short_areas
  AsStruck { brought_back: short_without.filter(area => not still_short.has(area)), still_short }
}

pub type AllClear = as_built | once_trial_is_built

// Returns none if some area wouldn't survive some failure, even with the trial link.
pub fn find_all_clear(diagram: Diagram, weaknesses: [Weakness]) -> AllClear? {
  spec are_right = every weakness: Weakness {
    weaknesses.has(weakness) == is_weakness(diagram, [], weakness)
  }

  claim if are_right { (result is not none) == survives_any_failure(diagram) }

  // The harm would be a printed all clear that rests on a radio which is still in the truck.
  claim if are_right and result == :as_built { survives_any_failure(diagram.without_trial()) }
  claim if result == :once_trial_is_built { not survives_any_failure(diagram.without_trial()) }

  if not is_all_safe(diagram, weaknesses) { return none }
  if diagram.trial is none { return :as_built }
  built = diagram.without_trial()
  if is_all_safe(built, find_weaknesses(built, [])) { :as_built } else { :once_trial_is_built }
}
