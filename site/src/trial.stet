// What difference the trial link makes. It's judged with nothing struck out, so that the answer
// doesn't depend on which failure happens to be on show.
import ./coverage { Coverage, is_short }
import ./diagram { AreaId, Diagram }
import ./weakness { Weakness, find_weaknesses, is_weakness }

pub data Verdict {
  // The areas that are short without the link, and have enough with it.
  revived: List<AreaId>,
  cured: List<Weakness>,
}

pub fn Verdict.new(diagram: Diagram) -> Verdict {
  claim every area: AreaId {
    result.revived.has(area)
      == (is_short(diagram.without_trial(), [], area) and not is_short(diagram, [], area))
  }

  // A weakness is only called cured if the area really would survive that loss.
  claim every weakness: Weakness {
    result.cured.has(weakness)
      == (is_weakness(diagram.without_trial(), [], weakness)
        and not is_short(diagram, [weakness.part], weakness.area))
  }

  before = diagram.without_trial()
  still_short = Coverage(diagram, []).short_areas
  Verdict {
    revived: Coverage(before, []).short_areas.filter(area => not still_short.has(area)),
    cured: find_weaknesses(before, []).filter(weakness => survives(diagram, weakness)),
  }
}

fn survives(diagram: Diagram, weakness: Weakness) -> Bool {
  claim result == not is_short(diagram, [weakness.part], weakness.area)

  not Coverage(diagram, [weakness.part]).short_areas.has(weakness.area)
}
