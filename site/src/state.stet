// The network that's on show, and all that's worked out from it. changes.stet is what changes it.
import ./coverage { Coverage }
import ./saves
import ./things { Held, Thing, things_in }
import ./weakness { WeakPoints }

pub live diagram = saves.current.diagram
pub live struck = saves.current.struck.keys()
pub live coverage = Coverage(@diagram, @struck)
pub live short_at_best = Coverage(@diagram, []).short_areas
pub live weak_points = WeakPoints(@diagram, @struck)

live on_sheet = things_in(@diagram)

pub fn hold(thing: Thing) -> Held { saves.stamps.hold(thing) }

pub fn is_there(held: Held) -> Bool { @on_sheet.has(held.thing) and hold(held.thing) == held }
