// A diagram, and the parts of it that are struck out. A failure is only a mark beside the diagram,
// so restoring a part has nothing to rebuild and no edit to lose.
import json { Json }
import ./diagram { Diagram, Edit }
import ./edit_rules { is_allowed, is_result_of }
import ./links { Link, SiteId, center }
import ./refusals { Refusal }

// Something that can fail.
pub type Part = site(SiteId) | link(Link)

pub type Network { pub readonly diagram: Diagram, pub readonly struck: Set<Part> }
  // A mark goes with its part, so nothing that's drawn later can start out failed.
  claim every part in @struck { can_fail(@diagram, part) }

pub Network is Json

pub fn can_fail(diagram: Diagram, part: Part) -> Bool {
  match part {
    :site(id) => id != center and diagram.sites.has(id)
    :link(link) => diagram.links.has(link) or diagram.trial == link
  }
}

pub fn Network.new(diagram: Diagram) -> Network {
  claim identical(result.diagram, diagram) and result.struck.is_empty()

  Network { diagram, struck: Set() }
}

pub fn Network.strike(edit self, part: Part) {
  claim identical(@diagram, old @diagram)
  claim @struck.has(part) == can_fail(@diagram, part)
  claim every other: Part {
    other == part or @struck.has(other) == (old @struck).has(other)
  }

  if can_fail(@diagram, part) { @struck.add(part) }
}

pub fn Network.restore(edit self, part: Part) {
  claim identical(@diagram, old @diagram)
  claim not @struck.has(part)
  claim every other: Part {
    other == part or @struck.has(other) == (old @struck).has(other)
  }

  @struck.swap_remove(part)
}

pub fn Network.apply(edit self, change: Edit) {
  claim succeeds
    == (is_allowed(old @diagram, change)
      and not any part in old @struck { puts_relay_on(change, part) })
  claim if succeeds { is_result_of(old @diagram, change, @diagram) }
  claim if fails { identical(self, old self) }
  claim every part: Part {
    @struck.has(part) == ((old @struck).has(part) and can_fail(@diagram, part))
  }

  if change is :put_relay_on(link, _, _, _) { @check_takes_relay(link) }
  @diagram.apply(change)
  @struck = @struck.filter(part => can_fail(@diagram, part))
}

// The link has to be built, and it has to be working, or its strike would go with it.
fn Network.check_takes_relay(self, link: Link) {
  @diagram.check_built(link)
  if @struck.has(:link(link)) { fail Refusal.struck_out }
}

// This is only for claims, and is kept apart from the code that they check.
pub fn puts_relay_on(change: Edit, part: Part) -> Bool {
  change is :put_relay_on(link, _, _, _) and part == :link(link)
}
