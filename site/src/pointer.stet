// Turns presses and drags on the sheet into clicks, moves and links. Nothing is edited until a drag
// ends, so one that's interrupted leaves the diagram as it was.
import browser
import page
import ./diagram { Point, sheet_height, sheet_width }
import ./layout { nearest_point }
import ./links { SiteId }
import ./state
import ./things { Held, Thing }
import ./tools

// How many screen pixels a press may wander and still be a click.
const slack = 6.0

// `name_at` is where the pressed name was drawn. Near an edge, that isn't its stored point.
type Press {
  id: Int,
  x: F64,
  y: F64,
  target: Held?,
  name_at: Point?,
  from: Point,
  is_drag: Bool = false,
}

var press: Press? = none

// Where the pointer last was on the sheet. Beyond an edge, this stops at that edge.
pub var position: Point? = none

// The site whose name was last in view under the pointer, while a link is being drawn.
var pointed_at: Held? = none
pub live link_end = tools.site_if_there(@pointed_at)

task let_go_of_what_is_removed {
  run while @press?.target is some(target) and not state.is_there(target)

  cancel()
}

// Where to draw a name, allowing for a drag that's under way.
pub fn shown_at(thing: Thing, at: Point) -> Point {
  held = @press else return at
  now = @position else return at
  start = held.name_at else return at
  if not held.is_drag or held.target?.thing != thing or draws_link(thing) { return at }
  nearest_point(start.x + now.x - held.from.x, start.y + now.y - held.from.y)
}

fn draws_link(thing: Thing) -> Bool { tools.is_linking and thing is :site(_) }

// That includes the margins beside the drawing, but not the zoom buttons.
pub fn is_on_white_space(event: PointerEvent) -> Bool {
  target = browser.event_of(event.handle)?.target?.as<browser.Element>() else return false
  target.closest("button, [role=button], .grip") is none
}

// `thing` is none for a press on white space.
pub fn down(thing: Thing?, event: PointerEvent, name_at: Point? = none) {
  if event.button != 0 { return }
  if @press is some(held) and held.id != event.id { return cancel() }
  from = point_of(event) else return
  target = thing.map(it => state.hold(it))
  @press = Press { id: event.id, x: event.client_x, y: event.client_y, target, name_at, from }
  @position = from
}

pub fn move(event: PointerEvent) {
  if @press is some(other) and other.id != event.id { return }
  if @press is not none or tools.is_linking { @position = point_of(event) }
  if tools.is_linking {
    @pointed_at = site_in_view_under(event).map(id => state.hold(:site(id)))
  }

  held = @press else return
  if held.is_drag or (event.client_x - held.x).hypot(event.client_y - held.y) <= slack { return }
  @press = Press { ..held, is_drag: true }
  if tools.is_linking and held.target?.thing is some(:site(id)) { tools.start_link(id) }
}

pub fn up(event: PointerEvent) {
  move(event)
  held = @press else return
  if held.id != event.id { return }
  match held.target?.thing {
    none => if not held.is_drag { tools.click_white_space(held.from) }
    some(thing) if not held.is_drag => tools.click(thing)
    some(:site(start)) if tools.is_linking => tools.finish_link(@link_end else start)
    some(thing) => if held.name_at is some(at) { tools.move(thing, shown_at(thing, at)) }
  }

  @press = none
}

pub fn cancel() {
  if @press is some(held) and held.is_drag and tools.is_linking { tools.let_go() }
  @press = none
}

// This asks the browser, which knows what the frame, the window and any notice are hiding.
fn site_in_view_under(event: PointerEvent) -> SiteId? {
  site = try document.element_from_point(event.client_x, event.client_y)?.closest("[data-site]")

  // The white space round a name can be in view when none of its words are.
  words = (try site.query_selector(".name")).get_bounding_client_rect()
  x = event.client_x.clamp(words.left, words.right)
  y = event.client_y.clamp(words.top, words.bottom)
  if document.element_from_point(x, y)?.closest("#sheet") is none { return none }
  SiteId(try site.get_attribute("data-site")?.to_int())
}

// The drawing is centered in its element, which may be wider or taller than it is.
fn point_of(event: PointerEvent) -> Point? {
  sheet = try page.rect("#sheet")
  (width, height) = (F64(sheet_width), F64(sheet_height))
  scale = min(sheet.width / width, sheet.height / height)
  x = width / 2.0 + (event.client_x - sheet.x - sheet.width / 2.0) / scale
  y = height / 2.0 + (event.client_y - sheet.y - sheet.height / 2.0) / scale
  Point {
    x: x.round().to_int_clamped(0, sheet_width),
    y: y.round().to_int_clamped(0, sheet_height),
  }
}
