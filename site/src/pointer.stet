// Turns presses and drags on the sheet into clicks, moves and links. Nothing is edited until a drag
// ends, so one that's interrupted leaves the diagram as it was.
import browser
import page
import ./diagram { Point, sheet_height, sheet_width }
import ./double_press
import ./layout { nearest_point, shifted }
import ./links { Link, SiteId }
import ./state
import ./things { Held, Named, Thing }
import ./tools

// How many screen pixels a press may wander and still be a click.
const slack = 6.0

// A name's `middle` is where it was drawn when pressed. Near an edge, that isn't its saved place.
pub type Target = white_space | link(Link) | name(named: Named, middle: Point)

fn Target.thing(self) -> Thing? {
  match self {
    :white_space => none
    :link(link) => :link(link)
    :name(named, _) => named.thing()
  }
}

// `x` and `y` are in screen pixels, and `from` is the same point on the sheet. `held` is the
// target's thing, by which a press can tell that it has been removed.
type Press {
  id: Int,
  x: F64,
  y: F64,
  target: Target,
  held: Held?,
  from: Point,
  is_drag: Bool = false,
}

var press: Press? = none

// Where the pointer last was on the sheet. Beyond an edge, this stops at that edge.
pub var position: Point? = none

// The site whose name was last in view under the pointer, while a link is being drawn.
var pointed_at: Held? = none
pub live link_end = tools.site_if_there(@pointed_at)

// The name that a drag is moving, and how far it has got. A link tool draws from a site instead.
pub live moving: (Named, Point)? = match (@press, @position) {
  (some(Press { target: :name(named, middle), is_drag: true, from, .. }), some(now))
    if not (tools.is_linking and named is :site(_)) =>
      (named, shifted(middle, now.x - from.x, now.y - from.y))
  else => none
}

task let_go_of_what_is_removed {
  run while @press?.held is some(held) and not state.is_there(held)

  cancel()
}

// This goes round the frame, which takes the pointer while it's panned. A name or a hairline calls
// `down` itself, and the rest of its press is heard here.
pub view PointerArea(children: view(), ...div) {
  <div
    on.pointerdown={if is_on_white_space(event) { down(:white_space, event) }}
    on.mousedown={double_press.keep_the_focus(event)}
    on.pointermove={move(event)}
    on.pointerup={up(event)}
    on.pointercancel={cancel()}
    ...
  >
    children()
  </div>
}

// That includes the margins beside the drawing, but not the zoom buttons.
fn is_on_white_space(event: PointerEvent) -> Bool {
  target = browser.event_of(event.handle)?.target?.as<browser.Element>() else return false
  target.closest("button, [role=button], .target") is none
}

pub fn down(target: Target, event: PointerEvent) {
  if target is :name(_, _) { event.stop_propagation() }  // Otherwise the frame would pan.
  if event.button != 0 { return }
  if @press is some(other) and other.id != event.id { return cancel() }
  from = point_of(event) else return
  held = target.thing().map(thing => state.hold(thing))
  @press = Press { id: event.id, x: event.client_x, y: event.client_y, target, held, from }
  @position = from
}

fn move(event: PointerEvent) {
  if @press is some(other) and other.id != event.id { return }
  if @press is not none or tools.is_linking { @position = point_of(event) }
  if tools.is_linking {
    @pointed_at = site_in_view_under(event).map(id => state.hold(:site(id)))
  }

  begun = @press else return
  if begun.is_drag or (event.client_x - begun.x).hypot(event.client_y - begun.y) <= slack { return }
  @press = Press { ..begun, is_drag: true }
  if tools.is_linking and begun.target is :name(:site(id), _) { tools.start_link(id) }
}

fn up(event: PointerEvent) {
  move(event)
  begun = @press else return
  if begun.id != event.id { return }
  if not begun.is_drag {
    if begun.target.thing() is some(thing) {
      tools.click(thing)
    } else {
      tools.click_white_space(begun.from)
    }
  } else if @moving is some((named, to)) {
    tools.move(named, to)
  } else if begun.target is :name(:site(start), _) {
    tools.finish_link(@link_end else start)
  }

  @press = none
}

pub fn cancel() {
  if @press is some(begun) and begun.is_drag and tools.is_linking { tools.let_go() }
  @press = none
}

// This asks the browser, which knows what the frame, the window and any notice are hiding.
fn site_in_view_under(event: PointerEvent) -> SiteId? {
  site = try document.element_from_point(event.client_x, event.client_y)?.closest("[data-site]")

  // The white space round a name can be in view when none of its words are.
  words = (try site.query_selector(".name")).get_bounding_client_rect()
  x = event.client_x.clamp(words.left, words.right)
  y = event.client_y.clamp(words.top, words.bottom)
  if document.element_from_point(x, y)?.closest("#sheet") is none { return none }
  SiteId(try site.get_attribute("data-site")?.to_int())
}

// The drawing is centered in its element, which may be wider or taller than it is.
fn point_of(event: PointerEvent) -> Point? {
  sheet = try page.rect("#sheet")
  (width, height) = (F64(sheet_width), F64(sheet_height))
  scale = min(sheet.width / width, sheet.height / height)
  x = width / 2.0 + (event.client_x - sheet.x - sheet.width / 2.0) / scale
  y = height / 2.0 + (event.client_y - sheet.y - sheet.height / 2.0) / scale
  nearest_point(x, y)
}
