// The tool that's in hand, what's selected, and what a click on the sheet does.
import browser
import widgets/toasts
import ./additions
import ./diagram { AreaId, Edit, Point }
import ./labels
import ./links { Link, SiteId }
import ./network { Part, can_fail }
import ./state
import ./things { Held, Named, Thing }

pub table Tool | label: Str   | shortcut: Str | hint: Str {
  select       | "Select"     | "v"           | "Click a name or a link to edit it. Drag to move."
  strike       | "Strike out" | "x"           | "Click a name or a link to fail it, or to restore it."
  trial        | "Trial link" | "t"           | "Click two names, to try the spare radio between them."
  link         | "Link"       | "l"           | "Click two names, or drag from one to the other."
  station      | "+ Station"  | "s"           | "Click where it should go. It joins the nearest area."
  relay        | "+ Relay"    | "r"           | "Click where the relay should go."
  area         | "+ Area"     | "a"           | "Click where the area's name should go."
}

pub var tool = Tool.select
var last_selected: Held? = none
var first_end: Held? = none

// An edit can remove what these hold, so it's only given out while it's there.
pub live selection = if_there(@last_selected)
pub live link_start = site_if_there(@first_end)

pub live is_linking = @tool is :trial | :link
pub live is_adding = @tool is :station | :relay | :area

fn if_there(held: Held?) -> Thing? {
  if held is some(it) and state.is_there(it) { it.thing } else { none }
}

pub fn site_if_there(held: Held?) -> SiteId? {
  if if_there(held) is some(:site(id)) { id } else { none }
}

pub fn choose(chosen: Tool) {
  @tool = chosen
  let_go()
}

pub fn let_go() {
  @last_selected = none
  @first_end = none
}

pub fn select(thing: Thing) {
  choose(:select)
  @last_selected = state.hold(thing)
}

pub fn click(thing: Thing) {
  match (@tool, thing) {
    (:strike, :site(id)) => strike(:site(id))
    (:strike, :link(link)) => strike(:link(link))
    (:trial | :link, :site(id)) => if @link_start is none {
      start_link(id)
    } else {
      finish_link(id)
    }
    else => select(thing)
  }
}

pub fn click_emptiest_point() {
  state.catch_up()
  click_white_space(additions.emptiest_point(labels.middles))
}

pub fn click_white_space(at: Point) {
  state.catch_up()  // Another tab may have taken the id that looks unused here.
  (site, area) = (state.diagram.unused_site_id(), state.diagram.unused_area_id())
  match @tool {
    :station => add(:site(site), additions.new_station(state.diagram, labels.middles, site, at))
    :relay => add(:site(site), [additions.new_relay(state.diagram, site, at)])
    :area => add(:area(area), [additions.new_area(state.diagram, area, at)])
    else => let_go()
  }
}

pub fn put_relay_on(link: Link) {
  // Another tab may have removed the link, moved an end, or taken the next id or name.
  if not state.catch_up_on([:link(link)]) { return }
  site = state.diagram.unused_site_id()
  add(:site(site), [additions.relay_on(state.diagram, labels.middles, link, site)])
}

// If the edits are refused, what was selected stays so.
fn add(thing: Thing, edits: [Edit]) {
  state.apply(edits)
  if not state.is_there(state.hold(thing)) { return }
  select(thing)
  offer_name()
}

// Selects the made-up name in its field, so that typing replaces it.
action offer_name() {
  restart if running

  await next_draw()
  field = document.query_selector("#name")?.as<HTMLInputElement>() else return
  field.focus()
  field.select()
}

fn strike(part: Part) {
  if can_fail(state.diagram, part) {
    state.toggle_strike(part)
  } else {
    toasts.show("The recording center can't be struck out.")
  }
}

pub fn start_link(id: SiteId) { @first_end = state.hold(:site(id)) }

// A link that ends where it began is called off.
pub fn finish_link(end: SiteId) {
  start = @link_start else return
  @first_end = none
  link = Link.between(start, end) else return
  state.apply([if @tool == :trial { :try_link(link) } else { :add_link(link) }])
}

pub fn remove_selection() {
  state.catch_up()  // Another tab may have put a different link on trial.
  thing = @selection else return
  change: Edit = match thing {
    :site(id) => :remove_site(id)
    :link(link) => if state.diagram.trial == link { :discard_trial } else { :remove_link(link) }
    :area(id) => :remove_area(id)
  }

  state.apply([change])
}

pub fn move(named: Named, to: Point) {
  match named {
    :site(id) => state.apply([:move_site(id, to)])
    :area(id) => state.apply([:move_area(id, to)])
  }
}
