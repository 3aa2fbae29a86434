// The tool that's in hand, what's selected, and what a click on the sheet does.
import browser
import widgets/toasts
import ./additions
import ./changes
import ./diagram { Diagram, Edit, Point }
import ./labels
import ./links { Link, SiteId }
import ./network { Part, can_fail }
import ./state
import ./things { Held, Named, Thing, added_by }

pub table Tool | label: Str   | shortcut: Str | hint: Str {
  select       | "Select"     | "v"           | "Click a name or a link to edit it. Drag to move."
  strike       | "Strike out" | "x"           | "Click a name or a link to fail it, or to restore it."
  trial        | "Trial link" | "t"           | "Click two names, to try the spare radio between them."
  link         | "Link"       | "l"           | "Click two names, or drag from one to the other."
  station      | "+ Station"  | "s"           | "Click where it should go. It joins the nearest area."
  relay        | "+ Relay"    | "r"           | "Click where the relay should go."
  area         | "+ Area"     | "a"           | "Click where the area's name should go."
}

pub var tool = Tool.select
var last_selected: Held? = none
var first_end: Held? = none

// An edit can remove what these hold, so it's only given out while it's there.
pub live selection = if_there(@last_selected)
pub live link_start = site_if_there(@first_end)

pub live is_linking = @tool is :trial | :link
pub live is_adding = @tool is :station | :relay | :area

fn if_there(held: Held?) -> Thing? {
  if held is some(it) and state.is_there(it) { it.thing } else { none }
}

pub fn site_if_there(held: Held?) -> SiteId? {
  if if_there(held) is some(:site(id)) { id } else { none }
}

pub fn choose(chosen: Tool) {
  @tool = chosen
  let_go()
}

pub fn let_go() {
  @last_selected = none
  @first_end = none
}

pub fn select(thing: Thing) {
  choose(:select)
  @last_selected = state.hold(thing)
}

pub fn click(thing: Thing) {
  if @tool == :strike and thing.part() is some(part) {
    strike(part)
  } else if @is_linking and thing is :site(id) {
    if @link_start is none { start_link(id) } else { finish_link(id) }
  } else {
    select(thing)
  }
}

// Even with nothing to add, this brings the page up to date with the newest save.
pub fn click_white_space(at: Point) {
  if not @is_adding { let_go() }
  add([], newest => edits_for_click(newest, at))
}

pub fn click_emptiest_point() {
  add([], newest => edits_for_click(newest, additions.emptiest_point(labels.middles)))
}

fn edits_for_click(diagram: Diagram, at: Point) -> List<Edit> {
  match @tool {
    :station => additions.new_station(diagram, labels.middles, diagram.unused_site_id(), at)
    :relay => [additions.new_relay(diagram, diagram.unused_site_id(), at)]
    :area => [additions.new_area(diagram, diagram.unused_area_id(), at)]
    else => []
  }
}

pub fn put_relay_on(link: Link) {
  add([:link(link)], newest => [
    additions.relay_on(newest, labels.middles, link, newest.unused_site_id()),
  ])
}

// Selects the last thing that's added. If the edits are refused, what was selected stays so.
fn add(shown: [Thing], plan: fn(Diagram) -> List<Edit>) {
  added = changes.apply_planned(shown, plan).filter_map(added_by).last() else return
  select(added.thing())
  offer_name()
}

// Selects the made-up name in its field, so that typing replaces it.
action offer_name() {
  restart if running

  await next_draw()
  field = document.query_selector("#name")?.as<HTMLInputElement>() else return
  field.focus()
  field.select()
}

fn strike(part: Part) {
  if can_fail(state.diagram, part) {
    changes.toggle_strike(part)
  } else {
    toasts.show("The recording center can't be struck out.")
  }
}

pub fn start_link(id: SiteId) { @first_end = state.hold(:site(id)) }

// A link that ends where it began is called off.
pub fn finish_link(end: SiteId) {
  start = @link_start else return
  @first_end = none
  link = Link.between(start, end) else return
  changes.apply([if @tool == :trial { :try_link(link) } else { :add_link(link) }])
}

// If the selection turns out to be gone already, there's nothing to do or to say.
pub fn remove_selection() {
  changes.apply_planned([], newest => match @selection {
    some(:site(id)) => [:remove_site(id)]
    some(:link(link)) if newest.trial == link => [:discard_trial]
    some(:link(link)) => [:remove_link(link)]
    some(:area(id)) => [:remove_area(id)]
    none => []
  })
}

pub fn move(named: Named, to: Point) {
  match named {
    :site(id) => changes.apply([:move_site(id, to)])
    :area(id) => changes.apply([:move_area(id, to)])
  }
}
