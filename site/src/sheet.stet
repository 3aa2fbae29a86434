// Draws the diagram, with nothing but names, hairlines and white space.
import ./diagram { AreaId, Site, sheet_height, sheet_width }
import ./frame { Frame }
import ./keys
import ./labels
import ./layout { Label, hairline, has_room }
import ./links { Link, Route, SiteId }
import ./pointer
import ./state
import ./things { Named }
import ./tools
import ./wording

// The selected site's way to the center, whose hairlines are darkened.
live route: Route = if tools.selection is some(:site(id)) {
  state.coverage.routes.get(id) else []
} else {
  []
}

// The frame takes the pointer while it's panned, so moves are heard from outside it.
pub view Sheet() {
  <div
    class="desk"
    style.--zoom="{frame.zoom.scale}"
    on.pointerdown={if pointer.is_on_white_space(event) { pointer.down(:white_space, event) }}
    // The second half of a double click leaves the focus where the first put it, as in a new name.
    on.mousedown={if event.click_count > 1 { event.prevent_default() }}
    on.pointermove={pointer.move(event)}
    on.pointerup={pointer.up(event)}
    on.pointercancel={pointer.cancel()}
  >
    <Frame><Drawing/></Frame>
  </div>
}

view Drawing() {
  live links = state.diagram.links_and_trial()
  live cramped = @links.filter(it => is_cramped(it))

  <svg
    id="sheet"
    viewBox="0 0 {sheet_width} {sheet_height}"
    role="group"
    aria-label="Diagram"
    class="with-{tools.tool.name}"
  >
    <filter id="paper" x="0" y="-4%" width="100%" height="108%" color-interpolation-filters="sRGB">
      <feFlood class="paper"/>
    </filter>
    <UnfinishedLink/>
    if state.diagram.trial is some(link) {
      <Ring label={labels.drawn[:site(link.low)]}/>
      <Ring label={labels.drawn[:site(link.high)]}/>
    }
    // The cramped ones come last, so that they take the clicks where they cross another.
    for link in @links.filter(it => not is_cramped(it)) + @cramped key link {
      <Hairline link={link}/>
    }
    <Clearings/>
    for id, _ in state.diagram.areas key id {
      <AreaName id={id}/>
    }
    for id, site in state.diagram.sites key id {
      <SiteName id={id} site={site}/>
    }
    for link in @cramped key link {
      <Grip link={link}/>
    }
  </svg>
}

fn is_cramped(link: Link) -> Bool {
  not has_room(labels.drawn[:site(link.low)], labels.drawn[:site(link.high)])
}

// Blank paper, to hide the hairlines that pass behind words. The filter fills the box of a copy of
// the words, and is no wider, so a hairline shows in any gap beside them.
view Clearings() {
  <g class="clearings" aria-hidden="true">
    for named, label in labels.drawn key named {
      <g transform="translate({label.x} {label.y})">
        <use href="#name-{key_of(named)}" filter="url(#paper)"/>
        <use href="#caption-{key_of(named)}" filter="url(#paper)"/>
      </g>
    }
  </g>
}

fn key_of(named: Named) -> Text {
  match named {
    :site(id) => "site{Int(id)}"
    :area(id) => "area{Int(id)}"
  }
}

view Hairline(link: Link) {
  live line = hairline(labels.drawn[:site(link.low)], labels.drawn[:site(link.high)])
  live is_struck = state.struck.has(:link(link))
  live is_on_route =
    @route.find(link.low) is some(a) and @route.find(link.high) is some(b) and (a - b).abs() == 1
  live is_carrying = [link.low, link.high].all(end => state.coverage.routes.has(end))

  <g
    class="hairline"
    class.selected={tools.selection == :link(link)}
    class.on-route={@is_on_route}
    class.trial={state.diagram.trial == link}
    class.struck={@is_struck}
    class.faded={not @is_carrying and not @is_struck}
    aria-label={wording.link_name(state.diagram, link)}
    role="button"
    tabindex="0"
    on.pointerdown={pointer.down(:link(link), event)}
    on.focus={frame.follow_focus(line: @line)}
    on.keydown={keys.press_on(:link(link), event)}
  >
    <line class="target" x1={@line.x1} y1={@line.y1} x2={@line.x2} y2={@line.y2}/>
    <line class="ink" x1={@line.x1} y1={@line.y1} x2={@line.x2} y2={@line.y2}/>
  </g>
}

// A cramped hairline lies wholly under its names' targets, so its middle gets a target over them.
view Grip(link: Link) {
  live line = hairline(labels.drawn[:site(link.low)], labels.drawn[:site(link.high)]).middle_half()

  <line
    class="target grip"
    x1={@line.x1}
    y1={@line.y1}
    x2={@line.x2}
    y2={@line.y2}
    on.pointerdown={pointer.down(:link(link), event)}
  />
}

// A short trial link has hardly any ink of its own, so its names are ringed.
view Ring(label: Label) {
  reach = label.half_width + 5.0  // A name in bold can fill its label from side to side.

  <rect
    class="ring"
    x={label.x - reach}
    y={label.y - label.above}
    width={reach * 2.0}
    height={label.above + label.below}
    rx="7"
  />
}

// A link that's being drawn follows the pointer, and snaps to the name that's under it.
view UnfinishedLink() {
  start = tools.link_start else return
  at = pointer.position else return
  end = pointer.link_end

  if end == start { return }

  line = hairline(
    labels.drawn[:site(start)],
    if end is some(id) { labels.drawn[:site(id)] } else { Label.blank(at) },
  )

  <line class="ink unfinished" x1={line.x1} y1={line.y1} x2={line.x2} y2={line.y2}/>
}

view SiteName(id: SiteId, site: Site) {
  live is_struck = state.struck.has(:site(id))
  live is_weak = state.weak_points.relays.has(id)
  live is_cut_off = not state.coverage.routes.has(id) and not @is_struck
  live description = spoken_state(@is_struck, @is_cut_off, @is_weak)

  <Lettered
    named={:site(id)}
    data-site={Int(id)}
    aria-description={@description}
    class.link-start={tools.link_start == id}
    class.ringed={state.diagram.trial is some(link) and link.touches(id)}
    class.center={site.role == :center}
    class.relay={site.role == :relay}
    class.station={site.role is :station(_)}
    class.weak={@is_weak}
    class.struck={@is_struck}
    class.faded={@is_cut_off}
  />
}

// What a screen reader says in place of the lettering.
table spoken_state(is_struck: Bool, is_cut_off: Bool, is_weak: Bool) -> Str {
  true | _    | _    => "struck out"
  _    | true | _    => "cut off"
  _    | _    | true => "weak relay"
  _    | _    | _    => "working"
}

view AreaName(id: AreaId) {
  <Lettered named={:area(id)} class="area" class.short={state.coverage.short_areas.has(id)}/>
}

view Lettered(named: Named, ...g) {
  live label = labels.drawn[named]

  <g
    transform="translate({@label.x} {@label.y})"
    role="button"
    tabindex="0"
    aria-label={@label.name}
    class.selected={tools.selection == named.thing()}
    on.pointerdown={
      event.stop_propagation()  // Otherwise the frame would pan.
      pointer.down(:name(named, @label.middle()), event)
    }
    on.pointermove={}
    on.focus={frame.follow_focus()}
    on.keydown={keys.press_on_name(named, @label.middle(), event)}
    ...
  >
    <rect
      class="target"
      x={-@label.half_width}
      y={-@label.above}
      width={@label.half_width * 2.0}
      height={@label.above + @label.below}
    />
    <text id="name-{key_of(named)}" class="name {@label.lettering.name}" y="6">{@label.name}</text>
    if not @label.caption.is_empty() {
      <text id="caption-{key_of(named)}" class="caption {@label.lettering.name}" y="21">
        {@label.caption}
      </text>
    }
  </g>
}
