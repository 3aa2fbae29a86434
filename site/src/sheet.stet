// Draws the diagram, with nothing but names, hairlines and white space.
import ./diagram { AreaId, Site, sheet_height, sheet_width }
import ./frame { Frame }
import ./hairlines { Hairlines, UnfinishedLink }
import ./keys
import ./labels
import ./layout { Label }
import ./links { SiteId }
import ./pointer
import ./state
import ./things { Named }
import ./tools

// The frame takes the pointer while it's panned, so moves are heard from outside it.
pub view Sheet() {
  <div
    class="desk"
    style.--zoom="{frame.zoom.scale}"
    on.pointerdown={if pointer.is_on_white_space(event) { pointer.down(:white_space, event) }}
    // The second half of a double click leaves the focus where the first put it, as in a new name.
    on.mousedown={if event.click_count > 1 { event.prevent_default() }}
    on.pointermove={pointer.move(event)}
    on.pointerup={pointer.up(event)}
    on.pointercancel={pointer.cancel()}
  >
    <Frame><Drawing/></Frame>
  </div>
}

view Drawing() {
  <svg
    id="sheet"
    viewBox="0 0 {sheet_width} {sheet_height}"
    role="group"
    aria-label="Diagram"
    class="with-{tools.tool.name}"
  >
    <filter id="paper" x="0" y="-4%" width="100%" height="108%" color-interpolation-filters="sRGB">
      <feFlood class="paper"/>
    </filter>
    <UnfinishedLink/>
    if state.diagram.trial is some(link) {
      <Ring label={labels.drawn[:site(link.low)]}/>
      <Ring label={labels.drawn[:site(link.high)]}/>
    }
    <Hairlines>
      <Clearings/>
      for id, _ in state.diagram.areas key id {
        <AreaName id={id}/>
      }
      for id, site in state.diagram.sites key id {
        <SiteName id={id} site={site}/>
      }
    </Hairlines>
  </svg>
}

// Blank paper, to hide the hairlines that pass behind words. The filter fills the box of a copy of
// the words, and is no wider, so a hairline shows in any gap beside them.
view Clearings() {
  <g class="clearings" aria-hidden="true">
    for named, label in labels.drawn key named {
      <g transform="translate({label.x} {label.y})">
        <use href="#name-{key_of(named)}" filter="url(#paper)"/>
        <use href="#caption-{key_of(named)}" filter="url(#paper)"/>
      </g>
    }
  </g>
}

fn key_of(named: Named) -> Text {
  match named {
    :site(id) => "site{Int(id)}"
    :area(id) => "area{Int(id)}"
  }
}

// A short trial link has hardly any ink of its own, so its names are ringed.
view Ring(label: Label) {
  reach = label.half_width + 5.0  // A name in bold can fill its label from side to side.

  <rect
    class="ring"
    x={label.x - reach}
    y={label.y - label.above}
    width={reach * 2.0}
    height={label.above + label.below}
    rx="7"
  />
}

view SiteName(id: SiteId, site: Site) {
  live is_struck = state.struck.has(:site(id))
  live is_weak = state.weak_points.relays.has(id)
  live is_cut_off = not state.coverage.routes.has(id) and not @is_struck
  live description = spoken_state(@is_struck, @is_cut_off, @is_weak)

  <Lettered
    named={:site(id)}
    data-site={Int(id)}
    aria-description={@description}
    class.link-start={tools.link_start == id}
    class.ringed={state.diagram.trial is some(link) and link.touches(id)}
    class.center={site.role == :center}
    class.relay={site.role == :relay}
    class.station={site.role is :station(_)}
    class.weak={@is_weak}
    class.struck={@is_struck}
    class.faded={@is_cut_off}
  />
}

// What a screen reader says in place of the lettering.
table spoken_state(is_struck: Bool, is_cut_off: Bool, is_weak: Bool) -> Str {
  true | _    | _    => "struck out"
  _    | true | _    => "cut off"
  _    | _    | true => "weak relay"
  _    | _    | _    => "working"
}

view AreaName(id: AreaId) {
  <Lettered named={:area(id)} class="area" class.short={state.coverage.short_areas.has(id)}/>
}

view Lettered(named: Named, ...g) {
  live label = labels.drawn[named]

  <g
    transform="translate({@label.x} {@label.y})"
    role="button"
    tabindex="0"
    aria-label={@label.name}
    class.selected={tools.selection == named.thing()}
    on.pointerdown={
      event.stop_propagation()  // Otherwise the frame would pan.
      pointer.down(:name(named, @label.middle()), event)
    }
    on.pointermove={}
    on.focus={frame.follow_focus()}
    on.keydown={keys.press_on_name(named, @label.middle(), event)}
    ...
  >
    <rect
      class="target"
      x={-@label.half_width}
      y={-@label.above}
      width={@label.half_width * 2.0}
      height={@label.above + @label.below}
    />
    <text id="name-{key_of(named)}" class="name {@label.lettering.name}" y="6">{@label.name}</text>
    if not @label.caption.is_empty() {
      <text id="caption-{key_of(named)}" class="caption {@label.lettering.name}" y="21">
        {@label.caption}
      </text>
    }
  </g>
}
