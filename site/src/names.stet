// Draws the sites' and areas' names on the sheet, with the blank paper behind them and their rings.
import ./diagram { AreaId, Site }
import ./frame
import ./keys
import ./labels
import ./layout { Label }
import ./links { SiteId }
import ./pointer
import ./state
import ./things { Named }
import ./tools

pub view Names() {
  <Clearings/>
  for id, _ in state.diagram.areas key id {
    <AreaName id={id}/>
  }
  for id, site in state.diagram.sites key id {
    <SiteName id={id} site={site}/>
  }
}

view SiteName(id: SiteId, site: Site) {
  live is_struck = state.struck.has(:site(id))
  live is_weak = state.weak_points.relays.has(id)
  live is_cut_off = not state.coverage.routes.has(id) and not @is_struck
  live description = spoken_state(@is_struck, @is_cut_off, @is_weak)

  <Lettered
    named={:site(id)}
    data-site={Int(id)}
    aria-description={@description}
    class.link-start={tools.link_start == id}
    class.ringed={state.diagram.trial is some(link) and link.touches(id)}
    class.center={site.role == :center}
    class.relay={site.role == :relay}
    class.station={site.role is :station(_)}
    class.weak={@is_weak}
    class.struck={@is_struck}
    class.faded={@is_cut_off}
  />
}

// What a screen reader says in place of the lettering.
table spoken_state(is_struck: Bool, is_cut_off: Bool, is_weak: Bool) -> Str {
  true | _    | _    => "struck out"
  _    | true | _    => "cut off"
  _    | _    | true => "weak relay"
  _    | _    | _    => "working"
}

view AreaName(id: AreaId) {
  <Lettered named={:area(id)} class="area" class.short={state.coverage.short_areas.has(id)}/>
}

view Lettered(named: Named, ...g) {
  live label = labels.drawn[named]

  <g
    transform="translate({@label.x} {@label.y})"
    role="button"
    tabindex="0"
    aria-label={@label.name}
    class.selected={tools.selection == named.thing()}
    on.pointerdown={pointer.down(:name(named, @label.middle()), event)}
    // With this handler the name captures the pointer, so a drag is heard even outside the sheet.
    on.pointermove={}
    on.focus={frame.follow_focus()}
    on.keydown={keys.press_on_name(named, @label.middle(), event)}
    ...
  >
    <rect
      class="target"
      x={-@label.half_width}
      y={-@label.above}
      width={@label.half_width * 2.0}
      height={@label.above + @label.below}
    />
    <text id="name-{key_of(named)}" class="name {@label.lettering.name}" y="6">{@label.name}</text>
    if not @label.caption.is_empty() {
      <text id="caption-{key_of(named)}" class="caption {@label.lettering.name}" y="21">
        {@label.caption}
      </text>
    }
  </g>
}

// Blank paper, to hide the hairlines that pass behind words. The filter fills the box of a copy of
// the words, and is no wider, so a hairline shows in any gap beside them.
view Clearings() {
  <filter id="paper" x="0" y="-4%" width="100%" height="108%" color-interpolation-filters="sRGB">
    <feFlood class="paper"/>
  </filter>
  <g class="clearings" aria-hidden="true">
    for named, label in labels.drawn key named {
      <g transform="translate({label.x} {label.y})">
        <use href="#name-{key_of(named)}" filter="url(#paper)"/>
        <use href="#caption-{key_of(named)}" filter="url(#paper)"/>
      </g>
    }
  </g>
}

fn key_of(named: Named) -> Text {
  match named {
    :site(id) => "site{Int(id)}"
    :area(id) => "area{Int(id)}"
  }
}

// A short trial link has hardly any ink of its own, so its names are ringed.
pub view Rings() {
  link = state.diagram.trial else return

  <Ring label={labels.drawn[:site(link.low)]}/>
  <Ring label={labels.drawn[:site(link.high)]}/>
}

view Ring(label: Label) {
  reach = label.half_width + 5.0  // A name in bold can fill its label from side to side.

  <rect
    class="ring"
    x={label.x - reach}
    y={label.y - label.above}
    width={reach * 2.0}
    height={label.above + label.below}
    rx="7"
  />
}
