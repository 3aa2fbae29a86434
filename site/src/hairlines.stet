// Draws the links on the sheet.
import ./frame
import ./keys
import ./labels
import ./layout { Label, Line, Span }
import ./links { Link, Route }
import ./pointer
import ./state
import ./tools
import ./wording

// The selected site's way to the center, whose hairlines are darkened.
live route: Route = if tools.selection is some(:site(id)) {
  state.coverage.routes.get(id) else []
} else {
  []
}

// The children are drawn over the hairlines, and under the grips of those that are cramped.
pub view Hairlines(children: view()) {
  live spans = state.diagram.links_and_trial().map(link => {
    (link, Span(labels.drawn[:site(link.low)], labels.drawn[:site(link.high)]))
  })

  // The cramped ones come last, so that they take the clicks where they cross another.
  for (link, span) in @spans.sorted_by(((_, it)) => it.grip is not none) key link {
    <Hairline link={link} line={span.line}/>
  }
  children()
  for (link, grip) in @spans.filter_map(((link, span)) => (link, try span.grip)) key link {
    <line
      class="target grip"
      x1={grip.x1}
      y1={grip.y1}
      x2={grip.x2}
      y2={grip.y2}
      on.pointerdown={pointer.down(:link(link), event)}
    />
  }
}

view Hairline(link: Link, line: Line) {
  live is_struck = state.struck.has(:link(link))
  live is_on_route =
    @route.find(link.low) is some(a) and @route.find(link.high) is some(b) and (a - b).abs() == 1
  live is_carrying = [link.low, link.high].all(end => state.coverage.routes.has(end))

  <g
    class="hairline"
    class.selected={tools.selection == :link(link)}
    class.on-route={@is_on_route}
    class.trial={state.diagram.trial == link}
    class.struck={@is_struck}
    class.faded={not @is_carrying and not @is_struck}
    aria-label={wording.link_name(state.diagram, link)}
    role="button"
    tabindex="0"
    on.pointerdown={pointer.down(:link(link), event)}
    on.focus={frame.follow_focus(line: line)}
    on.keydown={keys.press_on(:link(link), event)}
  >
    <line class="target" x1={line.x1} y1={line.y1} x2={line.x2} y2={line.y2}/>
    <line class="ink" x1={line.x1} y1={line.y1} x2={line.x2} y2={line.y2}/>
  </g>
}

// A link that's being drawn follows the pointer, and snaps to the name that's under it.
pub view UnfinishedLink() {
  start = tools.link_start else return
  at = pointer.position else return
  end = pointer.link_end

  if end == start { return }

  to = if end is some(id) { labels.drawn[:site(id)] } else { Label.blank(at) }
  line = Span(labels.drawn[:site(start)], to).line

  <line class="ink unfinished" x1={line.x1} y1={line.y1} x2={line.x2} y2={line.y2}/>
}
