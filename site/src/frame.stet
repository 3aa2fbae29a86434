// The frame that the sheet is zoomed and panned in, which follows the keyboard's focus.
import page
import extra/zoomable { Zoom, Zoomable }
import ./layout { Line }
import ./panning { Axis, showing_link, showing_name }

// The whole sheet is too small to read on a phone, so there it starts out zoomed in.
pub var zoom = if Window.size().0 < 600 { Zoom(scale: 1.6, x: 0.33) } else { Zoom() }

pub view Frame(children: view()) {
  <Zoomable id="frame" label="Sheet" fills={true} most={4.0} zoom={edit @zoom}>children()</Zoomable>
}

// A link passes its `line`. What's clicked or tapped isn't :focus-visible, so it moves nothing.
pub action follow_focus(line: Line? = none) {
  restart if running

  if @zoom.scale == 1.0 { return }
  await next_draw()
  box = page.rect("#sheet :focus-visible") else return
  frame = page.rect("#frame") else panic("the sheet has no frame")
  (across, down) = axes_of(box, frame)
  (x, y) = match line {
    some(link) => showing_link(across, if link.rises() { down.reversed() } else { down })
    none => showing_name(across, down)
  }

  if (x, y) == (@zoom.x, @zoom.y) and box.overlaps(frame) { return }
  @zoom = Zoom(scale: @zoom.scale, x: x, y: y)

  // In a narrow window, the browser has just scrolled the page to where the name used to be.
  Window.scroll_into_view("frame")
}

// The picture may still be gliding to its place, so this relies only on its proportions. At a scale
// of 1 it's as wide as the frame, but may be less tall.
fn axes_of(box: page.Rect, frame: page.Rect) -> (Axis, Axis) {
  picture = page.rect(".zoomable-picture") else panic("the frame has no picture")
  (left, top) = ((box.x - picture.x) / picture.width, (box.y - picture.y) / picture.height)
  (right, bottom) = (left + box.width / picture.width, top + box.height / picture.height)
  frame_height = (frame.height / frame.width) / (picture.height / picture.width)
  (
    Axis { middle: @zoom.x, frame: 1.0 / @zoom.scale, from: left, to: right },
    Axis { middle: @zoom.y, frame: frame_height / @zoom.scale, from: top, to: bottom },
  )
}
