// Adding something puts the focus in its name, and the second half of a double click or tap mustn't
// take it away. On the sheet, that half would focus the new thing. A button gives way to the
// thing's fields, so there it would land on one of those.
import browser

// A pointer's own events don't count clicks, and a phone may not count taps. So a second press is
// also known by how soon it comes, in milliseconds, and how near, in screen pixels.
const longest_pause = 500.0
const mouse_reach = 6.0
const finger_reach = 30.0

// The press that added something, until there's a key or a press that doesn't repeat it.
var first: PointerEvent? = none

// On the sheet, the second click still counts, but leaves the focus where the first put it.
pub fn keep_the_focus(event: PointerEvent) {
  if event.click_count > 1 { event.prevent_default() }
}

// After one of these buttons, the second click or tap is ignored altogether.
pub view AddButton(children: view(), on.add) {
  <button
    class="link"
    on.click={
      if event.click_count > 0 { @first = event }  // A key counts no clicks.
      on.add()
    }
  >
    children()
  </button>
}

task ignore_the_rest {
  run while @first is not none

  window.on_pointerdown(event => begin_press(event), capture: true)
  window.on_touchend(event => if @first is not none { event.prevent_default() }, capture: true)
  window.on_mousedown(event => ignore_or_finish(event), capture: true)
  window.on_click(event => ignore_or_finish(event), capture: true)
  window.on_keydown(_ => @first = none, capture: true)
}

// A finger's press is settled here, and a mouse's waits for its count of clicks.
fn begin_press(event: browser.PointerEvent) {
  if repeats(event) { return event.stop_propagation() }
  if event.pointer_type == "touch" { @first = none }
}

fn ignore_or_finish(event: MouseEvent) {
  if repeats(event) {
    event.prevent_default()
    event.stop_propagation()
  } else {
    @first = none
  }
}

fn repeats(event: MouseEvent) -> Bool {
  press = @first else return false
  distance = (event.client_x - press.client_x).hypot(event.client_y - press.client_y)
  is_near = distance <= if press.touch { finger_reach } else { mouse_reach }
  event.detail > 1 or (is_near and event.time_stamp - press.time_stamp <= longest_pause)
}
