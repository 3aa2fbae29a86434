// What a zoomed sheet shows in its frame, as the focus moves.
import test_tabs { BoundingBox, BrowserTab, css, open_tab, wait }
import ./page_helpers {
  click_at, ends_of, is_inside, name, open_at_size, store_network, window_box,
}
import ./small_networks { random_network }

with test_tabs

fn zoomed_tab(width: Int, height: Int, presses: Int) -> BrowserTab {
  tab = open_at_size(width, height)
  for _ in 0..presses { tab.click("Zoom in") }
  wait(1s)
  tab
}

fn frame_box(tab: BrowserTab) -> BoundingBox { tab.bounding_box(css(".zoomable-frame")) }
fn sheet_box(tab: BrowserTab) -> BoundingBox { tab.bounding_box(css("#sheet")) }

test "Tab from Quarry brings Fumarole into the frame, at the same zoom" {
  tab = zoomed_tab(1366, 768, 2)
  width = sheet_box(tab).width
  tab.press_in(name("Quarry"), "tab")
  wait(1s)
  expect tab.is_focused(name("Fumarole"))
  expect is_inside(tab.bounding_box(name("Fumarole")), frame_box(tab))
  expect sheet_box(tab).width.round() == width.round()
}

// Whether all of a name or a link is in the frame, or as much of a long link as could be.
fn is_in_view(tab: BrowserTab, selector: Str) -> Bool {
  (box, frame) = (tab.bounding_box(css(selector)), frame_box(tab))
  if tab.count(css("{selector} .ink")) == 0 { return is_inside(box, frame) }
  (x1, y1, x2, y2) = ends_of(tab, "{selector} .ink")

  // These are where it meets each of the frame's edges, from 0 at its left end to 1 at its right.
  (left, top) = ((frame.x - box.x) / box.width, (frame.y - box.y) / box.height)
  (right, bottom) = (left + frame.width / box.width, top + frame.height / box.height)
  (first, last) = if (x2 - x1) * (y2 - y1) < 0.0 {
    (1.0 - bottom, 1.0 - top)
  } else {
    (top, bottom)
  }

  seen = min(1.0, min(right, last)) - max(0.0, max(left, first))
  seen * max(1.0, max(box.width / frame.width, box.height / frame.height)) > 0.9999
}

test "whatever takes the focus comes into view, and the sheet moves only if it has to" {
  set_time_limit(120s)
  (width, height, presses, seed) = each((1366, 768, 1, 1), (1366, 768, 2, 2), (390, 600, 2, 3))
  tab = zoomed_tab(width, height, presses)
  tab.set_frame_rate(4)
  store_network(tab, random_network(seed))
  window = window_box(width, height)
  tab.focus(css(".zoomable-frame"))
  for at in 1..=tab.count(css("#sheet [role=button]")) {
    next = "#sheet > :nth-child({at} of [role=button])"
    (before, was_in_view) = (sheet_box(tab), is_in_view(tab, next))
    tab.press("tab")
    wait(1s)
    expect tab.is_focused(css(next))
    expect is_in_view(tab, next) and is_inside(frame_box(tab), window)
    after = sheet_box(tab)
    expect after.width.round() == before.width.round()
    expect ((after.x - before.x).hypot(after.y - before.y) < 1.0) == was_in_view
  }
}

test "a name stays in view as the arrow keys move it" {
  set_time_limit(120s)
  tab = zoomed_tab(1366, 768, 2)
  tab.focus(name("Signal Peak"))
  (key, presses) = each(("left", 18), ("right", 6), ("up", 14), ("down", 6))
  for _ in 0..presses { tab.press(key) }
  wait(1s)
  expect is_inside(tab.bounding_box(name("Signal Peak")), frame_box(tab))
}

test "a click or a tap on something that's only partly in view doesn't move the sheet" {
  set_time_limit(120s)
  (label, x, y) = each(("Sawmill", 359.0, 405.0), ("Observatory – Signal Peak", 571.0, 420.0))
  tab = zoomed_tab(1478, 768, 2)  // At this width, the frame's edge cuts through Sawmill.
  tab.press_in(name("Windy Gap"), "escape")
  wait(1s)
  before = sheet_box(tab)
  expect not is_inside(tab.bounding_box(name(label)), frame_box(tab))
  if each("click", "tap") == "click" {
    click_at(tab, x, y)
  } else {
    tab.finger_down(css("#sheet"), x, y)
    tab.finger_up()
  }

  wait(1s)
  expect tab.is_focused(name(label)) and sheet_box(tab) == before
}
