// What a zoomed sheet shows in its frame, as the focus moves.
import test_tabs { BoundingBox, BrowserTab, css, open_tab, wait }
import ./steps { name }

with test_tabs

fn zoomed_tab(width: Int, height: Int, presses: Int) -> BrowserTab {
  tab = open_tab("/")
  tab.resize(width, height)
  for _ in 0..presses { tab.click("Zoom in") }
  wait(1s)
  tab
}

fn frame_box(tab: BrowserTab) -> BoundingBox { tab.bounding_box(css(".zoomable-frame")) }
fn sheet_box(tab: BrowserTab) -> BoundingBox { tab.bounding_box(css("#sheet")) }

fn is_inside(inner: BoundingBox, outer: BoundingBox) -> Bool {
  outer.x <= inner.x <= outer.x + outer.width - inner.width
    and outer.y <= inner.y <= outer.y + outer.height - inner.height
}

test "Tab from Quarry brings Fumarole into the frame, at the same zoom" {
  tab = zoomed_tab(1366, 768, 2)
  tab.press_in(name("Quarry"), "tab")
  wait(1s)
  expect tab.is_focused(name("Fumarole"))
  expect is_inside(tab.bounding_box(name("Fumarole")), frame_box(tab))
  expect sheet_box(tab).width.round() == 4.0 * frame_box(tab).width
}
