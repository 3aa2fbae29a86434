// Where a link that's being dragged may be let go.
import test_tabs { BrowserTab, css, wait }
import ./steps { bold, drag_name, drawn_at, name, open_on_laptop, open_on_phone, text_of }

with test_tabs

fn zoom_in(tab: BrowserTab) {
  tab.click("Zoom in")
  wait(1s)
}

// Where the middle of a site's words is in the window, or would be if the frame were larger.
fn in_window(tab: BrowserTab, site: Str) -> (F64, F64) {
  box = tab.bounding_box(css("#sheet [aria-label='{site}'] .name"))
  (box.x + box.width / 2.0, box.y + box.height / 2.0)
}

// Drags from a site's name to a point of the window, and lets go.
fn drag(tab: BrowserTab, site: Str, to: (F64, F64), by_finger: Bool = false) {
  (x, y) = drawn_at(tab, site)
  page = tab.bounding_box(css("html"))
  if by_finger {
    tab.finger_down(css("#sheet"), x, y)
    tab.finger_move(css("html"), to.0 - page.x, to.1 - page.y)
    tab.finger_up()
  } else {
    tab.point_at(css("#sheet"), x, y)
    tab.pointer_down()
    tab.point_at(css("html"), to.0 - page.x, to.1 - page.y)
    tab.pointer_up()
  }
}

fn expect_no_change(tab: BrowserTab) {
  expect tab.count(css(".hairline")) == 29 and bold(tab) == ["Sawmill"]
  expect tab.is_disabled("Undo") and tab.count(css(".link-start, .unfinished")) == 0
}

test "a link that's dropped in the margin of a zoomed sheet joins nothing" {
  tab = open_on_laptop()
  zoom_in(tab)
  tab.click("Link")
  drag(tab, "Windy Gap", (1084.0, 414.0))
  expect_no_change(tab)
  drag(tab, "Windy Gap", in_window(tab, "Signal Peak"))
  expect tab.count(css(".hairline")) == 30 and tab.count(name("Windy Gap – Signal Peak")) == 1
}

test "nor does one that a finger drops below a phone's frame" {
  tab = open_on_phone()
  zoom_in(tab)
  tab.click("Link")
  drag(tab, "Windy Gap", in_window(tab, "Spillway"), by_finger: true)
  expect_no_change(tab)
  drag(tab, "Windy Gap", in_window(tab, "Sawmill"), by_finger: true)
  expect tab.is_visible("Those two are already linked.")
}

test "a name stops at the edge, and a trial link that's dropped beyond it leaves the last one" {
  tab = open_on_laptop()
  drag_name(tab, "Sag Pond", 1200.0, 375.0)
  expect drawn_at(tab, "Sag Pond") == (950.0, 375.0)
  for control in ["Suggestions", "Try Raven Crag – Inlet", "Trial link"] { tab.click(control) }
  drag(tab, "Windy Gap", (1084.0, in_window(tab, "Sag Pond").1))
  expect text_of(tab, ".trial-name") == "Raven Crag – Inlet"
}
