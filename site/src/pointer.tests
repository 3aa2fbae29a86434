import test_tabs { BrowserTab, css, open_tab }
import ./page_helpers {
  bold, click_at, drag, drawn_at, ends_of, name, open_at_size, open_on_laptop, open_wide, pull,
  saved_text, strike_out, text_of,
}

with test_tabs

fn windy_gap(tab: BrowserTab) -> Text? { tab.attribute(name("Windy Gap"), "transform") }

test "a name follows a drag, with its hairlines, and stays where it's dropped" {
  tab = open_wide()
  tab.click(css(".strike-tool"))
  pull(tab, "Windy Gap", :on_sheet(320.0, 310.0))
  expect tab.attribute(css("[aria-label='Windy Gap – Sawmill'] .ink"), "x1") == "320"
  tab.pointer_up()
  tab.point_at(css("#sheet"), 600.0, 80.0)
  expect windy_gap(tab) == "translate(320 310)" and tab.count(css(".struck")) == 0
}

test "dragging from one name to another draws a link, and dragging to nowhere doesn't" {
  tab = open_wide()
  tab.click("Trial link")
  pull(tab, "Windy Gap", :on_sheet(620.0, 80.0))
  expect tab.count(css(".unfinished")) == 1
  tab.pointer_up()
  expect tab.count(css(".unfinished")) == 0 and tab.count(css(".hairline")) == 29

  drag(tab, "Windy Gap", :on_sheet(565.0, 385.0))
  expect tab.attribute(css(".hairline.trial"), "aria-label") == "Windy Gap – Signal Peak"
  expect bold(tab) == [] and windy_gap(tab) == "translate(405 300)"
}

test "a touch that's interrupted moves nothing, and the next tap still works" {
  tab = open_wide()
  pull(tab, "Windy Gap", :on_sheet(405.0, 60.0), by_finger: true)
  expect windy_gap(tab) == "translate(405 60)"
  tab.cancel_touch()
  expect windy_gap(tab) == "translate(405 300)"
  tab.tap(name("Quarry"))
  expect text_of(tab, ".selected .name") == "Quarry"
}

test "a drag still lands under the pointer once the sheet is zoomed" {
  tab = open_wide()
  tab.click("Zoom in")
  test_tabs.wait(1s)
  drag(tab, "Windy Gap", :on_sheet(450.0, 330.0))
  expect windy_gap(tab) == "translate(450 330)"
}

test "a click on a hairline selects it, and one on white space lets it go" {
  tab = open_wide()
  click_at(tab, 580.0, 470.0)
  expect text_of(tab, ".title") == "Observatory – Signal Peak"
  click_at(tab, 620.0, 80.0)
  expect tab.count(css(".selected")) == 0
}

test "the arrow keys move a name" {
  tab = open_tab("/")
  tab.press_in(name("Windy Gap"), "right")
  tab.press_in(name("Windy Gap"), "up")
  expect windy_gap(tab) == "translate(415 290)"
}

test "a link lands on the name under the pointer, whatever the window's shape" {
  tab = open_tab("/")
  tab.click("Trial link")
  for (width, height, x, y, end) in [
    (1900, 600, 905.0, 605.0, "Old Mine"), (1000, 1200, 75.0, 235.0, "Fumarole"),
  ] {
    tab.resize(width, height)
    drag(tab, "Windy Gap", :on_sheet(x, y))
    expect tab.attribute(css(".hairline.trial"), "aria-label") == "Windy Gap – {end}"
  }
}

test "a double click strikes a relay out and restores it, and doesn't zoom" {
  tab = open_wide()
  tab.click(css(".strike-tool"))
  before = tab.bounding_box(name("Quarry"))
  tab.double_click(name("Sawmill"))
  test_tabs.wait(1s)
  expect tab.count(css(".struck")) == 0 and tab.bounding_box(name("Quarry")) == before
}

test "a click in the margin beside the drawing adds a name at its edge, but zooming doesn't" {
  tab = open_at_size(1900, 700)
  tab.click("+ Relay")
  tab.click("Zoom in")
  tab.click("Show all")
  test_tabs.wait(1s)
  expect tab.count(css(".relay")) == 8
  tab.point_at(css(".desk"), 20.0, 200.0)
  tab.pointer_down()
  tab.pointer_up()
  expect text_of(tab, ".selected .name") == "Relay 1"
}

test "an area's name moves too, by a drag or by the keys" {
  tab = open_wide()
  drag(tab, "Larch Fault", :on_sheet(700.0, 60.0))
  for key in ["left", "down"] { tab.press_in(name("Larch Fault"), key) }
  expect tab.attribute(name("Larch Fault"), "transform") == "translate(690 70)"
}

test "a shaky click strikes a relay out without moving it, and a right click does nothing" {
  tab = open_wide()
  tab.click(css(".strike-tool"))
  tab.right_click(name("Sawmill"))
  drag(tab, "Windy Gap", :on_sheet(408.0, 302.0))
  expect text_of(tab, ".struck .name") == "Windy Gap" and windy_gap(tab) == "translate(405 300)"
}

test "a second finger calls off a move or a link" {
  tab = open_wide()
  tab.click(each("Select", "Link"))
  pull(tab, "Windy Gap", :on_sheet(565.0, 385.0), by_finger: true)
  tab.finger_down(css("#sheet"), 795.0, 505.0, finger: 2)
  for finger in [1, 2] { tab.finger_up(finger: finger) }
  expect tab.is_disabled("Undo") and tab.count(css(".link-start, .selected")) == 0
}

test "a name that's been pushed against the edge comes back at the first arrow" {
  tab = open_tab("/")
  for _ in 0..20 { tab.press_in(name("Larch Fault"), "right") }
  at_edge = tab.attribute(name("Larch Fault"), "transform")
  tab.press("left")
  expect tab.attribute(name("Larch Fault"), "transform") != at_edge
}

test "a name moves from where it's drawn, by as much as it's moved, even from a corner" {
  set_time_limit(120s)
  label = each("Observatory", "Windy Gap", "Inlet", "Larch Fault")
  tab = open_wide()
  for (corner_x, corner_y, inward, keys) in [
    (0.0, 0.0, 1.0, ["right", "down"]),
    (1000.0, 700.0, -1.0, ["left", "up"]),
  ] {
    drag(tab, label, :on_sheet(corner_x, corner_y))
    (x, y) = drawn_at(tab, label)
    for key in keys { tab.press_in(name(label), key) }
    expect drawn_at(tab, label) == (x + 10.0 * inward, y + 10.0 * inward)

    drag(tab, label, :on_sheet(corner_x, corner_y))
    drag(tab, label, :on_sheet(620.0, 80.0))
    expect drawn_at(tab, label) == (620.0, 80.0)
  }
}

test "a relay that's dropped in the bottom right corner can be clicked" {
  tab = open_wide()
  drag(tab, "Sawmill", :on_sheet(1000.0, 700.0))
  (x, y) = drawn_at(tab, "Sawmill")
  click_at(tab, x, y)
  expect tab.value("Name") == "Sawmill"
}

test "a link that's half drawn snaps to the name under the pointer, just where it will be" {
  tab = open_on_laptop()
  tab.click("Link")
  tab.click(name("Windy Gap"))
  tab.point_at(css("#sheet"), 590.0, 390.0)
  (x1, y1, x2, y2) = ends_of(tab, ".unfinished")
  expect [x1, y1, x2, y2].map(it => it.round()) == [433.0, 315.0, 537.0, 370.0]
  click_at(tab, 590.0, 390.0)
  expect ends_of(tab, "[aria-label='Windy Gap – Signal Peak'] .ink") == (x1, y1, x2, y2)
}

test "an area is moved and not linked, is selected and not struck, and a link isn't moved" {
  tab = open_on_laptop()
  tab.click("Link")
  drag(tab, "Larch Fault", :on_sheet(700.0, 60.0))
  expect drawn_at(tab, "Larch Fault") == (700.0, 60.0) and tab.count(css(".hairline")) == 29
  expect text_of(tab, ".tools [aria-pressed=true]") == "Link"

  strike_out(tab, "Larch Fault")
  expect text_of(tab, ".selected .name") == "Larch Fault" and tab.count(css(".struck")) == 0
  expect text_of(tab, ".tools [aria-pressed=true]") == "Select"

  before = (tab.screen(), saved_text(tab))
  tab.press_in(name("Quarry – Old Mine"), "right")
  expect (tab.screen(), saved_text(tab)) == before
  tab.click("Undo")
  expect drawn_at(tab, "Larch Fault") == (835.0, 70.0) and tab.is_disabled("Undo")
}
