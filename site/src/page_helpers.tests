// What the page tests share: ways to open the page, read it back, act on it, and change its save.
import json
import test_tabs { BoundingBox, BrowserTab, css, open_tab }
import ./network { Network }
import ./small_networks { small_diagram }

// Opening the page

pub fn open_at_size(width: Int, height: Int) -> BrowserTab {
  tab = open_tab("/")
  tab.resize(width, height)
  tab
}

pub fn open_on_laptop() -> BrowserTab { open_at_size(1366, 768) }

pub fn open_wide() -> BrowserTab { open_at_size(1448, 900) }

pub fn open_on_phone(width: Int = 390) -> BrowserTab {
  tab = test_tabs.open_blank_tab()
  tab.resize(width, 800)
  tab.add_touch_screen()
  tab.visit("/")
  tab
}

// Reading it back

// A name or a hairline on the sheet.
pub fn name(label: Str) -> Text { css("#sheet [aria-label='{label}']") }

pub fn bold(tab: BrowserTab) -> List<Text> { tab.texts(css(".weak .name")) }
pub fn faded(tab: BrowserTab) -> List<Text> { tab.texts(css(".station.faded .name")) }
pub fn suggested(tab: BrowserTab) -> List<Text> { tab.texts(css("#suggestions .link-name")) }
pub fn text_of(tab: BrowserTab, selector: Str) -> Text { tab.texts(css(selector)).join(" | ") }

// All that shows, apart from whether there's anything to undo.
pub fn showing(tab: BrowserTab) -> Text { tab.screen().replace("[Undo, disabled]", "[Undo]") }

pub fn drawn_at(tab: BrowserTab, label: Str) -> (F64, F64) {
  transform = tab.attribute(name(label), "transform") else panic("{label} isn't drawn")
  numbers = transform.replace("translate(", "").replace(")", "")
  [x, y] = numbers.split(' ').list().filter_map(it => it.to_float()) else panic("no place")
  (x.round(), y.round())
}

// A line's x1, y1, x2 and y2, in the sheet's own units.
pub fn ends_of(tab: BrowserTab, selector: Str) -> (F64, F64, F64, F64) {
  [x1, y1, x2, y2] = ["x1", "y1", "x2", "y2"].filter_map(
    end => tab.attribute(css(selector), end)?.to_float()
  ) else panic("{selector} isn't drawn")

  (x1, y1, x2, y2)
}

pub fn window_box(width: Int, height: Int) -> BoundingBox {
  BoundingBox { x: 0.0, y: 0.0, width: F64(width), height: F64(height) }
}

pub fn is_inside(inner: BoundingBox, outer: BoundingBox) -> Bool {
  outer.x <= inner.x <= outer.x + outer.width - inner.width
    and outer.y <= inner.y <= outer.y + outer.height - inner.height
}

// Using its controls

// Takes steps such as "Link/Scarp/Inlet", each of which is a control or something on the sheet.
// The step "Name" types "Renamed" in that field, and "a file" opens a small network.
pub fn run(tab: BrowserTab, controls: Str) {
  for control in controls.split('/') {
    if control == "a file" {
      open_text(tab, json.encode(Network(small_diagram([(1, 2)], 1))))
    } else if control == "Name" {
      tab.type(control, "Renamed")
    } else if tab.count(name(control)) == 1 {
      tab.press_in(name(control), "enter")
    } else {
      tab.click(control)
    }
  }
}

// Opens a file that holds this text.
pub fn open_text(tab: BrowserTab, text: Str) {
  tab.add_file("network.json", "application/json", text.bytes)
  tab.type("File to open", "network.json")
}

pub fn draw(tab: BrowserTab, tool: Str, from: Str, to: Str) {
  tab.click(tool)
  tab.click(name(from))
  tab.click(name(to))
}

pub fn strike_out(tab: BrowserTab, part: Str) {
  tab.click(css(".strike-tool"))
  tab.click(name(part))
}

// Selects a site, and ticks or unticks one of its boxes.
pub fn toggle(tab: BrowserTab, site: Str, box: Str) { run(tab, "Select/{site}/{box}") }

pub type FieldExit = enter | escape | tab | other_name | tool

pub fn leave_field(tab: BrowserTab, exit: FieldExit) {
  match exit {
    :enter | :escape | :tab => tab.press(exit.name)
    :other_name => tab.press_in(name("Scarp"), "enter")
    :tool => tab.click("Select")
  }
}

// Pointing

pub fn click_at(tab: BrowserTab, x: F64, y: F64) {
  tab.point_at(css("#sheet"), x, y)
  tab.pointer_down()
  tab.pointer_up()
}

// A point in the sheet's own units, or in the window's pixels.
pub type Spot = on_sheet(F64, F64) | in_window(F64, F64)

// Presses on the middle of a name, and drags to a spot without letting go.
pub fn pull(tab: BrowserTab, label: Str, to: Spot, by_finger: Bool = false) {
  from = drawn_at(tab, label)
  (over, x, y) = match to {
    :on_sheet(across, down) => ("#sheet", across, down)
    :in_window(across, down) => {
      page = tab.bounding_box(css("html"))
      ("html", across - page.x, down - page.y)
    }
  }

  if by_finger {
    tab.finger_down(css("#sheet"), from.0, from.1)
    tab.finger_move(css(over), x, y)
  } else {
    tab.point_at(css("#sheet"), from.0, from.1)
    tab.pointer_down()
    tab.point_at(css(over), x, y)
  }
}

pub fn drag(tab: BrowserTab, label: Str, to: Spot, by_finger: Bool = false) {
  pull(tab, label, to, by_finger: by_finger)
  if by_finger { tab.finger_up() } else { tab.pointer_up() }
}

// The save, and other tabs

pub fn saved_text(tab: BrowserTab) -> Text? { tab.stored(:unsent, "network") }

// The page hears of this, as it would of another tab's save.
pub fn store_network(tab: BrowserTab, network: Network) {
  tab.store(:unsent, "network", json.encode(network))
}

// Has another tab do something that this one doesn't hear of, as when it's frozen or in the
// back/forward cache. Returns the other tab.
pub fn miss(tab: BrowserTab, steps: fn(BrowserTab)) -> ignorable BrowserTab {
  other = open_tab("/", browser: "other")
  for key in tab.stored_keys(:unsent) { other.store(:unsent, key, tab.stored(:unsent, key)) }
  steps(other)
  for key in other.stored_keys(:unsent) {
    tab.store(:unsent, key, other.stored(:unsent, key), is_heard: false)
  }

  other
}

pub fn run_elsewhere(tab: BrowserTab, controls: Str, is_heard: Bool = false) {
  if is_heard { return run(open_tab("/"), controls) }
  miss(tab, other => run(other, controls))
}
