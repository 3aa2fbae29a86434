// What the page tests share: ways to read the page back, and common steps.
import test_tabs { BrowserTab, css }

pub fn open_on_laptop() -> BrowserTab {
  tab = test_tabs.open_tab("/")
  tab.resize(1366, 768)
  tab
}

pub fn open_on_phone() -> BrowserTab {
  tab = test_tabs.open_blank_tab()
  tab.resize(390, 800)
  tab.add_touch_screen()
  tab.visit("/")
  tab
}

pub fn bold(tab: BrowserTab) -> List<Text> { tab.texts(css(".weak .name")) }
pub fn faded(tab: BrowserTab) -> List<Text> { tab.texts(css(".station.faded .name")) }
pub fn text_of(tab: BrowserTab, selector: Str) -> Text { tab.texts(css(selector)).join(" | ") }

pub fn draw(tab: BrowserTab, tool: Str, from: Str, to: Str) {
  tab.click(tool)
  tab.click(name(from))
  tab.click(name(to))
}

pub fn strike_out(tab: BrowserTab, site: Str) {
  tab.click(css(".strike-tool"))
  tab.click(name(site))
}

// A name or a hairline on the sheet.
pub fn name(label: Str) -> Text { css("#sheet [aria-label='{label}']") }

pub fn click_at(tab: BrowserTab, x: F64, y: F64) {
  tab.point_at(css("#sheet"), x, y)
  tab.pointer_down()
  tab.pointer_up()
}

pub fn drawn_at(tab: BrowserTab, label: Str) -> (F64, F64) {
  transform = tab.attribute(name(label), "transform") else panic("{label} isn't drawn")
  numbers = transform.replace("translate(", "").replace(")", "")
  [x, y] = numbers.split(' ').list().filter_map(it => it.to_float()) else panic("no place")
  (x.round(), y.round())
}

pub fn drag_name(tab: BrowserTab, label: Str, x: F64, y: F64) {
  from = drawn_at(tab, label)
  tab.point_at(css("#sheet"), from.0, from.1)
  tab.pointer_down()
  tab.point_at(css("#sheet"), x, y)
  tab.pointer_up()
}

// All that shows, apart from whether there's anything to undo.
pub fn showing(tab: BrowserTab) -> Text { tab.screen().replace("[Undo, disabled]", "[Undo]") }

pub type FieldExit = enter | escape | tab | other_name | tool

pub fn leave_field(tab: BrowserTab, exit: FieldExit) {
  match exit {
    :enter | :escape | :tab => tab.press(exit.name)
    :other_name => tab.press_in(name("Scarp"), "enter")
    :tool => tab.click("Select")
  }
}

// Selects a site, and ticks or unticks one of its boxes.
pub fn toggle(tab: BrowserTab, site: Str, box: Str) {
  tab.click("Select")
  tab.press_in(name(site), "enter")
  tab.click(box)
}

// The names of the links that are suggested.
pub fn suggested(tab: BrowserTab) -> List<Text> { tab.texts(css("#suggestions .link-name")) }
