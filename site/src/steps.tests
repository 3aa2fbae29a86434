// What the page tests share: ways to read the page back, and common steps.
import test_tabs { BrowserTab, css }

pub fn bold(tab: BrowserTab) -> List<Text> { tab.texts(css(".weak .name")) }
pub fn faded(tab: BrowserTab) -> List<Text> { tab.texts(css(".station.faded .name")) }
pub fn text_of(tab: BrowserTab, selector: Str) -> Text { tab.texts(css(selector)).join(" | ") }

pub fn draw(tab: BrowserTab, tool: Str, from: Str, to: Str) {
  tab.click(tool)
  tab.click(name(from))
  tab.click(name(to))
}

pub fn strike(tab: BrowserTab, site: Str) {
  tab.click(css(".strike-tool"))
  tab.click(name(site))
}

// A name or a hairline on the sheet.
pub fn name(label: Str) -> Text { css("#sheet [aria-label='{label}']") }

pub fn click_at(tab: BrowserTab, x: F64, y: F64) {
  tab.point_at(css("#sheet"), x, y)
  tab.pointer_down()
  tab.pointer_up()
}

// All that shows, apart from whether there's anything to undo.
pub fn showing(tab: BrowserTab) -> Text { tab.screen().replace("[Undo, disabled]", "[Undo]") }

pub type FieldExit = enter | escape | tab | other_name | tool

pub fn leave_field(tab: BrowserTab, exit: FieldExit) {
  match exit {
    :enter | :escape | :tab => tab.press(exit.name)
    :other_name => tab.press_in(name("Scarp"), "enter")
    :tool => tab.click("Select")
  }
}

// Selects a site, and ticks or unticks one of its boxes.
pub fn toggle(tab: BrowserTab, site: Str, box: Str) {
  tab.click("Select")
  tab.press_in(name(site), "enter")
  tab.click(box)
}

// The names of the links that are suggested.
pub fn suggested(tab: BrowserTab) -> List<Text> { tab.texts(css("#suggestions .link-name")) }
