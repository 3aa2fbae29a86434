// A double click or a double tap that adds something, and the name that's typed next.
import test_tabs { BrowserTab, css }
import ./steps { bold, name, open_on_laptop, text_of }

with test_tabs

const put_relay = "Put a relay on it"

// Types wherever the focus is.
fn type_on(tab: BrowserTab, text: Str) {
  for letter in text.chars {
    tab.press(if letter == ' ' { "space" } else { "{letter}" })
  }
}

test "after a double click on Put a relay on it, typing names the relay" {
  tab = open_on_laptop()
  tab.press_in(name("Quarry – Old Mine"), "enter")
  tab.double_click(put_relay)
  type_on(tab, "Big Hill")
  expect tab.count(css(".hairline")) == 30
  expect ["Quarry", "Old Mine"].all(end => tab.count(name("{end} – Big Hill")) == 1)
  expect tab.is_checked("Can take the spare radio")
  expect tab.count(css(".struck")) == 0 and bold(tab) == ["Sawmill"]
}

test "after a double click on Put it anywhere, typing names the one new relay" {
  tab = open_on_laptop()
  tab.click("+ Relay")
  tab.double_click("Put it anywhere")
  type_on(tab, "Cold Spur")
  expect tab.count(css(".relay")) == 9 and text_of(tab, ".relay.selected .name") == "Cold Spur"
}
