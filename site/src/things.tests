// What's selected, or half linked, when things are removed and others are added.
import test_tabs { css, open_tab }
import ./steps { name }

with test_tabs

test "a relay that another tab adds isn't selected in place of a station that was removed" {
  (first, second) = (open_tab("/"), open_tab("/"))
  first.press_in(name("Spillway"), "enter")
  first.click("Remove")
  for button in ["+ Relay", "Put it anywhere"] { second.click(button) }
  expect first.count(name("Relay 1")) == 1 and first.count(css(".selected")) == 0
  first.press("backspace")
  expect first.count(name("Relay 1")) == 1
}
