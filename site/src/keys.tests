import test_tabs { css, open_tab }
import ./page_helpers { bold, name, pull, run, saved_text, text_of }

with test_tabs

test "letters choose tools, and Escape goes back to Select" {
  tab = open_tab("/")
  tab.press("t")
  expect text_of(tab, ".tools [aria-pressed=true]") == "Trial link"
  tab.press("escape")
  expect text_of(tab, ".tools [aria-pressed=true]") == "Select"
}

test "Delete removes what's selected, but not while its name is being typed" {
  tab = open_tab("/")
  tab.press_in(name("Sawmill"), "enter")
  tab.type("Name", "Mills")
  tab.press("backspace")
  expect bold(tab) == ["Mill"]
  tab.press_in(name("Mill"), "delete")
  expect tab.count(css(".relay")) == 7
  tab.press("control+z")
  expect bold(tab) == ["Mill"]
}

test "Escape calls off a drag" {
  tab = open_tab("/")
  pull(tab, "Windy Gap", :on_sheet(600.0, 80.0))
  tab.press("escape")
  tab.pointer_up()
  expect tab.attribute(name("Windy Gap"), "transform") == "translate(405 300)"
  expect tab.is_disabled("Undo")
}

test "the help lists the keys" {
  tab = open_tab("/")
  tab.click("Help")
  expect tab.is_visible("Remove selection")
  tab.click("Close")
  expect not tab.is_visible("Remove selection")
}

test "Backspace in the open menu doesn't remove the selected relay" {
  tab = open_tab("/")
  tab.press_in(name("Sawmill"), "enter")
  tab.click("Network")
  for key in ["s", "backspace"] { tab.press(key) }
  expect bold(tab) == ["Sawmill"]
}

test "no shortcut reaches the sheet through a menu or a dialog, and they work once it's closed" {
  tab = open_tab("/")
  for button in ["Need more in Larch Fault", "Need more in Mirror Lake", "Undo"] {
    tab.click(button)
  }

  tab.press_in(name("Sawmill"), "enter")
  before = saved_text(tab)
  run(tab, each("Network", "Help", "Network/Start a blank sheet"))
  for key in ["delete", "backspace", "control+z", "control+shift+z", "x", "t", "escape"] {
    tab.press(key)
    expect saved_text(tab) == before
  }

  expect text_of(tab, ".selected .name") == "Sawmill"
  tab.press("delete")
  expect tab.count(name("Sawmill")) == 0
}

test "the help explains each control for what can't be built" {
  tab = open_tab("/")
  tab.click("Help")
  for control in ["Passes data on", "Rule out", "Can take the spare radio", "Allow", "Show more"] {
    expect tab.has_text(css("dialog"), "“{control}”")
  }
}
