import test_tabs { css, open_tab }
import ./steps { bold, faded, name, text_of }

with test_tabs

test "edits, failures and the trial link outlast a reload" {
  tab = open_tab("/")
  for button in [
    "Suggestions",
    "Try Raven Crag – Inlet",
    "Suggestions",
    "Need more in Larch Fault",
    "Strike out Eagle Nest",
  ] {
    tab.click(button)
  }

  before = steps.showing(tab)
  tab.reload()
  expect steps.showing(tab) == before and faded(tab) == ["Scarp", "Tamarack"]
}

test "undo and redo go a step at a time, and typing a name is one step" {
  tab = open_tab("/")
  tab.click("Strike out Sawmill")
  tab.press_in(name("Sawmill"), "enter")
  for typed in ["M", "Mi", "Mill"] { tab.type("Name", typed) }
  tab.click("Undo")
  expect tab.value("Name") == "Sawmill" and faded(tab).size == 4
  tab.click("Undo")
  expect faded(tab) == [] and tab.is_disabled("Undo")
  tab.click("Redo")
  tab.click("Redo")
  expect text_of(tab, ".struck .name") == "Mill" and tab.is_disabled("Redo")
}

test "undoing a new relay calls off a link that was begun from it" {
  tab = open_tab("/")
  tab.click("+ Relay")
  tab.click("Put it anywhere")
  tab.click("Link")
  tab.press_in(name("Relay 1"), "enter")
  tab.click("Undo")
  tab.press_in(name("Quarry"), "enter")
  expect text_of(tab, ".hint").starts_with("From Quarry") and tab.count(css(".hairline")) == 29
}

test "two tabs build on each other's work, and neither can undo the other's" {
  (first, second) = (open_tab("/"), open_tab("/"))
  first.click("Need more in Larch Fault")
  second.click("Need fewer in Mirror Lake")
  expect text_of(first, "output") == "3 | 4 | 2" and text_of(second, "output") == "3 | 4 | 2"
  expect first.is_disabled("Undo")
}

test "a saved network that can't be read is reported" {
  tab = open_tab("/")
  tab.store(:local, "network", "nonsense")
  tab.reload()
  expect text_of(tab, ".unreadable")
    == "The network that was saved here couldn't be read, so this is the sample."
  expect bold(tab) == ["Sawmill"]
}
