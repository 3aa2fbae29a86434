import test_tabs { css, open_tab }
import ./page_helpers { FieldExit, bold, faded, leave_field, name, saved_text, text_of }

with test_tabs

test "undo and redo go a step at a time, and typing a name is one step" {
  tab = open_tab("/")
  tab.click("Strike out Sawmill")
  tab.press_in(name("Sawmill"), "enter")
  for typed in ["M", "Mi", "Mill"] { tab.type("Name", typed) }
  tab.click("Undo")
  expect tab.value("Name") == "Sawmill" and faded(tab).size == 4
  tab.click("Undo")
  expect faded(tab) == [] and tab.is_disabled("Undo")
  tab.click("Redo")
  tab.click("Redo")
  expect text_of(tab, ".struck .name") == "Mill" and tab.is_disabled("Redo")
}

test "undoing a new relay calls off a link that was begun from it" {
  tab = open_tab("/")
  tab.click("+ Relay")
  tab.click("Put it anywhere")
  tab.click("Link")
  tab.press_in(name("Relay 1"), "enter")
  tab.click("Undo")
  tab.press_in(name("Quarry"), "enter")
  expect text_of(tab, ".hint").starts_with("From Quarry") and tab.count(css(".hairline")) == 29
}

test "undo goes back 200 steps and no further" {
  set_time_limit(120s)
  tab = open_tab("/")
  tab.click("Need more in Larch Fault")
  for _ in 0..100 {
    tab.click("Need fewer in Mirror Lake")
    tab.click("Need more in Mirror Lake")
  }

  for _ in 0..200 { tab.click("Undo") }
  expect tab.is_disabled("Undo") and text_of(tab, "output") == "3 | 4 | 3"
}

test "an undo and a redo are each saved, and a reload starts the history afresh" {
  tab = open_tab("/")
  for button in ["Need more in Larch Fault", "Need fewer in Mirror Lake", "Undo"] {
    tab.click(button)
  }

  tab.reload()
  expect text_of(tab, "output") == "3 | 4 | 3"
  expect tab.is_disabled("Undo") and tab.is_disabled("Redo")
  tab.click("Need fewer in Mirror Lake")
  for keys in ["control+z", "control+shift+z"] { tab.press(keys) }
  tab.reload()
  expect text_of(tab, "output") == "3 | 4 | 2"
}

test "an edit that's refused leaves nothing to undo" {
  tab = open_tab("/")
  tab.press_in(name("Observatory"), "enter")
  tab.press("delete")
  expect tab.is_visible("A network has exactly one recording center.") and tab.is_disabled("Undo")
}

test "renaming one site and then another makes two steps" {
  tab = open_tab("/")
  for (site, typed) in [("Sawmill", "Mill"), ("Quarry", "Pit")] {
    tab.press_in(name(site), "enter")
    tab.type("Name", typed)
  }

  tab.click("Undo")
  expect bold(tab) == ["Mill"] and tab.value("Name") == "Quarry"
}

test "a rename that ends with Enter isn't undone along with the next" {
  tab = open_tab("/")
  for (site, typed) in [("Sawmill", "Mill"), ("Quarry", "Pit")] {
    tab.press_in(name(site), "enter")
    tab.type("Name", typed)
    tab.press("enter")
  }

  tab.click("Undo")
  expect bold(tab) == ["Mill"] and tab.count(name("Quarry")) == 1
}

test "undo retraces each change, however the name's field was left in between" {
  set_time_limit(120s)
  exit = each(FieldExit.all)
  tab = open_tab("/")
  tab.click("Need more in Larch Fault")
  var earlier = List<Text?>()
  for at, thing in ["Sawmill", "Name 0", "Mirror Lake", "Observatory", "Inlet"] {
    if thing == "Inlet" {
      earlier.push(saved_text(tab))
      tab.press_in(name(thing), "left")
    }

    earlier.push(saved_text(tab))
    tab.press_in(name(thing), "enter")
    tab.type("Name", "Name {at}")
    leave_field(tab, exit)
  }

  for network in reverse earlier {
    tab.click("Undo")
    expect saved_text(tab) == network
  }
}
