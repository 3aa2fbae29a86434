import test_tabs { BrowserTab, css, open_tab }
import ./page_helpers {
  FieldExit, bold, click_at, faded, leave_field, miss, name, open_on_laptop, pull, run,
  run_elsewhere, saved_text, showing, text_of,
}

with test_tabs

test "edits, failures and the trial link outlast a reload" {
  tab = open_tab("/")
  for button in [
    "Suggestions",
    "Try Raven Crag – Inlet",
    "Suggestions",
    "Need more in Larch Fault",
    "Strike out Eagle Nest",
  ] {
    tab.click(button)
  }

  before = showing(tab)
  tab.reload()
  expect showing(tab) == before and faded(tab) == ["Scarp", "Tamarack"]
}

test "undo and redo go a step at a time, and typing a name is one step" {
  tab = open_tab("/")
  tab.click("Strike out Sawmill")
  tab.press_in(name("Sawmill"), "enter")
  for typed in ["M", "Mi", "Mill"] { tab.type("Name", typed) }
  tab.click("Undo")
  expect tab.value("Name") == "Sawmill" and faded(tab).size == 4
  tab.click("Undo")
  expect faded(tab) == [] and tab.is_disabled("Undo")
  tab.click("Redo")
  tab.click("Redo")
  expect text_of(tab, ".struck .name") == "Mill" and tab.is_disabled("Redo")
}

test "undoing a new relay calls off a link that was begun from it" {
  tab = open_tab("/")
  tab.click("+ Relay")
  tab.click("Put it anywhere")
  tab.click("Link")
  tab.press_in(name("Relay 1"), "enter")
  tab.click("Undo")
  tab.press_in(name("Quarry"), "enter")
  expect text_of(tab, ".hint").starts_with("From Quarry") and tab.count(css(".hairline")) == 29
}

test "two tabs build on each other's work, and neither can undo the other's" {
  (first, second) = (open_tab("/"), open_tab("/"))
  first.click("Need more in Larch Fault")
  second.click("Need fewer in Mirror Lake")
  expect text_of(first, "output") == "3 | 4 | 2" and text_of(second, "output") == "3 | 4 | 2"
  expect first.is_disabled("Undo")
}

test "a saved network that can't be read is reported" {
  tab = open_tab("/")
  tab.store(each(test_tabs.TabStorageArea.unsent, :local), "network", "nonsense")
  tab.reload()
  expect text_of(tab, ".unreadable")
    == "The network that was saved here couldn't be read, so this is the sample."
      + " Use “Save its text” before making a change."
  expect bold(tab) == ["Sawmill"]
}

fn all_stored(tab: BrowserTab) -> List<(Text, Text?)> {
  [test_tabs.TabStorageArea.unsent, :local].flat_map(area => {
    tab.stored_keys(area).map(key => (key, tab.stored(area, key)))
  })
}

test "an unreadable save's text can be downloaded exactly, which changes nothing" {
  text = each(`{"diagram": Ñandú`, "", "\u{feff} a\r\nb\n")
  tab = open_tab("/")
  tab.store(:local, "network", "an older save")
  tab.store(each(test_tabs.TabStorageArea.unsent, :local), "network", text)
  before = all_stored(tab)
  tab.reload()
  for _ in 0..2 {
    tab.click("Save its text")
    expect tab.downloads().last()?.body == text.bytes
    expect all_stored(tab) == before and tab.is_disabled("Undo")
    tab.reload()
  }

  tab.click("Need more in Larch Fault")
  expect not tab.is_visible("Save its text")
}

test "a tab that missed another's save still downloads the text that its notice is about" {
  tab = open_tab("/")
  tab.store(:unsent, "network", "nonsense")
  run_elsewhere(tab, "Need more in Larch Fault")
  tab.click("Save its text")
  expect tab.downloads()[0].text() == "nonsense"
}

test "undo goes back 200 steps and no further" {
  set_time_limit(120s)
  tab = open_tab("/")
  tab.click("Need more in Larch Fault")
  for _ in 0..100 {
    tab.click("Need fewer in Mirror Lake")
    tab.click("Need more in Mirror Lake")
  }

  for _ in 0..200 { tab.click("Undo") }
  expect tab.is_disabled("Undo") and text_of(tab, "output") == "3 | 4 | 3"
}

test "an undo and a redo are each saved, and a reload starts the history afresh" {
  tab = open_tab("/")
  for button in ["Need more in Larch Fault", "Need fewer in Mirror Lake", "Undo"] {
    tab.click(button)
  }

  tab.reload()
  expect text_of(tab, "output") == "3 | 4 | 3"
  expect tab.is_disabled("Undo") and tab.is_disabled("Redo")
  tab.click("Need fewer in Mirror Lake")
  for keys in ["control+z", "control+shift+z"] { tab.press(keys) }
  tab.reload()
  expect text_of(tab, "output") == "3 | 4 | 2"
}

test "an edit that's refused leaves nothing to undo" {
  tab = open_tab("/")
  tab.press_in(name("Observatory"), "enter")
  tab.press("delete")
  expect tab.is_visible("A network has exactly one recording center.") and tab.is_disabled("Undo")
}

test "renaming one site and then another makes two steps" {
  tab = open_tab("/")
  for (site, typed) in [("Sawmill", "Mill"), ("Quarry", "Pit")] {
    tab.press_in(name(site), "enter")
    tab.type("Name", typed)
  }

  tab.click("Undo")
  expect bold(tab) == ["Mill"] and tab.value("Name") == "Quarry"
}

test "restoring a relay keeps what another tab did meanwhile" {
  (first, second) = (open_tab("/"), open_tab("/"))
  first.click("Strike out Sawmill")
  second.press_in(name("Sawmill"), "enter")
  second.type("Name", "Mill")
  first.click("Restore Mill")
  second.type("Name", "New Mill")
  for tab in [first, second] { expect bold(tab) == ["New Mill"] and faded(tab) == [] }
}

// This tab has a step to undo and one to redo, and misses Larch Fault's number going up to 4.
fn tab_that_missed_an_edit() -> BrowserTab {
  tab = open_tab("/")
  run(tab, "Sawmill/Need more in Mirror Lake/Need more in Mirror Lake/Undo")
  run_elsewhere(tab, "Need more in Larch Fault")
  tab
}

test "a tab that missed another's edit doesn't save over it" {
  tab = tab_that_missed_an_edit()
  run(tab, each("Need fewer in Mirror Lake", "Strike out Sawmill", "Undo", "Redo", "Name"))
  tab.reload()
  expect tab.texts(css("output"))[1] == "4"
}

test "undoing a blank sheet brings back an edit that this tab had missed" {
  tab = tab_that_missed_an_edit()
  for button in ["Network", "Start a blank sheet", "Replace it", "Undo"] { tab.click(button) }
  expect text_of(tab, "output") == "3 | 4 | 4"
}

test "a tab that still shows the sample asks before it replaces work that it missed" {
  tab = open_tab("/")
  run_elsewhere(tab, "Need more in Larch Fault")
  for button in ["Network", "Start a blank sheet", "Keep it"] { tab.click(button) }
  expect text_of(tab, "output") == "3 | 4 | 3"
}

test "a name that another tab removes in the middle of a drag stays removed" {
  (first, second) = (open_tab("/"), open_tab("/"))
  first.click(each("Select", "Link"))
  pull(first, "Windy Gap", :on_sheet(565.0, 385.0))
  second.press_in(name("Windy Gap"), "enter")
  second.click("Remove")
  first.pointer_up()
  expect first.count(css(".relay")) == 7 and first.count(css(".hairline")) == 26
}

test "if the browser's storage is full, edits add up, and the page says that they aren't saved" {
  tab = open_tab("/")
  tab.click("Need more in Larch Fault")
  tab.set_storage_full(true)
  tab.click("Strike out Sawmill")
  tab.click("Need fewer in Mirror Lake")
  expect faded(tab).size == 4 and text_of(tab, "output") == "3 | 4 | 2"
  expect tab.has_text(test_tabs.role(:alert), "Your changes couldn't be saved on this device.")
}

// Only the area :unsent is put on disk at once. test/crash.mjs kills a real browser.
test "each kind of change is kept where it outlasts a crash" {
  tab = open_tab("/")
  tab.press_in(name("Quarry"), "enter")
  for controls in [
    "Need more in Larch Fault",
    "Strike out Sawmill",
    "Name",
    "Undo",
    "Redo",
    "Remove",
    "Network/Start a blank sheet/Replace it",
  ] {
    run(tab, "{controls}/Network/Save to a file")
    expect saved_text(tab) == tab.downloads().last()?.text()
  }
}

test "a network that an earlier version saved opens, and can be edited" {
  (tab, earlier) = (test_tabs.open_blank_tab(), open_tab("/", browser: "earlier"))
  earlier.click("Need more in Larch Fault")
  tab.store(:local, "network", saved_text(earlier))
  tab.visit("/")
  expect text_of(tab, "output") == "3 | 4 | 3"
  tab.click("Need fewer in Mirror Lake")
  tab.reload()
  expect text_of(tab, "output") == "3 | 4 | 2"
}

test "a rename that ends with Enter isn't undone along with the next" {
  tab = open_tab("/")
  for (site, typed) in [("Sawmill", "Mill"), ("Quarry", "Pit")] {
    tab.press_in(name(site), "enter")
    tab.type("Name", typed)
    tab.press("enter")
  }

  tab.click("Undo")
  expect bold(tab) == ["Mill"] and tab.count(name("Quarry")) == 1
}

test "undo retraces each change, however the name's field was left in between" {
  set_time_limit(120s)
  exit = each(FieldExit.all)
  tab = open_tab("/")
  tab.click("Need more in Larch Fault")
  var earlier = List<Text?>()
  for at, thing in ["Sawmill", "Name 0", "Mirror Lake", "Observatory", "Inlet"] {
    if thing == "Inlet" {
      earlier.push(saved_text(tab))
      tab.press_in(name(thing), "left")
    }

    earlier.push(saved_text(tab))
    tab.press_in(name(thing), "enter")
    tab.type("Name", "Name {at}")
    leave_field(tab, exit)
  }

  for network in reverse earlier {
    tab.click("Undo")
    expect saved_text(tab) == network
  }
}

fn add(tab: BrowserTab, tool: Str, typed: Str) {
  for button in [tool, "Put it anywhere"] { tab.click(button) }
  tab.type("Name", typed)
}

test "adding a relay doesn't rename one that this tab had missed" {
  tab = open_tab("/")
  miss(tab, other => add(other, "+ Relay", "Theirs"))
  add(tab, "+ Relay", "Mine")
  expect text_of(tab, ".relay.faded .name") == "Theirs | Mine"
}

test "an addition comes out the same, whether or not the tab heard the change before it" {
  set_time_limit(120s)
  missed = each("+ Station", "+ Relay", "+ Area", "Start a blank sheet")
  tool = each("+ Station", "+ Relay", "+ Area")
  tab = open_tab("/")
  other = miss(tab, it => {
    if missed.starts_with("+") { add(it, missed, "Theirs") } else { run(it, "Network/{missed}") }
  })

  for either in [tab, other] { add(either, tool, "Mine") }
  expect saved_text(tab) == saved_text(other)
}

test "edits add up even if the very first can't be saved" {
  tab = open_tab("/")
  tab.set_storage_full(true)
  for button in ["Need more in Larch Fault", "Need fewer in Mirror Lake"] { tab.click(button) }
  expect text_of(tab, "output") == "3 | 4 | 2"
}

test "Strike out and Restore do as they say, even if this tab missed another doing the same" {
  tab = open_on_laptop()
  for (button, struck) in [("Strike out Sawmill", "Sawmill"), ("Restore Sawmill", "")] {
    run_elsewhere(tab, button)
    tab.click(button)
    expect text_of(tab, ".struck .name") == struck and text_of(tab, "#struck-out s") == struck
    expect tab.is_disabled("Undo")
  }
}

test "a click on white space, or Delete with nothing selected, shows what this tab had missed" {
  tab = open_on_laptop()
  run_elsewhere(tab, "Need more in Larch Fault")
  expect text_of(tab, "output") == "3 | 3 | 3"
  if each("click", "delete") == "click" { click_at(tab, 620.0, 80.0) } else { tab.press("delete") }
  expect text_of(tab, "output") == "3 | 4 | 3" and tab.is_disabled("Undo")
}
