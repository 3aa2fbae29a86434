import test_tabs { BrowserTab, open_tab }
import ./page_helpers { bold, faded, name, run, run_elsewhere, saved_text, showing, text_of }

with test_tabs

test "edits, failures and the trial link outlast a reload" {
  tab = open_tab("/")
  for button in [
    "Suggestions",
    "Try Raven Crag – Inlet",
    "Suggestions",
    "Need more in Larch Fault",
    "Strike out Eagle Nest",
  ] {
    tab.click(button)
  }

  before = showing(tab)
  tab.reload()
  expect showing(tab) == before and faded(tab) == ["Scarp", "Tamarack"]
}

test "a saved network that can't be read is reported" {
  tab = open_tab("/")
  tab.store(each(test_tabs.TabStorageArea.unsent, :local), "network", "nonsense")
  tab.reload()
  expect text_of(tab, ".unreadable")
    == "The network that was saved here couldn't be read, so this is the sample."
      + " Use “Save its text” before making a change."
  expect bold(tab) == ["Sawmill"]
}

fn all_stored(tab: BrowserTab) -> List<(Text, Text?)> {
  [test_tabs.TabStorageArea.unsent, :local].flat_map(area => {
    tab.stored_keys(area).map(key => (key, tab.stored(area, key)))
  })
}

test "an unreadable save's text can be downloaded exactly, which changes nothing" {
  text = each(`{"diagram": Ñandú`, "", "\u{feff} a\r\nb\n")
  tab = open_tab("/")
  tab.store(:local, "network", "an older save")
  tab.store(each(test_tabs.TabStorageArea.unsent, :local), "network", text)
  before = all_stored(tab)
  tab.reload()
  for _ in 0..2 {
    tab.click("Save its text")
    expect tab.downloads().last()?.body == text.bytes
    expect all_stored(tab) == before and tab.is_disabled("Undo")
    tab.reload()
  }

  tab.click("Need more in Larch Fault")
  expect not tab.is_visible("Save its text")
}

test "a tab that missed another's save still downloads the text that its notice is about" {
  tab = open_tab("/")
  tab.store(:unsent, "network", "nonsense")
  run_elsewhere(tab, "Need more in Larch Fault")
  tab.click("Save its text")
  expect tab.downloads()[0].text() == "nonsense"
}

test "if the browser's storage is full, edits add up, and the page says that they aren't saved" {
  tab = open_tab("/")
  tab.click("Need more in Larch Fault")
  tab.set_storage_full(true)
  tab.click("Strike out Sawmill")
  tab.click("Need fewer in Mirror Lake")
  expect faded(tab).size == 4 and text_of(tab, "output") == "3 | 4 | 2"
  expect tab.has_text(test_tabs.role(:alert), "Your changes couldn't be saved on this device.")
}

// Only the area :unsent is put on disk at once. test/crash.mjs kills a real browser.
test "each kind of change is kept where it outlasts a crash" {
  tab = open_tab("/")
  tab.press_in(name("Quarry"), "enter")
  for controls in [
    "Need more in Larch Fault",
    "Strike out Sawmill",
    "Name",
    "Undo",
    "Redo",
    "Remove",
    "Network/Start a blank sheet/Replace it",
  ] {
    run(tab, "{controls}/Network/Save to a file")
    expect saved_text(tab) == tab.downloads().last()?.text()
  }
}

test "a network that an earlier version saved opens, and can be edited" {
  (tab, earlier) = (test_tabs.open_blank_tab(), open_tab("/", browser: "earlier"))
  earlier.click("Need more in Larch Fault")
  tab.store(:local, "network", saved_text(earlier))
  tab.visit("/")
  expect text_of(tab, "output") == "3 | 4 | 3"
  tab.click("Need fewer in Mirror Lake")
  tab.reload()
  expect text_of(tab, "output") == "3 | 4 | 2"
}

test "edits add up even if the very first can't be saved" {
  tab = open_tab("/")
  tab.set_storage_full(true)
  for button in ["Need more in Larch Fault", "Need fewer in Mirror Lake"] { tab.click(button) }
  expect text_of(tab, "output") == "3 | 4 | 2"
}
