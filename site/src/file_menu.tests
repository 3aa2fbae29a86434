import test_tabs { BrowserTab, open_tab }
import ./steps { bold, draw, faded, text_of }

with test_tabs

fn pick(tab: BrowserTab, item: Str) {
  tab.click("Network")
  tab.click(item)
}

test "a network that's saved to a file opens again" {
  tab = open_tab("/")
  tab.click("Strike out Sawmill")
  pick(tab, "Save to a file")
  pick(tab, "Go back to the sample")
  expect faded(tab) == []
  tab.add_file("saved.json", "application/json", tab.downloads()[0].body)
  tab.type("File to open", "saved.json")
  expect faded(tab).size == 4
}

test "a file that isn't a network changes nothing" {
  tab = open_tab("/")
  tab.add_file("other.json", "application/json", `{"sites": 3}`.bytes)
  tab.type("File to open", "other.json")
  expect tab.is_visible("That file isn't a network that this page saved.")
  expect bold(tab) == ["Sawmill"] and tab.is_disabled("Undo")
}

test "a blank sheet can be undone" {
  tab = open_tab("/")
  pick(tab, "Start a blank sheet")
  expect text_of(tab, ".headline") == "No area is being watched yet."
  tab.click("Undo")
  expect bold(tab) == ["Sawmill"]
}

test "a network can be built up from a blank sheet" {
  tab = open_tab("/")
  pick(tab, "Start a blank sheet")
  for tool in ["+ Station", "+ Relay"] {
    tab.click(tool)
    tab.click("Put it anywhere")
  }

  for _ in 0..2 { tab.click("Need fewer in Area 1") }
  draw(tab, "Link", "Station 1", "Relay 1")
  expect faded(tab) == ["Station 1"]
  draw(tab, "Link", "Relay 1", "Center")
  expect faded(tab) == [] and bold(tab) == ["Relay 1"]
  draw(tab, "Trial link", "Station 1", "Center")
  expect text_of(tab, ".headline") == "No relay is a weak point, but a station or a link is."
  expect text_of(tab, "#weak-others .part") == "Station 1"
}
