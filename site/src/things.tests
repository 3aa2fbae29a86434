// What's selected, or half linked, when things are removed and others are added.
import test_tabs { css, open_tab }
import ./page_helpers { miss, name, run, run_elsewhere, saved_text, text_of }

with test_tabs

test "a relay that another tab adds isn't selected in place of a station that was removed" {
  (first, second) = (open_tab("/"), open_tab("/"))
  first.press_in(name("Spillway"), "enter")
  first.click("Remove")
  for button in ["+ Relay", "Put it anywhere"] { second.click(button) }
  expect first.count(name("Relay 1")) == 1 and first.count(css(".selected")) == 0
  first.press("backspace")
  expect first.count(name("Relay 1")) == 1
}

const new_relay = "+ Relay/Put it anywhere"
const new_area = "+ Area/Put it anywhere"
const put_relay = "Put a relay on it"

test "nothing new is selected, linked or changed in place of something that has gone" {
  set_time_limit(120s)
  (here, elsewhere, then) = each(
    ("Spillway", "Spillway/Remove/{new_relay}", "Remove"),
    ("Quarry", "Quarry/Remove/{new_relay}", "Name"),
    ("Quarry", "Quarry/Remove/{new_relay}", "Strike it out"),
    ("Quarry", "Quarry/Remove/{new_relay}", "Can take the spare radio"),
    ("Inlet", "Inlet/Remove/+ Station/Put it anywhere", "Passes data on"),
    ("Link/Quarry", "Quarry/Remove/{new_relay}", "Scarp"),
    (new_relay, "Relay 1/Remove/{new_relay}", "Remove"),
    (new_area, "Area 1/Remove/{new_area}", "Remove"),
    ("Quarry – Old Mine", "Quarry – Old Mine/Remove/Trial link/Quarry/Old Mine", "Remove"),
    ("Trial link/Scarp/Inlet/Select/Scarp – Inlet", "Trial link/Quarry/Inlet", "Remove"),
    ("Quarry – Old Mine", "Quarry – Old Mine/Remove/Link/Quarry/Old Mine", put_relay),
    ("Quarry – Old Mine", "Quarry – Old Mine/{put_relay}", put_relay),
    ("High Camp – Raven Crag", "a file", "Remove"),
    ("Trial link/Observatory", "a file", "Sawmill"),
  )

  is_heard = each(true, false)
  tab = open_tab("/")
  run(tab, here)
  expect tab.count(css(".selected, .link-start")) == 1
  run_elsewhere(tab, elsewhere, is_heard: is_heard)
  saved = saved_text(tab)
  if not is_heard { run(tab, then) }
  expect tab.count(css(".selected, .link-start")) == 0 and saved_text(tab) == saved
}

test "nor does anything take a removed thing's place within one tab" {
  tab = open_tab("/")
  run(
    tab,
    each(
      "Spillway/Remove/{new_relay}/Undo/Undo",
      "Spillway/Remove/{new_relay}/Undo/Undo/Link/Spillway/Redo/Redo",
      "Suggestions/Try Raven Crag – Inlet/Raven Crag – Inlet/Remove/Try Raven Crag – Inlet",
    ),
  )

  expect tab.count(css(".selected, .link-start")) == 0
}

test "nor does a new relay take the place of one that's being pressed or dragged" {
  tab = open_tab("/")
  tab.click(each("Select", "Link"))
  tab.point_at(css("#sheet"), 405.0, 300.0)
  tab.pointer_down()
  run_elsewhere(tab, "Windy Gap/Remove/{new_relay}", is_heard: true)
  saved = saved_text(tab)
  if each(true, false) { tab.point_at(css("#sheet"), 565.0, 385.0) }
  tab.pointer_up()
  expect tab.count(css(".selected, .link-start")) == 0 and saved_text(tab) == saved
}

test "a selection outlasts another tab's changes to it, and comes back if its removal is undone" {
  tab = open_tab("/")
  run(tab, "Quarry")
  run_elsewhere(
    tab,
    "Quarry/Name/Strike it out/Spillway/Remove/{new_relay}",
    is_heard: each(true, false),
  )
  run(tab, "Remove")
  expect tab.count(name("Renamed")) == 0
  run(tab, "Undo")
  expect text_of(tab, ".selected .name") == "Renamed"
}

test "a tab that missed a link's removal says so, and puts no relay on it" {
  tab = open_tab("/")
  run(tab, "Quarry – Old Mine")
  run_elsewhere(tab, each("Quarry – Old Mine/Remove", "Old Mine/Remove"))
  saved = saved_text(tab)
  run(tab, put_relay)
  expect tab.is_visible("That's no longer in the diagram.") and tab.count(name("Relay 1")) == 0
  expect saved_text(tab) == saved and tab.is_disabled("Undo")
}

test "a relay on a link allows for a relay and a move that this tab missed, and is shared" {
  tab = open_tab("/")
  run(tab, "Quarry – Old Mine")
  miss(tab, other => {
    run(other, new_relay)
    other.press_in(name("Old Mine"), "down")
  })

  run(tab, put_relay)
  expect tab.value("Name") == "Relay 2" and text_of(tab, ".relay.faded .name") == "Relay 1"
  expect tab.attribute(name("Relay 2"), "transform") == "translate(850 560)"

  second = open_tab("/")
  run(tab, "Quarry – Relay 2/{put_relay}")
  expect second.count(name("Relay 2 – Relay 3")) == 1
}

test "a strike that this tab missed stops a relay on that link, but one at its end doesn't" {
  tab = open_tab("/")
  run(tab, "Quarry – Old Mine")
  run_elsewhere(tab, "Quarry – Old Mine/Strike it out")
  saved = saved_text(tab)
  run(tab, put_relay)
  expect tab.is_visible("A link that's struck out can't take a relay. Restore it first.")
  expect saved_text(tab) == saved and text_of(tab, ".faded .name") == "Old Mine"
  expect tab.attribute(css(".struck.selected"), "aria-label") == "Quarry – Old Mine"

  run(tab, "Restore it/Quarry/Strike it out/Quarry – Old Mine/{put_relay}")
  expect text_of(tab, "#struck-out s") == "Quarry"
  expect text_of(tab, ".faded .name") == "Old Mine | Relay 1"
  expect tab.texts(css("#areas .detail"))[1].starts_with("4 of 5 reporting.")
}
