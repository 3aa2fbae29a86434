// "Put a relay on it", from the button to what's drawn and saved.
import json
import test_tabs { BrowserTab, css, open_tab }
import ./model
import ./page_helpers {
  bold, click_at, faded, name, open_on_phone, open_wide, saved_text, store_network, strike_out,
  suggested, text_of, toggle,
}
import ./sample { sample }
import ./small_networks { random_network }

with test_tabs

const button = "Put a relay on it"

fn put_relay_on(tab: BrowserTab, link: Str) {
  tab.press_in(name(link), "enter")
  tab.click(button)
}

fn has_links(tab: BrowserTab, total: Int, among_them: [Str]) -> Bool {
  tab.count(css(".hairline")) == total and among_them.all(link => tab.count(name(link)) == 1)
}

test "a relay on a link is selected halfway along it, and is one step to undo and redo" {
  tab = open_tab("/")
  put_relay_on(tab, "Sawmill – Signal Peak")
  expect text_of(tab, ".selected .name") == "Relay 1" and tab.is_focused("Name")
  expect tab.attribute(name("Relay 1"), "transform") == "translate(442 395)"
  expect has_links(tab, 30, ["Sawmill – Relay 1", "Signal Peak – Relay 1"])
  expect tab.count(name("Sawmill – Signal Peak")) == 0 and bold(tab) == ["Sawmill"]
  tab.click("Suggestions")
  expect text_of(tab, "#search").starts_with("112 links would help.")
  expect suggested(tab)[0] == "Windy Gap – Relay 1"

  with_relay = saved_text(tab)
  tab.click("Undo")
  expect saved_text(tab) == json.encode(sample()) and tab.is_disabled("Undo")
  tab.click("Redo")
  expect saved_text(tab) == with_relay
  expect has_links(tab, 30, ["Sawmill – Relay 1", "Signal Peak – Relay 1"])
}

test "a relay on a link can be weak, and can be struck out" {
  tab = open_tab("/")
  tab.click("Need more in Mirror Lake")
  put_relay_on(tab, "Ferry Hill – Heron Bay")
  expect text_of(tab, ".headline")
    == "Losing Sawmill, Ferry Hill or Relay 1 would leave an area with too few stations."
  expect bold(tab) == ["Sawmill", "Ferry Hill", "Relay 1"]
  tab.click(name("Heron Bay"))
  expect text_of(tab, ".about") == "It reports by way of Relay 1 and Ferry Hill."
  tab.click("Strike out Relay 1")
  expect text_of(tab, ".faded .name") == "Heron Bay"
  expect tab.texts(css("#areas .detail"))[2].starts_with("3 of 4 reporting.")
}

fn tab_to_and_press(tab: BrowserTab, target: Str) {
  for _ in 0..100 {
    if tab.is_focused(target) { return tab.press("enter") }
    tab.press("tab")
  }

  panic("Tab never reaches {target}")
}

test "the keyboard alone can put a relay on a link, name it and remove it after a reload" {
  set_time_limit(120s)
  tab = open_tab("/")
  for target in [name("Raven Crag – Fumarole"), button] { tab_to_and_press(tab, target) }
  for key in ["shift+c", "o", "l", "d", "space", "shift+s", "p", "u", "r"] { tab.press(key) }
  tab.reload()
  tab_to_and_press(tab, name("Cold Spur"))
  expect text_of(tab, ".about") == "Losing it would silence Fumarole."
  tab.press("delete")
  expect faded(tab) == ["Fumarole"] and tab.count(css(".hairline")) == 28
  expect tab.texts(css("#areas .detail"))[0].starts_with("4 of 5 reporting.")
}

test "a new relay's link can take another relay, and either can be moved" {
  tab = open_tab("/")
  for link in ["Observatory – Spillway", "Observatory – Relay 1"] { put_relay_on(tab, link) }
  expect has_links(tab, 31, ["Observatory – Relay 2", "Relay 1 – Relay 2", "Spillway – Relay 1"])
  strike_out(tab, "Ferry Hill")
  tab.click("Select")
  tab.click(name("Spillway"))
  expect text_of(tab, ".about") == "It reports by way of Relay 1 and Relay 2."
  tab.press_in(name("Relay 1"), "down")
  expect tab.attribute(name("Relay 1"), "transform") == "translate(525 612)"
}

test "an end's boxes don't stop a relay, and the relay doesn't inherit them" {
  tab = open_tab("/")
  boxes = ["Passes data on", "Can take the spare radio"]
  for box in boxes { toggle(tab, "Inlet", box) }
  put_relay_on(tab, "Sawmill – Inlet")
  expect tab.value("Name") == "Relay 1" and tab.is_checked("Can take the spare radio")
  expect bold(tab) == ["Sawmill", "Ferry Hill"]
  tab.click(name("Inlet"))
  expect boxes.all(box => not tab.is_checked(box))
}

test "the trial link takes no relay until it's permanent, and stays selected" {
  tab = open_tab("/")
  for control in ["Suggestions", "Try Raven Crag – Inlet"] { tab.click(control) }
  before = saved_text(tab)
  put_relay_on(tab, "Raven Crag – Inlet")
  expect tab.is_visible("The trial link can't take a relay. Make it permanent first.")
  expect saved_text(tab) == before and tab.count(css(".trial.selected")) == 1
  for control in ["Make it permanent", button] { tab.click(control) }
  expect has_links(tab, 31, ["Raven Crag – Relay 1", "Inlet – Relay 1"])
}

test "the trial link keeps its own refusal when it's struck out" {
  tab = open_tab("/")
  for control in ["Suggestions", "Try Raven Crag – Inlet"] { tab.click(control) }
  tab.press_in(name("Raven Crag – Inlet"), "enter")
  for control in ["Strike it out", button] { tab.click(control) }
  expect tab.is_visible("The trial link can't take a relay. Make it permanent first.")
  expect tab.count(css(".trial.struck.selected")) == 1
}

test "a link that's struck out takes no relay until it's restored, and stays selected" {
  tab = open_tab("/")
  tab.click("Need more in Mirror Lake")
  tab.press_in(name("Ferry Hill – Heron Bay"), "enter")
  tab.click("Strike it out")
  before = saved_text(tab)
  tab.click(button)
  expect tab.is_visible("A link that's struck out can't take a relay. Restore it first.")
  expect saved_text(tab) == before and has_links(tab, 29, ["Ferry Hill – Heron Bay"])
  expect tab.attribute(css(".struck.selected"), "aria-label") == "Ferry Hill – Heron Bay"
  expect tab.texts(css("#areas .detail"))[2].starts_with("3 of 4 reporting.")
  for control in ["Restore it", button] { tab.click(control) }
  expect has_links(tab, 30, []) and bold(tab) == ["Sawmill", "Ferry Hill", "Relay 1"]
}

test "one Undo gives back exactly what was saved, on generated networks" {
  set_time_limit(120s)
  tab = open_tab("/")
  for seed in 0..40 {
    network = random_network(seed)
    links = network.diagram.links.keys().filter(link => not network.struck.has(:link(link)))
    store_network(tab, network)
    put_relay_on(tab, model.name(network.diagram, :link(links[seed % links.size])))
    expect text_of(tab, ".selected .name") == "Relay 1"
    tab.click("Undo")
    expect saved_text(tab) == json.encode(network) and tab.is_disabled("Undo")
  }
}

test "on a phone, a finger can put a relay on a link and name it" {
  tab = open_on_phone(width: each(320, 390))
  tab.tap(name("Windy Gap – Sawmill"))
  expect tab.bounding_box(button).y == tab.bounding_box("Remove").y
  expect not tab.overflows_horizontally(css("html"))
  tab.tap(button)
  expect tab.is_focused("Name")
  tab.press("k")
  expect has_links(tab, 30, ["Sawmill – k", "Windy Gap – k"])
}

test "a finger can select a new link that lies wholly under its two names" {
  tab = open_on_phone()
  put_relay_on(tab, "Observatory – Spillway")
  tab.finger_down(css("#sheet"), 550.0, 587.0)
  tab.finger_up()
  expect text_of(tab, ".title") == "Observatory – Relay 1"
}

test "a click reaches both new links and all three names, whichever link took the relay" {
  set_time_limit(300s)
  tab = open_wide()
  diagram = sample().diagram
  for link in diagram.links {
    put_relay_on(tab, model.name(diagram, :link(link)))
    for end in [link.low, link.high].map(id => "{diagram.sites[id].name}") {
      for label in ["{end} – Relay 1", end, "Relay 1"] {
        box = tab.bounding_box(css("#sheet [aria-label='{label}'] :is(.ink, .name)"))
        sheet = tab.bounding_box(css("#sheet"))
        click_at(
          tab,
          (box.x + box.width / 2.0 - sheet.x) * 1000.0 / sheet.width,
          (box.y + box.height / 2.0 - sheet.y) * 700.0 / sheet.height,
        )
        expect tab.attribute(css(".selected"), "aria-label") == label
      }
    }

    tab.click("Undo")
  }
}

test "the middle of a cramped link strikes it out, but starts a link from the name that's there" {
  tab = open_wide()
  put_relay_on(tab, "Observatory – Spillway")
  for tool in [css(".strike-tool"), "Link"] {
    tab.click(tool)
    click_at(tab, 560.0, 581.0)
  }

  expect text_of(tab, "#struck-out s") == "Observatory – Relay 1"
  expect text_of(tab, ".link-start .name") == "Observatory"
}

test "the help mentions it" {
  tab = open_tab("/")
  tab.click("Help")
  expect tab.has_text(css("dialog"), "“{button}”")
}
