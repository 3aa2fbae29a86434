import test_tabs { css, open_tab }
import ./page_helpers {
  bold, click_at, draw, drawn_at, faded, name, open_on_laptop, open_wide, run, strike_out,
  suggested, text_of,
}

with test_tabs

test "the strike tool fails a relay, shows which is next, and restores it on a second click" {
  tab = open_tab("/")
  strike_out(tab, "Windy Gap")
  expect faded(tab) == ["Pumice Flat"] and bold(tab) == ["Raven Crag", "Sawmill"]
  expect tab.is_visible("Losing it too leaves Cinder Caldera with 1 of the 3 it needs.")
  tab.click(name("Windy Gap"))
  expect faded(tab) == [] and bold(tab) == ["Sawmill"]
}

test "a station or a link can fail too, but the center can't" {
  tab = open_tab("/")
  strike_out(tab, "Scarp")
  tab.click(name("Quarry – Old Mine"))
  tab.click(name("Observatory"))
  expect tab.texts(css("#struck-out s")) == ["Scarp", "Quarry – Old Mine"]
  expect faded(tab) == ["Old Mine"]
  expect tab.texts(css(".area .caption"))[1] == "3 reporting, needs 3"
  expect tab.is_visible("The recording center can't be struck out.")
}

test "a trial link round the weak relay ends the weakness, until the radio is tried elsewhere" {
  tab = open_tab("/")
  draw(tab, "Trial link", "Windy Gap", "Signal Peak")
  expect bold(tab) == []
  expect text_of(tab, ".headline")
    == "Once the trial link is built, every area can survive any single failure."
  draw(tab, "Trial link", "Windy Gap", "Raven Crag")
  expect bold(tab) == ["Sawmill"]
  expect tab.attribute(css(".hairline.trial"), "aria-label") == "Raven Crag – Windy Gap"
}

test "a link that's drawn while a relay is out is still there when it's restored" {
  tab = open_tab("/")
  tab.click("Strike out Sawmill")
  draw(tab, "Link", "Raven Crag", "Inlet")
  expect faded(tab) == []
  tab.click("Restore Sawmill")
  expect tab.count(css(".hairline")) == 30 and bold(tab) == []
}

test "a link to itself, one that's there already and one left half drawn all add nothing" {
  tab = open_tab("/")
  draw(tab, "Link", "Quarry", "Quarry")
  draw(tab, "Link", "Old Mine", "Quarry")
  expect tab.is_visible("Those two are already linked.")
  tab.click(name("Scarp"))
  tab.click("Trial link")
  tab.click(name("Inlet"))
  expect tab.count(css(".hairline")) == 29
  expect text_of(tab, ".hint").starts_with("From Inlet to where?")
}

test "a link can be drawn from the keyboard" {
  tab = open_tab("/")
  tab.click("Link")
  tab.press_in(name("Scarp"), "enter")
  tab.press_in(name("Tamarack"), "space")
  expect tab.count(name("Scarp – Tamarack")) == 1
}

test "a new station joins the nearest area, ready to be named, and counts once it's linked" {
  tab = open_tab("/")
  tab.click("+ Station")
  click_at(tab, 940.0, 280.0)
  expect tab.is_focused("Name") and tab.value("Name") == "Station 1"
  tab.press("x")
  expect tab.texts(css("#areas .detail"))[1] == "5 of 6 reporting. Silent: x."
  draw(tab, "Link", "x", "Eagle Nest")
  expect tab.texts(css("#areas .detail"))[1] == "6 of 6 reporting."
}

test "relays and areas can be added without pointing, and get names of their own" {
  tab = open_tab("/")
  for tool in ["+ Relay", "+ Relay", "+ Area"] {
    tab.click(tool)
    tab.click("Put it anywhere")
  }

  expect text_of(tab, ".relay.faded .name") == "Relay 1 | Relay 2"
  expect text_of(tab, ".headline") == "Too few stations are reporting from Area 1."
  tab.click("Remove")
  expect tab.count(css(".area")) == 3
}

test "something new goes where the click was" {
  kind = each("Station", "Relay", "Area")
  tab = open_wide()
  tab.click("+ {kind}")
  click_at(tab, 620.0, 80.0)
  expect tab.attribute(name("{kind} 1"), "transform") == "translate(620 80)"
}

test "with four parts struck out, the headline names the first two and counts the rest" {
  tab = open_on_laptop()
  for part in ["Scarp", "Fumarole", "Heron Bay", "Quarry – Old Mine"] { strike_out(tab, part) }
  expect text_of(tab, ".headline")
    == "With Scarp, Fumarole and 2 more out, every area still has enough stations."
  expect tab.texts(css("#areas .detail")) == [
    "4 of 5 reporting. Silent: Fumarole.",
    "3 of 5 reporting. Silent: Scarp and Old Mine.",
    "3 of 4 reporting. Silent: Heron Bay.",
  ]

  expect bold(tab) == ["Sawmill", "Eagle Nest"]
}

test "a new area is short for want of stations, which hides no weakness or suggestion" {
  tab = open_on_laptop()
  run(tab, "+ Area/Put it anywhere")
  expect drawn_at(tab, "Area 1") == (600.0, 100.0)
  expect text_of(tab, ".about")
    == "No station watches it yet. Add one, or select one and change its area."
  expect text_of(tab, ".headline") == "Too few stations are reporting from Area 1."
  tab.click("Suggestions")
  expect bold(tab) == ["Sawmill"] and text_of(tab, "#search").starts_with("105 links would help.")
  expect suggested(tab)
    == ["Pumice Flat – Ash Creek", "Raven Crag – Inlet", "Windy Gap – Ash Creek"]
}
