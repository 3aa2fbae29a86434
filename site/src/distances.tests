// A name beside the sheet's edge is drawn further in than its saved place. Distances go by where
// it's drawn.
import json
import random
import test_tabs { BrowserTab, css, open_tab }
import ./diagram { AreaId, Point }
import ./links { SiteId }
import ./model
import ./network { Network }
import ./page_helpers {
  click_at, drag, drawn_at, name, open_on_laptop, pull, run, saved_text, store_network, suggested,
  text_of,
}
import ./small_networks { random_network }
import ./suggestions { suggest }

with test_tabs

fn rename_and_drag(tab: BrowserTab, site: Str, new_name: Str, x: F64, y: F64) {
  tab.press_in(name(site), "enter")
  tab.type("Name", new_name)
  drag(tab, new_name, :on_sheet(x, y))
}

test "a relay goes halfway to a long name that's in the corner" {
  vault = "Old Mine Upper Adit Vault"
  tab = open_on_laptop()
  rename_and_drag(tab, "Old Mine", vault, 1050.0, 750.0)
  ends = [(872.0, 671.0), (795.0, 505.0)]
  expect [drawn_at(tab, vault), drawn_at(tab, "Quarry")] == ends
  tab.press_in(name("Quarry – {vault}"), "enter")
  tab.click("Put a relay on it")
  expect drawn_at(tab, "Relay 1") == (833.0, 588.0)
  expect [drawn_at(tab, vault), drawn_at(tab, "Quarry")] == ends
}

test "a link to a long name that's at the edge is suggested by its length as drawn" {
  inlet = "Mirror Lake North Inlet"
  tab = open_on_laptop()
  rename_and_drag(tab, "Inlet", inlet, -30.0, 430.0)
  for _ in 0..2 {
    expect drawn_at(tab, inlet) == (115.0, 430.0)
    tab.click("Suggestions")
    expect text_of(tab, "#search").starts_with("105 links would help.")
    expect suggested(tab)
      == ["Pumice Flat – Ash Creek", "Raven Crag – {inlet}", "Windy Gap – Ash Creek"]
    tab.reload()
  }
}

// Opens a network whose names are long, and mostly saved against an edge or in a corner.
fn open_against_edges(seed: Int) -> (BrowserTab, Network) {
  var rng = random.new(seed), network = random_network(seed)
  places = List.filled_by(12, _ => Point {
    x: [0, 1000, rng.below(1001)][rng.below(3)],
    y: [0, 700, rng.below(701), rng.below(701)][rng.below(4)],
  })

  for n in 0..10 {
    network.apply(:rename_site(SiteId(n), "Site {n}{" of many".repeat(rng.below(3))}"))
    network.apply(:move_site(SiteId(n), places[n]))
  }

  for n in 0..2 {
    network.apply(:rename_area(AreaId(n), "Area {n} of the long valley"))
    network.apply(:move_area(AreaId(n), places[10 + n]))
  }

  tab = open_tab("/", browser: "seed {seed}")
  store_network(tab, network)
  (tab, network)
}

fn seen(tab: BrowserTab, label: Str) -> Point {
  (x, y) = drawn_at(tab, label)
  Point { x: x.to_int_clamped(0, 1000), y: y.to_int_clamped(0, 700) }
}

fn saved_network(tab: BrowserTab) -> Network {
  json.try_decode<Network>(saved_text(tab) else "") else panic("nothing is saved")
}

test "a relay is put halfway between the middles that show, wherever its ends are saved" {
  set_time_limit(120s)
  (tab, network) = open_against_edges(each(0..4))
  diagram = network.diagram
  for link in diagram.links.keys().filter(it => not network.struck.has(:link(it)))[..4] {
    (a, b) = (seen(tab, diagram.sites[link.low].name), seen(tab, diagram.sites[link.high].name))
    tab.press_in(name(model.name(diagram, :link(link))), "enter")
    tab.press_in("Put a relay on it", "enter")
    at = saved_network(tab).diagram.sites[SiteId(10)].at
    expect (at.x * 2 - a.x - b.x).abs() <= 1 and (at.y * 2 - a.y - b.y).abs() <= 1
    tab.press_in("Undo", "enter")
  }
}

test "suggestions that help as much are in order of the lengths that show" {
  set_time_limit(120s)
  var compared = 0
  for seed in 0..12 {
    (tab, network) = open_against_edges(seed)
    diagram = network.diagram
    places = Map.of(diagram.sites.keys(), id => (id, seen(tab, diagram.sites[id].name)))
    expected = suggest(diagram).allowed.map(it => {
      (a, b) = (places[it.link.low], places[it.link.high])
      length = (a.x - b.x).pow(2) + (a.y - b.y).pow(2)
      (-it.revived, -it.cured, length, model.name(diagram, :link(it.link)))
    })

    tab.click("Suggestions")
    while tab.is_visible("Show more") { tab.press_in("Show more", "enter") }
    expect suggested(tab) == expected.sorted().map(it => it.3)
    compared += expected.size
  }

  expect compared >= 60
}

test "a station that's put anywhere gets the same place and area on two sheets that look alike" {
  set_time_limit(120s)
  (tab, network) = open_against_edges(each(0..12))
  var twin = copy network
  for id, site in network.diagram.sites { twin.apply(:move_site(id, seen(tab, site.name))) }
  for id, area in network.diagram.areas { twin.apply(:move_area(id, seen(tab, area.name))) }
  stations = [network, twin].map(sheet => {
    store_network(tab, sheet)
    for control in ["+ Station", "Put it anywhere"] { tab.press_in(control, "enter") }
    saved_network(tab).diagram.sites[SiteId(10)]
  })

  expect stations[0] == stations[1]
}

test "a new station joins the area whose name it's beside, though that's saved far off" {
  tab = open_on_laptop()
  rename_and_drag(tab, "Cinder Caldera", "Cinder Caldera and Upper Rim", 1030.0, 690.0)
  (x, y) = drawn_at(tab, "Cinder Caldera and Upper Rim")
  tab.click("+ Station")
  click_at(tab, x, y - 40.0)
  expect text_of(tab, ".selected .caption") == "Cinder Caldera and Upper Rim"
}

test "a relay between two short names at the edge is kept inside the sheet" {
  tab = open_on_laptop()
  rename_and_drag(tab, "Sawmill", "S", -30.0, 330.0)
  rename_and_drag(tab, "Ferry Hill", "F", -30.0, 490.0)
  tab.press_in(name("S – F"), "enter")
  tab.click("Put a relay on it")
  expect drawn_at(tab, "S").0 < 20.0 and drawn_at(tab, "Relay 1") == (42.0, 410.0)
}

test "a caption pushes a name in from the edge while it's there, and halfway allows for that" {
  tab = open_on_laptop()
  drag(tab, "Ferry Hill", :on_sheet(345.0, 750.0))
  expect drawn_at(tab, "Ferry Hill") == (345.0, 685.0)
  tab.click("Strike out Sawmill")
  expect text_of(tab, "[aria-label='Ferry Hill'] .caption") == "if it fails too"
  expect drawn_at(tab, "Ferry Hill") == (345.0, 671.0)
  run(tab, "Ferry Hill – Boathouse/Put a relay on it")
  expect drawn_at(tab, "Relay 1") == (232.0, 605.0)
  tab.click("Restore Sawmill")
  expect drawn_at(tab, "Ferry Hill") == (345.0, 685.0)
  expect drawn_at(tab, "Relay 1") == (232.0, 605.0)
}

test "a name that's being dragged changes no distance until it's let go" {
  tab = open_on_laptop()
  tab.click("Suggestions")
  pull(tab, "Ash Creek", :on_sheet(620.0, 80.0))
  expect drawn_at(tab, "Ash Creek") == (620.0, 80.0) and tab.is_disabled("Undo")
  expect suggested(tab)
    == ["Pumice Flat – Ash Creek", "Raven Crag – Inlet", "Windy Gap – Ash Creek"]
  tab.pointer_up()
  expect suggested(tab)
    == ["Raven Crag – Inlet", "Windy Gap – Signal Peak", "Pumice Flat – Ash Creek"]
}
