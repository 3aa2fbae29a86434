import test_tabs { BrowserTab, open_tab }
import ./page_helpers {
  bold, click_at, draw, drawn_at, faded, name, open_on_laptop, open_text, saved_text, text_of,
}

with test_tabs

fn pick(tab: BrowserTab, item: Str) {
  tab.click("Network")
  tab.click(item)
}

test "a network that's saved to a file opens again" {
  tab = open_tab("/")
  tab.click("Strike out Sawmill")
  pick(tab, "Save to a file")
  pick(tab, "Go back to the sample")
  tab.click("Replace it")
  expect faded(tab) == []
  open_text(tab, tab.downloads()[0].text())
  expect faded(tab).size == 4
}

test "a file that isn't a network changes nothing" {
  tab = open_tab("/")
  open_text(tab, `{"sites": 3}`)
  expect tab.is_visible("That file isn't a network that this page saved.")
  expect bold(tab) == ["Sawmill"] and tab.is_disabled("Undo")
}

test "a blank sheet can be undone" {
  tab = open_tab("/")
  pick(tab, "Start a blank sheet")
  expect text_of(tab, ".headline") == "No area is being watched yet."
  tab.click("Undo")
  expect bold(tab) == ["Sawmill"]
}

test "a network can be built up from a blank sheet" {
  tab = open_tab("/")
  pick(tab, "Start a blank sheet")
  for tool in ["+ Station", "+ Relay"] {
    tab.click(tool)
    tab.click("Put it anywhere")
  }

  for _ in 0..2 { tab.click("Need fewer in Area 1") }
  draw(tab, "Link", "Station 1", "Relay 1")
  expect faded(tab) == ["Station 1"]
  draw(tab, "Link", "Relay 1", "Center")
  expect faded(tab) == [] and bold(tab) == ["Relay 1"]
  draw(tab, "Trial link", "Station 1", "Center")
  expect text_of(tab, ".headline") == "No relay is a weak point, but a station or a link is."
  expect text_of(tab, "#weak-others .part") == "Station 1"
}

// A file as the page writes it today, which later versions have to go on opening.
const saved_file = `{"diagram":{"sites":[`
  + `[0,{"name":"Base","role":"center","at":{"x":100,"y":100}}],`
  + `[1,{"name":"Hill","role":"relay","at":{"x":300,"y":100}}],`
  + `[2,{"name":"Pond","role":{"station":0},"at":{"x":500,"y":300}}]],`
  + `"areas":[[0,{"name":"Vale","needed":1,"at":{"x":500,"y":500}}]],`
  + `"links":[{"low":0,"high":1},{"low":1,"high":2}],"trial":{"low":0,"high":2}},`
  + `"struck":[{"site":1}]}`

test "a file opens with its trial link and its failures, and is saved as it was" {
  tab = open_tab("/")
  open_text(tab, saved_file)
  expect text_of(tab, ".headline") == "With Hill out, every area still has enough stations."
  pick(tab, "Save to a file")
  expect tab.downloads()[0].text() == saved_file
}

test "a file opens with each kind of mark, and is saved as it was" {
  marks = `"end_only":[2],"ruled_out_sites":[0,1],"ruled_out_pairs":[{"low":0,"high":2}]`
  marked_file = saved_file.replace(`"trial":{"low":0,"high":2}`, marks)
  tab = open_tab("/")
  open_text(tab, marked_file)
  expect text_of(tab, ".station .caption") == "Vale, end only"
  pick(tab, "Save to a file")
  expect tab.downloads()[0].text() == marked_file
}

// The proofs take these rules for granted of any network, so a file mustn't get round them.
test "a file that breaks any rule of a network is refused" {
  (good, bad) = each(
    (`"role":"center"`, `"role":"relay"`),
    (`"role":"relay"`, `"role":"center"`),
    (`{"station":0}`, `{"station":7}`),
    (`{"low":1,"high":2}`, `{"low":1,"high":7}`),
    (`{"low":1,"high":2}`, `{"low":2,"high":1}`),
    (`{"low":1,"high":2}`, `{"low":2,"high":2}`),
    (`"trial":{"low":0`, `"trial":{"low":1`),
    (`"trial":{"low":0`, `"trial":{"low":-1`),
    (`{"site":1}`, `{"site":0}`),
    (`{"site":1}`, `{"site":7}`),
    (`"needed":1`, `"needed":0`),
    (`"needed":1`, `"needed":100`),
    (`"Hill"`, `" "`),
    (`"Hill"`, `"A name of twenty-nine letters"`),
    (`"x":300`, `"x":1001`),
    (`"links"`, `"end_only":[0],"links"`),
    (`"links"`, `"end_only":[1],"links"`),
    (`"links"`, `"end_only":[7],"links"`),
    (`"links"`, `"ruled_out_sites":[7],"links"`),
    (`"links"`, `"ruled_out_pairs":[{"low":1,"high":7}],"links"`),
    (`"links"`, `"ruled_out_pairs":[{"low":-1,"high":1}],"links"`),
    (`"links"`, `"ruled_out_pairs":[{"low":0,"high":1}],"links"`),
    // Each of these rules out the trial link.
    (`"links"`, `"ruled_out_pairs":[{"low":0,"high":2}],"links"`),
    (`"links"`, `"ruled_out_sites":[0],"links"`),
    (`"links"`, `"ruled_out_sites":[2],"links"`),
  )

  tab = open_tab("/")
  open_text(tab, saved_file.replace(good, bad))
  expect tab.is_visible("That file isn't a network that this page saved.")
  expect bold(tab) == ["Sawmill"] and tab.is_disabled("Undo")
}

test "a name can have 28 characters, and an area can need 99 stations but no more" {
  tab = open_tab("/")
  longest = "震".repeat(28)
  open_text(tab, saved_file.replace("Vale", longest).replace(`"needed":1`, `"needed":98`))
  tab.click("Need more in {longest}")
  expect text_of(tab, "output") == "99" and tab.is_disabled("Need more in {longest}")
}

test "a link that's half drawn isn't carried over to another network" {
  tab = open_tab("/")
  tab.click("Link")
  tab.press_in(name("High Camp"), "enter")
  expect text_of(tab, ".link-start .name") == "High Camp"
  open_text(tab, saved_file)
  expect text_of(tab, ".link-start .name") == ""
}

test "a slip in the menu and a reload don't cost the network that was drawn" {
  tab = open_tab("/")
  open_text(tab, saved_file)
  pick(tab, "Start a blank sheet")
  tab.reload()
  expect text_of(tab, ".station .name") == "Pond"
}

fn replace_by(tab: BrowserTab, way: Str) {
  if way == "a file" { open_text(tab, saved_file) } else { pick(tab, way) }
}

test "work of any kind is replaced only after a yes" {
  way = each("Start a blank sheet", "Go back to the sample", "a file")
  tab = open_tab("/")
  tab.click("Suggestions")
  tab.click(each("Need more in Larch Fault", "Strike out Sawmill", "Try Raven Crag – Inlet"))
  work = saved_text(tab)
  for answer in ["escape", "Keep it", "Replace it"] {
    replace_by(tab, way)
    expect saved_text(tab) == work
    if answer == "escape" { tab.press(answer) } else { tab.click(answer) }
    expect (saved_text(tab) == work) == (answer != "Replace it")
  }

  tab.click("Undo")
  expect saved_text(tab) == work
}

test "a blank sheet's first station brings an area with it, above it if there's room" {
  tab = open_on_laptop()
  pick(tab, "Start a blank sheet")
  expect tab.is_visible("The network was replaced. Undo brings the last one back.")
  for (station_y, area_y) in [(100.0, 180.0), (300.0, 220.0)] {
    tab.click("+ Station")
    click_at(tab, 300.0, station_y)
    expect drawn_at(tab, "Station 1") == (300.0, station_y)
    expect drawn_at(tab, "Area 1") == (300.0, area_y)
    expect text_of(tab, ".area .caption") == "none reporting, needs 3"
    tab.click("Undo")
    expect text_of(tab, "#sheet .name") == "Center"
  }
}
