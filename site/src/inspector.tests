import test_tabs { css, open_tab }
import ./page_helpers { FieldExit, bold, draw, faded, leave_field, name, strike_out, text_of }

with test_tabs

test "a station's route is spelled out and darkened, and goes round a failure" {
  tab = open_tab("/")
  tab.click(name("Sag Pond"))
  expect text_of(tab, ".about") == "It reports by way of Quarry."
  tab.click(name("Quarry"))
  expect text_of(tab, ".about") == "Losing it would silence Old Mine."
  tab.click("Strike it out")
  expect text_of(tab, ".about") == "Restoring it would bring back Old Mine."
  tab.click(name("Old Mine"))
  expect text_of(tab, ".about") == "It has no working path to the center."
  tab.click(name("Sag Pond"))
  expect text_of(tab, ".about") == "It reports by way of Eagle Nest and Signal Peak."
  expect tab.count(css(".on-route")) == 3
  for link in ["Eagle Nest – Sag Pond", "Signal Peak – Eagle Nest", "Observatory – Signal Peak"] {
    expect tab.count(css(".on-route[aria-label='{link}']")) == 1
  }
}

test "what a relay or a link would silence allows for what's struck out already" {
  tab = open_tab("/")
  strike_out(tab, "Eagle Nest")
  tab.click("Select")
  tab.click(name("Quarry"))
  expect text_of(tab, ".about") == "Losing it would silence Sag Pond and Old Mine."
  tab.click(name("Quarry – Sag Pond"))
  expect text_of(tab, ".about") == "Losing it would silence Sag Pond."
  tab.click("Strike it out")
  expect text_of(tab, ".about") == "Restoring it would bring back Sag Pond."
  expect faded(tab) == ["Scarp", "Tamarack", "Sag Pond"]
  tab.click("Restore it")
  expect faded(tab) == ["Scarp", "Tamarack"]
}

test "a name changes as it's typed, and a blank one is ignored" {
  tab = open_tab("/")
  tab.click(name("Sawmill"))
  tab.type("Name", " New Mill ")
  expect bold(tab) == ["New Mill"]
  tab.press("tab")
  tab.type("Name", "  ")
  tab.click(name("Quarry"))
  expect bold(tab) == ["New Mill"] and tab.value("Name") == "Quarry"
}

test "a station that changes area counts there, and no longer in its old one" {
  tab = open_tab("/")
  tab.click(name("Inlet"))
  tab.type("Watched area", "Cinder Caldera")
  expect text_of(tab, "#areas .detail")
    == "6 of 6 reporting. | 5 of 5 reporting. | 3 of 3 reporting."
  expect bold(tab) == ["Sawmill", "Ferry Hill"]
}

test "removing a struck relay takes its links and its mark with it" {
  tab = open_tab("/")
  tab.click("Strike out Sawmill")
  tab.click(name("Sawmill"))
  tab.click("Remove")
  expect tab.count(css(".hairline")) == 24 and tab.count(css("#struck-out")) == 0
  expect faded(tab) == ["Fumarole", "Obsidian", "North Rim", "Pumice Flat"]
}

test "a link can be removed, but not an area that has stations" {
  tab = open_tab("/")
  tab.click(name("Quarry – Old Mine"))
  tab.click("Remove")
  expect faded(tab) == ["Old Mine"]
  tab.click(name("Mirror Lake"))
  tab.click("Remove")
  expect tab.is_visible("Move or remove this area's stations first.")
  expect text_of(tab, ".about") == "It's watched by Inlet, Boathouse, Heron Bay and Spillway."
}

test "the trial link can be removed like any other, and the rest stay" {
  tab = open_tab("/")
  draw(tab, "Trial link", "Windy Gap", "Signal Peak")
  tab.click("Select")
  tab.click(name("Windy Gap – Signal Peak"))
  tab.click("Remove")
  expect tab.count(css(".hairline")) == 29 and bold(tab) == ["Sawmill"]
}

test "an area that's renamed keeps its stations, and a station's field shows its own area" {
  tab = open_tab("/")
  tab.press_in(name("Mirror Lake"), "enter")
  tab.type("Name", "Tarn")
  expect text_of(tab, "#areas .area-name") == "Cinder Caldera | Larch Fault | Tarn"
  expect tab.count(css(".station .caption", text: "Tarn")) == 4
  tab.press_in(name("Inlet"), "enter")
  expect tab.value("Watched area") == "2"  // That's the third area's id.
}

test "a name's field stops at 28 characters" {
  tab = open_tab("/")
  tab.press_in(name("Sawmill"), "enter")
  tab.type("Name", "A name of twenty-nine letters")
  expect bold(tab) == ["A name of twenty-nine letter"] and tab.value("Name") == bold(tab)[0]
}

test "a name that's erased a letter at a time isn't left as its first letter" {
  tab = open_tab("/")
  tab.press_in(name("Sawmill"), "enter")
  tab.press_in("Name", "end")
  for _ in "Sawmill".chars { tab.press("backspace") }
  tab.press("escape")
  expect bold(tab) == ["Sawmill"]
}

test "a field that's left blank keeps the name it began with, whatever was typed on the way" {
  set_time_limit(120s)
  thing = each("Observatory", "Quarry", "Inlet", "Mirror Lake")
  tab = open_tab("/")
  before = text_of(tab, "#sheet .name")
  for exit in FieldExit.all {
    for blank in ["", " "] {
      tab.press_in(name(thing), "enter")
      for typed in ["Tarn", blank] { tab.type("Name", typed) }
      leave_field(tab, exit)
      expect text_of(tab, "#sheet .name") == before
    }
  }
}
