import test_tabs { BrowserTab, css, open_tab, wait }
import ./page_helpers {
  bold, draw, name, open_on_phone, open_text, run_elsewhere, suggested, text_of, toggle,
}

with test_tabs

const takes_radio = "Can take the spare radio"

fn listed(tab: BrowserTab) -> List<Text> { tab.texts(css("#ruled-out li span")) }

fn says_would_help(tab: BrowserTab, count: Int, ending: Str) -> Bool {
  text_of(tab, "#search")
    == "{count} links would help. These do the most, and are the shortest as drawn.{ending}"
}

test "a pair and a site are ruled out separately, and both outlast a reload and a file" {
  tab = open_tab("/")
  expect not tab.is_visible("Ruled out")
  for button in ["Suggestions", "Rule out Pumice Flat – Ash Creek"] { tab.click(button) }
  expect says_would_help(tab, 104, " 1 more is ruled out.") and tab.is_visible("Ruled out")
  toggle(tab, "Ash Creek", takes_radio)
  match each("at once", "after a reload", "from a file") {
    "after a reload" => {
      tab.reload()
      tab.click("Suggestions")
    }
    "from a file" => {
      for button in ["Network", "Save to a file", "Undo", "Undo"] { tab.click(button) }
      expect says_would_help(tab, 105, "")
      open_text(tab, tab.downloads()[0].text())
    }
    else => {}
  }

  expect says_would_help(tab, 98, " 7 more are ruled out.")
  expect suggested(tab) == ["Raven Crag – Inlet", "Windy Gap – Signal Peak", "Fumarole – Inlet"]
  expect tab.texts(css("#areas .detail"))[0] == "5 of 5 reporting."
  expect listed(tab) == ["Any new link to Ash Creek", "Pumice Flat – Ash Creek"]
  tab.click("Allow Any new link to Ash Creek")
  expect says_would_help(tab, 104, " 1 more is ruled out.")
  expect listed(tab) == ["Pumice Flat – Ash Creek"]
  tab.click("Allow Pumice Flat – Ash Creek")
  expect says_would_help(tab, 105, "") and not tab.is_visible("Ruled out")
}

test "a link that's ruled out is never on trial, but the Link tool can still record it" {
  tab = open_tab("/")
  draw(tab, "Trial link", "Windy Gap", "Signal Peak")
  toggle(tab, "Signal Peak", takes_radio)
  expect tab.count(css(".hairline.trial")) == 0 and bold(tab) == ["Sawmill"]
  tab.click("Undo")
  expect tab.is_checked(takes_radio) and text_of(tab, ".trial-name") == "Windy Gap – Signal Peak"

  tab.click("Rule out the trial link")
  expect tab.count(css(".hairline.trial")) == 0 and listed(tab) == ["Windy Gap – Signal Peak"]
  draw(tab, "Trial link", "Raven Crag", "Inlet")
  (from, to) = each(("Signal Peak", "Windy Gap"), ("Windy Gap", "Signal Peak"))
  draw(tab, "Trial link", from, to)
  expect tab.is_visible("That link is ruled out.")
  expect text_of(tab, ".trial-name") == "Raven Crag – Inlet"

  draw(tab, "Link", from, to)
  expect not tab.is_visible("Ruled out")
  expect text_of(tab, ".headline") == "Every area can survive any single failure."
}

test "if every link that would help is ruled out, the suggestions say just that" {
  tab = open_tab("/")
  for site in [
    "High Camp", "Raven Crag", "Windy Gap", "Fumarole", "Obsidian", "North Rim", "Pumice Flat",
  ] {
    toggle(tab, site, takes_radio)
  }

  tab.click("Suggestions")
  expect text_of(tab, "#search") == "Every link that would help is ruled out."
  expect suggested(tab) == [] and bold(tab) == ["Sawmill"]
  expect listed(tab)
    == [
      "Fumarole", "High Camp", "North Rim", "Obsidian", "Pumice Flat", "Raven Crag", "Windy Gap",
    ].map(site => "Any new link to {site}")
}

fn mark_ash_creek(tab: BrowserTab) {
  for button in ["Suggestions", "Rule out Pumice Flat – Ash Creek"] { tab.click(button) }
  for box in ["Passes data on", takes_radio] { toggle(tab, "Ash Creek", box) }
}

fn has_all_three_marks(tab: BrowserTab, station: Str) -> Bool {
  tab.press_in(name(station), "enter")
  not tab.is_checked("Passes data on")
    and not tab.is_checked(takes_radio)
    and listed(tab) == ["Any new link to {station}", "Pumice Flat – {station}"]
}

test "marks go with their site, a new site inherits none, and undo brings them back" {
  tab = open_tab("/")
  mark_ash_creek(tab)
  tab.click("Remove")
  expect not tab.is_visible("Ruled out")
  for button in ["+ Station", "Put it anywhere"] { tab.click(button) }
  expect tab.is_checked("Passes data on") and tab.is_checked(takes_radio)
  draw(tab, "Trial link", "Station 1", "Pumice Flat")
  expect text_of(tab, ".trial-name") == "Pumice Flat – Station 1"
  for button in ["Undo", "Undo", "Undo", "Select"] { tab.click(button) }
  expect has_all_three_marks(tab, "Ash Creek")
}

test "marks outlast renaming, moving, a change of area and a failure, and another tab sees them" {
  (tab, other) = (open_tab("/"), open_tab("/"))
  mark_ash_creek(tab)
  tab.type("Name", "Ash Ford")
  tab.press_in(name("Ash Ford"), "left")
  tab.type("Watched area", "Larch Fault")
  for button in ["Strike it out", "Restore it"] { tab.click(button) }
  for either in [tab, other] {
    expect has_all_three_marks(either, "Ash Ford")
    expect text_of(either, ".selected .caption") == "Larch Fault, end only"
  }
}

test "the list has the sites and then the pairs, in alphabetical order whatever their case" {
  tab = open_tab("/")
  for (site, typed) in [("Scarp", "écho"), ("Windy Gap", "adit")] {
    tab.press_in(name(site), "enter")
    tab.type("Name", typed)
  }

  tab.click("Suggestions")
  for link in ["Raven Crag – Inlet", "Pumice Flat – Ash Creek", "adit – Ash Creek"] {
    tab.click("Rule out {link}")
  }

  for site in ["Observatory", "écho", "Deer Lick"] { toggle(tab, site, takes_radio) }
  expect listed(tab)
    == ["Deer Lick", "écho", "Observatory"].map(site => "Any new link to {site}")
      + ["adit – Ash Creek", "Pumice Flat – Ash Creek", "Raven Crag – Inlet"]
}

test "a tab that missed another's ruling can't try that link, or save over the ruling" {
  tab = open_tab("/")
  tab.click("Suggestions")
  run_elsewhere(tab, "Suggestions/Rule out Raven Crag – Inlet")
  tab.click("Try Raven Crag – Inlet")
  expect tab.is_visible("That link is ruled out.") and tab.count(css(".hairline.trial")) == 0
  tab.click("Rule out Pumice Flat – Ash Creek")
  expect listed(tab) == ["Pumice Flat – Ash Creek", "Raven Crag – Inlet"]
}

test "on a phone, a finger can untick, rule out, show more and allow" {
  tab = open_on_phone()
  for target in [name("Inlet"), "Passes data on", takes_radio, "Suggestions", "Show more"] {
    tab.tap(target)
  }

  link = suggested(tab)[12]
  tab.tap("Rule out {link}")
  expect listed(tab) == ["Any new link to Inlet", link] and bold(tab) == ["Sawmill", "Ferry Hill"]
  expect not tab.overflows_horizontally(css("html"))
  for entry in listed(tab) {
    wait(1s)  // A button that has just come under the finger ignores a second tap.
    tab.tap("Allow {entry}")
  }

  expect tab.is_checked(takes_radio) and not tab.is_visible("Ruled out")
}

test "the keyboard keeps its place when the button that it pressed has gone" {
  tab = open_tab("/")
  for button in ["Suggestions", "Rule out Raven Crag – Inlet"] { tab.press_in(button, "enter") }
  for key in ["enter", "tab"] { tab.press(key) }
  expect tab.is_focused("Try Windy Gap – Ash Creek") and listed(tab).size == 1
  tab.press("enter")
  tab.press_in("Rule out the trial link", "enter")
  tab.press("tab")
  expect tab.is_focused("Draw a trial link")
  tab.press_in("Allow Windy Gap – Ash Creek", "enter")
  tab.press("tab")
  expect tab.is_focused("Allow Raven Crag – Inlet")

  tab.focus("Show more")
  for _ in 0..11 { tab.press("enter") }
  tab.press("tab")
  expect tab.is_focused("Try {suggested(tab)[103]}")
}
