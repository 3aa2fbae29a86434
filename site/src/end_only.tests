// A station whose "Passes data on" is unticked, and what that does to the page's answers.
import test_tabs { css, open_tab }
import ./page_helpers { bold, draw, name, strike_out, suggested, text_of, toggle }

with test_tabs

test "a station that's end only still reports, but is no way round a failure" {
  tab = open_tab("/")
  toggle(tab, "Inlet", "Passes data on")
  expect text_of(tab, "[aria-label=Inlet] .caption") == "Mirror Lake, end only"
  expect text_of(tab, ".headline")
    == "Losing Sawmill or Ferry Hill would leave an area with too few stations."
  tab.click("Strike out Ferry Hill")
  expect text_of(tab, ".faded .name") == "Boathouse | Heron Bay"
  expect tab.texts(css("#areas .detail"))[2].starts_with("2 of 4 reporting.")

  tab.click("Passes data on")
  expect text_of(tab, "[aria-label=Inlet] .caption") == "Mirror Lake"
  expect tab.texts(css("#areas .detail"))[2].starts_with("3 of 4 reporting.")
  tab.click(name("Boathouse"))
  expect text_of(tab, ".about") == "It reports by way of Inlet, Sawmill and Signal Peak."
  tab.click("Restore Ferry Hill")
  expect bold(tab) == ["Sawmill"]
}

test "a trial link to a station that's end only carries just that station's data" {
  tab = open_tab("/")
  draw(tab, "Trial link", "Pumice Flat", "Ash Creek")
  toggle(tab, "Pumice Flat", "Passes data on")
  expect text_of(tab, ".verdict") == "It's no help there. Still weak: Sawmill."
  tab.click("Suggestions")
  expect text_of(tab, "#search").starts_with("90 links would help.")
  expect suggested(tab)
    == ["Raven Crag – Inlet", "Windy Gap – Ash Creek", "Windy Gap – Signal Peak"]
  strike_out(tab, "Sawmill")
  expect tab.texts(css("#areas .detail"))[0]
    == "2 of 5 reporting. Silent: Fumarole, Obsidian and North Rim."
  expect text_of(tab, ".relay.faded .name") == "High Camp | Raven Crag | Windy Gap"
}

test "only a station can be made end only, and the keyboard can do it and undo it" {
  tab = open_tab("/")
  for site in ["Observatory", "Sawmill", "Inlet"] {
    tab.press_in(name(site), "enter")
    expect tab.is_visible("Passes data on") == (site == "Inlet")
  }

  tab.press_in("Passes data on", "space")
  expect not tab.is_checked("Passes data on") and bold(tab) == ["Sawmill", "Ferry Hill"]
  tab.press("control+z")
  expect tab.is_checked("Passes data on") and tab.is_disabled("Undo")
}
