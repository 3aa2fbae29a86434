import test_tabs { css, open_tab }
import ./page_helpers { bold, name, strike_out, text_of }

with test_tabs

test "each area names its silent stations, whether or not it's short" {
  tab = open_tab("/")
  strike_out(tab, "Sawmill")
  strike_out(tab, "Eagle Nest")
  expect text_of(tab, "#areas .short .area-name") == "Cinder Caldera"
  expect tab.texts(css("#areas .detail")) == [
    "1 of 5 reporting. Silent: Fumarole, Obsidian, North Rim and Pumice Flat.",
    "3 of 5 reporting. Silent: Scarp and Tamarack.",
    "4 of 4 reporting.",
  ]
}

test "asking more of an area makes more relays weak, until it's short outright" {
  tab = open_tab("/")
  tab.click("Need more in Larch Fault")
  expect bold(tab) == ["Sawmill", "Eagle Nest"]
  tab.click("Need more in Larch Fault")
  expect bold(tab) == ["Sawmill", "Eagle Nest", "Quarry"]
  expect text_of(tab, ".headline")
    == "Losing Sawmill, Eagle Nest or Quarry would leave an area with too few stations."
  tab.click("Need more in Larch Fault")
  expect text_of(tab, "output") == "3 | 6 | 3"
  expect text_of(tab, ".headline") == "Too few stations are reporting from Larch Fault."
}

test "an area needs at least one station" {
  tab = open_tab("/")
  for _ in 0..2 { tab.click("Need fewer in Cinder Caldera") }
  expect tab.is_disabled("Need fewer in Cinder Caldera") and bold(tab) == []
}

test "a relay that two areas depend on is listed once, with both" {
  tab = open_tab("/")
  tab.click(name("Ferry Hill – Boathouse"))
  tab.click("Remove")
  expect text_of(tab, ".headline")
    == "Losing Sawmill would leave Cinder Caldera and Mirror Lake with too few stations."
  expect text_of(tab, "#weak-relays .detail")
    == "Its loss alone leaves Cinder Caldera with 1 of the 3 it needs"
      + " and Mirror Lake with 2 of the 3 it needs."
  expect text_of(tab, "#weak-others .part") == ""
  tab.click("2 stations or links")
  expect text_of(tab, "#weak-others .part") == "Inlet | Sawmill – Inlet"
}

test "what a relay's loss alone would do doesn't depend on what's struck out" {
  tab = open_tab("/")
  strike_out(tab, "Ash Creek")
  expect text_of(tab, "#weak-relays .detail")
    == "Its loss alone leaves Cinder Caldera with 1 of the 3 it needs."
  strike_out(tab, "Sawmill")
  expect text_of(tab, ".area.short .caption") == "none reporting, needs 3"
}

test "an area that's short with everything working says that its weak points aren't shown" {
  tab = open_tab("/")
  for _ in 0..2 { tab.click("Need more in Larch Fault") }
  for _ in 0..3 { tab.click("Need more in Cinder Caldera") }
  expect bold(tab) == ["Eagle Nest", "Quarry"]
  expect text_of(tab, "li:has(.caveat) .area-name") == "Cinder Caldera"
  expect text_of(tab, ".caveat")
    == "It's short with everything working, so its weak points aren't shown."
}
