// A name beside the sheet's edge is drawn further in than its saved place. Distances go by where
// it's drawn.
import test_tabs { BrowserTab, css }
import ./steps { drag_name, drawn_at, name, open_on_laptop, suggested, text_of }

with test_tabs

fn rename_and_drag(tab: BrowserTab, site: Str, new_name: Str, x: F64, y: F64) {
  tab.press_in(name(site), "enter")
  tab.type("Name", new_name)
  drag_name(tab, new_name, x, y)
}

test "a relay goes halfway to a long name that's in the corner" {
  vault = "Old Mine Upper Adit Vault"
  tab = open_on_laptop()
  rename_and_drag(tab, "Old Mine", vault, 1050.0, 750.0)
  ends = [(872.0, 671.0), (795.0, 505.0)]
  expect [drawn_at(tab, vault), drawn_at(tab, "Quarry")] == ends
  tab.press_in(name("Quarry – {vault}"), "enter")
  tab.click("Put a relay on it")
  expect drawn_at(tab, "Relay 1") == (833.0, 588.0)
  expect [drawn_at(tab, vault), drawn_at(tab, "Quarry")] == ends
}

test "a link to a long name that's at the edge is suggested by its length as drawn" {
  inlet = "Mirror Lake North Inlet"
  tab = open_on_laptop()
  rename_and_drag(tab, "Inlet", inlet, -30.0, 430.0)
  for _ in 0..2 {
    expect drawn_at(tab, inlet) == (115.0, 430.0)
    tab.click("Suggestions")
    expect text_of(tab, "#search").starts_with("105 links would help.")
    expect suggested(tab)
      == ["Pumice Flat – Ash Creek", "Raven Crag – {inlet}", "Windy Gap – Ash Creek"]
    tab.reload()
  }
}
