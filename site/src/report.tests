import ./sample { sample, site_named }

// What's said of one of the sample's sites, while these are struck out.
fn about(name: Str, struck: [Str]) -> Text {
  diagram = sample().diagram
  parts = struck.map(other => Part.site(site_named(diagram, other)))
  about_site(diagram, parts, site_named(diagram, name))
}

test "a loss silences the stations whose other path is out, but not those that are silent already" {
  expect about("Signal Peak", []) == "Losing it would silence Ash Creek."
  expect about("Signal Peak", ["Quarry"])
    == "Losing it would silence Ash Creek, Scarp, Tamarack, Sag Pond and Deer Lick."
  expect about("High Camp", ["North Rim"]) == "Losing it would silence no station."
  expect about("High Camp", ["Sawmill"]) == "It has no working path to the center."
}

test "restoring one part brings back nothing that another still cuts off" {
  expect about("Sawmill", ["Sawmill", "Windy Gap"])
    == "Restoring it would bring back Fumarole, Obsidian and North Rim."
  expect about("Windy Gap", ["Sawmill", "Windy Gap"]) == "Restoring it would bring back no station."
  expect about("Scarp", ["Scarp"]) == "Restoring it would bring back Scarp."
}

test "a station beside the center reports straight to it, and the center has no route" {
  expect about("Spillway", []) == "It reports straight to the center."
  expect about("Observatory", [])
    == "The recording center. A station counts only if its data gets here."
}
