const here = Point { x: 0, y: 0 }
const valley = AreaId(0)
const relay = SiteId(1)
const station = SiteId(2)
const uplink = Link { low: center, high: relay }
const shortcut = Link { low: center, high: station }

// A station that reports through one relay.
fn chain() -> Diagram {
  var diagram = Diagram("Center", here)
  diagram.apply(:add_area(valley, Area { name: "Valley", needed: 1, at: here }))
  diagram.apply(:add_site(relay, Site { name: "Relay", role: :relay, at: here }))
  diagram.apply(:add_site(station, Site { name: "Station", role: :station(valley), at: here }))
  diagram.apply(:add_link(uplink))
  diagram.apply(:add_link(Link { low: relay, high: station }))
  diagram
}

test "edits that would spoil the diagram are refused" {
  var diagram = chain()
  expect diagram.apply(:remove_site(center)) fails Refusal.one_center
  expect diagram.apply(:remove_area(valley)) fails Refusal.area_in_use
  expect diagram.apply(:add_link(uplink)) fails Refusal.already_linked
  expect diagram.apply(:try_link(uplink)) fails Refusal.already_linked
  expect diagram.apply(:assign(relay, valley)) fails Refusal.not_a_station
  for id in [center, relay] {
    expect diagram.apply(:set_passes_on(id, false)) fails Refusal.always_passes
  }

  expect diagram.apply(:assign(station, AreaId(7))) fails Refusal.missing
  expect diagram == chain()
}

test "an edit that names something that's gone, or adds it twice, is told so" {
  var diagram = chain()
  (gone, gone_area) = (SiteId(7), AreaId(7))
  site = Site { name: "New", role: :relay, at: here }
  expect diagram.apply(:rename_site(gone, "New")) fails Refusal.missing
  expect diagram.apply(:set_needed(gone_area, 2)) fails Refusal.missing
  expect diagram.apply(:try_link(Link { low: relay, high: gone })) fails Refusal.missing
  stray = Site { ..site, role: :station(gone_area) }
  expect diagram.apply(:add_site(gone, stray)) fails Refusal.missing
  expect diagram.apply(:add_site(gone, Site { ..site, role: :center })) fails Refusal.one_center
  expect diagram.apply(:add_site(relay, site)) fails Refusal.taken
  expect diagram.apply(:add_area(valley, chain().areas[valley])) fails Refusal.taken
}

test "the trial link outlasts a link that's added and a site that's removed elsewhere" {
  var diagram = chain()
  diagram.apply(:try_link(shortcut))
  for change in [Edit.remove_link(uplink), :add_link(uplink), :remove_site(relay)] {
    diagram.apply(change)
    expect diagram.trial == shortcut
  }
}

test "a site takes its links and its trial link with it" {
  var diagram = chain()
  diagram.apply(:try_link(shortcut))
  diagram.apply(:remove_site(station))
  expect diagram.links_and_trial() == [uplink]
  diagram.apply(:remove_area(valley))
  expect diagram.areas.is_empty()
}

test "a trial link that's kept becomes an ordinary one" {
  var diagram = chain()
  diagram.apply(:try_link(shortcut))
  diagram.apply(:add_link(shortcut))
  expect diagram.trial is none and diagram.links.has(shortcut)
}

test "a saved diagram reads back, unless a link has a loose end" {
  saved = json.encode(chain())
  expect json.try_decode<Diagram>(saved) == chain()
  expect json.try_decode<Diagram>(saved.replace(`"high":2`, `"high":9`)) is none
}

test "ruling out the trial link takes it away, by either means, and it can't be tried again" {
  var diagram = chain()
  diagram.apply(:try_link(shortcut))
  diagram.apply(:set_takes_radio(relay, false))
  expect diagram.trial == shortcut
  diagram.apply(
    each(
      Edit.rule_out_pair(shortcut),
      :set_takes_radio(center, false),
      :set_takes_radio(station, false),
    )
  )
  expect diagram.trial is none and diagram.links == chain().links
  expect diagram.apply(:try_link(shortcut)) fails Refusal.ruled_out
}

test "a link that's built isn't called ruled out, whatever its sites' boxes say" {
  var diagram = chain()
  diagram.apply(:set_takes_radio(relay, false))
  expect diagram.apply(:try_link(uplink)) fails Refusal.already_linked
  expect diagram.apply(:rule_out_pair(uplink)) fails Refusal.already_linked
}

test "building a link ends its pair's ruling for good, and leaves its sites' alone" {
  var diagram = chain()
  for change in [
    Edit.rule_out_pair(shortcut),
    :set_takes_radio(station, false),
    :add_link(shortcut),
    :remove_link(shortcut),
  ] {
    diagram.apply(change)
  }

  expect diagram.ruled_out_pairs.is_empty() and diagram.ruled_out_sites.keys() == [station]
}

test "a relay goes only on a link that's built, and only under an id that's free" {
  var diagram = chain()
  expect diagram.apply(:put_relay_on(shortcut, SiteId(3), "New", here)) fails Refusal.missing
  for id in [center, relay, station] {
    expect diagram.apply(:put_relay_on(uplink, id, "New", here)) fails Refusal.taken
  }

  expect diagram == chain()
  diagram.apply(:try_link(shortcut))
  expect diagram.apply(:put_relay_on(shortcut, SiteId(3), "New", here)) fails Refusal.not_built
  expect diagram.trial == shortcut and diagram.without_trial() == chain()
}
