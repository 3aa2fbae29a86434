import ./sample { link_named, sample, site_named }
import ./small_networks { random_network }

test "restoring a relay keeps the edits made meanwhile, even to its own name and links" {
  var network = sample(), never_struck = sample()
  sawmill = site_named(network.diagram, "Sawmill")
  edits: List<Edit> = [
    :rename_site(sawmill, "New Mill"),
    :remove_link(link_named(network.diagram, "Sawmill", "Inlet")),
    :add_link(link_named(network.diagram, "Sawmill", "Quarry")),
    :remove_site(site_named(network.diagram, "Windy Gap")),
  ]

  network.strike(:site(sawmill))
  for change in edits {
    network.apply(change)
    never_struck.apply(change)
  }

  expect network.struck.keys() == [:site(sawmill)]
  network.restore(:site(sawmill))
  expect network == never_struck
}

test "a link that's struck out, removed and drawn again works" {
  var network = sample()
  link = link_named(network.diagram, "Sawmill", "Inlet")
  network.strike(:link(link))
  network.apply(:remove_link(link))
  network.apply(:add_link(link))
  expect network.struck.is_empty()
}

test "the center can't be struck out" {
  var network = sample()
  network.strike(:site(center))
  expect network == sample()
}

test "a saved network reads back, with its trial link and its failures" (seed: Int) {
  network = random_network(seed)
  expect json.try_decode<Network>(json.encode(network)) == network
}
