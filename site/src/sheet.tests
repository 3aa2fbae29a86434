import test_tabs { css, open_tab }
import ./diagram { Area, AreaId, Diagram, Point, Role, Site }
import ./links { Link, SiteId }
import ./model
import ./network { Network }
import ./page_helpers { bold, ends_of, name, store_network, text_of }
import ./sample { sample }

with test_tabs

test "each name is where it was put, and each hairline runs between its own two names" {
  tab = open_tab("/")
  drawn = sample().diagram
  for _, site in drawn.sites {
    expect tab.attribute(name(site.name), "transform") == "translate({site.at.x} {site.at.y})"
  }

  for link in drawn.links {
    (x1, y1, x2, y2) = ends_of(tab, "[aria-label='{model.name(drawn, :link(link))}'] .ink")
    nearest = [(x1, y1), (x2, y2)].filter_map(((x, y)) => {
      point = Point { x: x.to_int_clamped(0, sheet_width), y: y.to_int_clamped(0, sheet_height) }
      drawn.sites.keys().min_by(id => drawn.sites[id].at.squared_distance(point))
    })

    expect nearest == [link.low, link.high]
  }
}

// A chain of 50 relays, each of which has one station.
fn long_valley() -> Diagram {
  corner = Point { x: 0, y: 0 }
  var valley = Diagram("Center", corner)
  valley.apply(:add_area(AreaId(0), Area { name: "Valley", needed: 40, at: corner }))
  for n in 1..=100 {
    role: Role = if n <= 50 { :relay } else { :station(AreaId(0)) }
    at = Point { x: 50 + n % 10 * 100, y: 40 + n / 10 * 60 }
    valley.apply(:add_site(SiteId(n), Site { name: "Site {n}", role, at }))
    valley.apply(:add_link(Link {
      low: SiteId(if n <= 50 { n - 1 } else { n - 50 }),
      high: SiteId(n),
    }))
  }

  valley
}

test "a sheet that's full of names still gets the right answers" {
  set_time_limit(120s)
  tab = open_tab("/")
  store_network(tab, Network(long_valley()))
  expect bold(tab) == List.filled_by(40, n => "Site {n + 1}")
  tab.click("Suggestions")
  tab.click(css("#suggestions li:first-child [aria-label^=Try]"))
  expect text_of(tab, ".headline")
    == "Once the trial link is built, every area can survive any single failure."
}
