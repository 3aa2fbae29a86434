// Where a link that's being dragged may be let go.
import random
import test_tabs { BoundingBox, BrowserTab, css, wait }
import ./diagram { Point }
import ./links { SiteId }
import ./network { Network }
import ./page_helpers {
  Spot, bold, drag, drawn_at, is_inside, name, open_on_laptop, open_on_phone, store_network,
  text_of, window_box,
}
import ./small_networks { small_diagram }

with test_tabs

fn zoom_in(tab: BrowserTab) {
  tab.click("Zoom in")
  wait(1s)
}

// Where the middle of a site's words is in the window, or would be if the frame were larger.
fn words_of(tab: BrowserTab, site: Str) -> Spot {
  box = tab.bounding_box(css("#sheet [aria-label='{site}'] .name"))
  :in_window(box.x + box.width / 2.0, box.y + box.height / 2.0)
}

fn expect_no_change(tab: BrowserTab) {
  expect tab.count(css(".hairline")) == 29 and bold(tab) == ["Sawmill"]
  expect tab.is_disabled("Undo") and tab.count(css(".link-start, .unfinished")) == 0
}

test "a link that's dropped in the margin of a zoomed sheet joins nothing" {
  tab = open_on_laptop()
  zoom_in(tab)
  tab.click("Link")
  drag(tab, "Windy Gap", :in_window(1084.0, 414.0))
  expect_no_change(tab)
  drag(tab, "Windy Gap", words_of(tab, "Signal Peak"))
  expect tab.count(css(".hairline")) == 30 and tab.count(name("Windy Gap – Signal Peak")) == 1
}

test "nor does one that a finger drops below a phone's frame" {
  tab = open_on_phone()
  zoom_in(tab)
  tab.click("Link")
  drag(tab, "Windy Gap", words_of(tab, "Spillway"), by_finger: true)
  expect_no_change(tab)
  drag(tab, "Windy Gap", words_of(tab, "Sawmill"), by_finger: true)
  expect tab.is_visible("Those two are already linked.")
}

test "a name stops at the edge, and a trial link that's dropped beyond it leaves the last one" {
  tab = open_on_laptop()
  drag(tab, "Sag Pond", :on_sheet(1200.0, 375.0))
  expect drawn_at(tab, "Sag Pond") == (950.0, 375.0)
  for control in ["Suggestions", "Try Raven Crag – Inlet", "Trial link"] { tab.click(control) }
  words = tab.bounding_box(css("[aria-label='Sag Pond'] .name"))
  drag(tab, "Windy Gap", :in_window(1084.0, words.y + words.height / 2.0))
  expect text_of(tab, ".trial-name") == "Raven Crag – Inlet"
}

// Ten sites and no links. The center is in the middle, and four sites are against the edges.
fn scattered(edit rng: random.Rng) -> Network {
  var diagram = small_diagram([], 1)
  for n in 0..10 {
    (x, y) = (rng.below(1001), rng.below(701))
    at = [(450, 350), (0, y), (1000, y), (x, 0), (x, 700)].get(n) else (x, y)
    diagram.apply(:move_site(SiteId(n), Point { x: at.0, y: at.1 }))
  }

  Network(diagram)
}

test "a drag links to the name that's in view under the pointer, and otherwise to nothing" {
  set_time_limit(120s)
  (width, height, is_zoomed, by_finger) = each(
    (1900, 600, false, false),  // The frame is much wider than the sheet.
    (1366, 768, true, false),
    (390, 800, false, true),  // A phone starts out zoomed in.
  )

  tab = open_on_laptop()
  tab.resize(width, height)
  tab.reload()
  if is_zoomed { zoom_in(tab) }
  tab.click("Trial link")
  var rng = random.new(height)
  var network = scattered(edit rng)
  window = window_box(width, height)
  frame = tab.bounding_box(css("#frame"))
  sheet = tab.bounding_box(css("#sheet"))

  // Site 9 has the white space round it in the frame, and its words just outside.
  edge = (frame.x + frame.width - sheet.x) * 1000.0 / sheet.width
  network.apply(:move_site(SiteId(9), Point { x: (edge + 26.0).to_int_clamped(0, 1000), y: 300 }))
  store_network(tab, network)

  names = tab.texts(css("#sheet :is(.center, .relay, .station) .name"))
  targets = tab.bounding_boxes(css("#sheet :is(.center, .relay, .station) .target"))
  words = tab.bounding_boxes(css("#sheet :is(.center, .relay, .station) .name"))
  var trial = ""
  for target in targets[1..] {
    // These are just beyond it, on the sides away from the center, and then inside it.
    (x, y) = (target.x + target.width / 2.0, target.y + target.height / 2.0)
    beyond_x = if x < targets[0].x { target.x - 9.0 } else { target.x + target.width + 9.0 }
    beyond_y = if y < targets[0].y { target.y - 9.0 } else { target.y + target.height + 9.0 }
    for (across, down) in [(beyond_x, y), (x, beyond_y), (target.x + 3.0, y), (x, y)] {
      point = BoundingBox { x: across, y: down, width: 0.0, height: 0.0 }
      if not is_inside(point, window) { continue }
      if is_inside(point, frame)
          and targets.find_last_where(it => is_inside(point, it)) is some(end) {
        if end > 0 and words[end].overlaps(frame) { trial = "Center – {names[end]}" }
      }

      drag(tab, "Center", :in_window(across, down), by_finger: by_finger)
      expect text_of(tab, ".trial-name") == trial
    }
  }

  expect trial != ""
}
