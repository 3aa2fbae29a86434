import test_tabs { BrowserTab, css, open_tab }
import ./page_helpers {
  bold, draw, faded, is_inside, name, open_at_size, open_on_laptop, showing, text_of, window_box,
}

with test_tabs

test "the page opens on the sample, with its one weak relay in bold" {
  tab = open_tab("/")
  expect tab.texts(css(".weak .name")) == ["Sawmill"]
  expect tab.count(css(".relay")) == 8 and tab.count(css(".station")) == 14
  expect tab.count(css(".hairline")) == 29
  expect tab.texts(css(".area .caption"))
    == ["5 reporting, needs 3", "5 reporting, needs 3", "4 reporting, needs 3"]
}

test "the margin says what the weak relay's loss would do" {
  tab = open_tab("/")
  expect tab.texts(css(".headline"))
    == ["Losing Sawmill would leave Cinder Caldera with too few stations."]
  expect tab.texts(css("#weak-relays .detail"))
    == ["Its loss alone leaves Cinder Caldera with 1 of the 3 it needs."]
}

test "striking out the weak relay fades what's behind it, and restoring brings all of it back" {
  tab = open_tab("/")
  before = showing(tab)
  tab.click("Strike out Sawmill")
  expect tab.texts(css(".struck .name")) == ["Sawmill"]
  expect tab.texts(css(".station.faded .name"))
    == ["Fumarole", "Obsidian", "North Rim", "Pumice Flat"]
  expect tab.texts(css(".relay.faded .name")) == ["High Camp", "Raven Crag", "Windy Gap"]
  expect tab.count(css(".hairline.faded")) == 12
  expect tab.texts(css(".area.short .caption")) == ["only 1 reporting, needs 3"]
  expect tab.texts(css(".headline")) == ["Too few stations are reporting from Cinder Caldera."]

  tab.click("Restore Sawmill")
  expect showing(tab) == before and tab.count(css(".faded")) == 0
}

test "README.md's example runs as it's shown there" {
  tab = open_on_laptop()
  expect bold(tab) == ["Sawmill"]
  expect text_of(tab, ".headline")
    == "Losing Sawmill would leave Cinder Caldera with too few stations."

  tab.click("Strike out Sawmill")
  expect faded(tab).size == 4 and tab.count(css(".relay.faded")) == 3
  expect text_of(tab, ".headline") == "Too few stations are reporting from Cinder Caldera."

  draw(tab, "Trial link", "Raven Crag", "Inlet")
  expect tab.count(css(".faded .name")) == 0
  expect text_of(tab, ".headline") == "With Sawmill out, every area still has enough stations."
  expect tab.texts(css(".as-struck, .verdict")) == [
    "It brings back Cinder Caldera.",
    "The weakness is gone. Cinder Caldera no longer depends on Sawmill.",
  ]

  tab.click("Restore Sawmill")
  expect bold(tab) == []
  expect text_of(tab, ".headline")
    == "Once the trial link is built, every area can survive any single failure."
}

test "on a phone, the page fits and the weak relay is in view and large enough to tap" {
  tab = test_tabs.open_blank_tab()
  tab.resize(390, 800)
  tab.visit("/")
  sawmill = tab.bounding_box(name("Sawmill"))
  expect sawmill.width > 44.0 and 0.0 < sawmill.x < 390.0 - sawmill.width
  tab.tap(name("Sawmill"))
  expect tab.value("Name") == "Sawmill" and not tab.overflows_horizontally(css("html"))
}

test "clicking and typing at random breaks nothing" {
  set_time_limit(120s)
  open_tab("/").run_random_steps(80)
}

test "no control lies over the sheet when all of it is shown, whatever the window's shape" {
  tab = open_tab("/")
  for width in [320, 390, 800, 1000, 1366, 1920] {
    for height in [400, 768, 1200] {
      tab.resize(width, height)
      sheet = tab.bounding_box(css("#sheet"))
      expect tab.bounding_boxes(css("button")).filter(button => button.overlaps(sheet)) == []
    }
  }
}

fn laptop_with_suggestions() -> BrowserTab {
  tab = open_on_laptop()
  tab.click("Suggestions")
  tab
}

test "at 1366 by 768, a failure, the verdict and three suggestions are in view together" {
  tab = laptop_with_suggestions()
  top_of_lists = tab.bounding_box(css("#areas")).y
  for button in ["Strike out Sawmill", "Try Pumice Flat – Ash Creek"] { tab.click(button) }
  expect tab.bounding_box(css("#areas")).y == top_of_lists  // Nothing had to be scrolled to.
  wanted = "#sheet, .headline, .as-struck, .verdict, #suggestions li, #struck-out button"
  boxes = tab.bounding_boxes(css(wanted))
  expect boxes.size == 8 and boxes.all(box => is_inside(box, window_box(1366, 768)))

  // The sheet's type shrinks with the sheet, which was this size before the margin was widened.
  sheet = tab.bounding_box(css("#sheet"))
  expect sheet.height >= 553.0 and sheet.width >= 790.0
}

test "the headline stays put while the margin scrolls, and never covers what has the focus" {
  tab = laptop_with_suggestions()
  headline = tab.bounding_box(css(".headline"))
  for _ in 0..3 { tab.click("Show more") }
  for button in ["Strike out Sawmill", "Suggestions", "Need more in Cinder Caldera"] {
    tab.focus(button)
    expect tab.bounding_box(css(".headline")) == headline
    box = tab.bounding_box(button)
    expect is_inside(box, window_box(1366, 768)) and box.y >= headline.y + headline.height
  }
}

test "an area's + stays put as the headline and the lists change" {
  tab = laptop_with_suggestions()
  (width, height) = each((1366, 768), (1280, 800))
  tab.resize(width, height)
  plus = tab.bounding_box("Need more in Larch Fault")
  tab.click("Try Pumice Flat – Ash Creek")
  for _ in 0..3 {
    expect tab.bounding_box("Need more in Larch Fault") == plus
    tab.click("Need more in Larch Fault")
  }
}

test "in a low window, the margin leaves the tools room for one row" {
  tab = open_at_size(970, 450)
  expect Set.of(tab.bounding_boxes(css(".tools button")).map(box => "{box.y}")).size == 1
}
