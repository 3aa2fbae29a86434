import test_tabs { css, open_tab }
import ./steps

with test_tabs

test "the page opens on the sample, with its one weak relay in bold" {
  tab = open_tab("/")
  expect tab.texts(css(".weak .name")) == ["Sawmill"]
  expect tab.count(css(".relay")) == 8 and tab.count(css(".station")) == 14
  expect tab.count(css(".hairline")) == 29
  expect tab.texts(css(".area .caption"))
    == ["5 reporting, needs 3", "5 reporting, needs 3", "4 reporting, needs 3"]
}

test "the margin says what the weak relay's loss would do" {
  tab = open_tab("/")
  expect tab.texts(css(".headline"))
    == ["Losing Sawmill would leave Cinder Caldera with too few stations."]
  expect tab.texts(css("#weak-relays .detail"))
    == ["Its loss alone leaves Cinder Caldera with 1 of the 3 it needs."]
}

test "striking out the weak relay fades what's behind it, and restoring brings all of it back" {
  tab = open_tab("/")
  before = steps.showing(tab)
  tab.click("Strike out Sawmill")
  expect tab.texts(css(".struck .name")) == ["Sawmill"]
  expect tab.texts(css(".station.faded .name"))
    == ["Fumarole", "Obsidian", "North Rim", "Pumice Flat"]
  expect tab.texts(css(".relay.faded .name")) == ["High Camp", "Raven Crag", "Windy Gap"]
  expect tab.count(css(".hairline.faded")) == 12
  expect tab.texts(css(".area.short .caption")) == ["only 1 reporting, needs 3"]
  expect tab.texts(css(".headline")) == ["Too few stations are reporting from Cinder Caldera."]

  tab.click("Restore Sawmill")
  expect steps.showing(tab) == before and tab.count(css(".faded")) == 0
}

test "on a phone, the page fits and the weak relay is in view and large enough to tap" {
  tab = test_tabs.open_blank_tab()
  tab.resize(390, 800)
  tab.visit("/")
  sawmill = tab.bounding_box(steps.name("Sawmill"))
  expect sawmill.width > 44.0 and 0.0 < sawmill.x < 390.0 - sawmill.width
  tab.tap(steps.name("Sawmill"))
  expect tab.value("Name") == "Sawmill" and not tab.overflows_horizontally(css("html"))
}

test "clicking and typing at random breaks nothing" {
  set_time_limit(120s)
  open_tab("/").run_random_steps(80)
}

test "no control lies over the sheet when all of it is shown, whatever the window's shape" {
  tab = open_tab("/")
  for width in [320, 390, 800, 1000, 1366, 1920] {
    for height in [400, 768, 1200] {
      tab.resize(width, height)
      sheet = tab.bounding_box(css("#sheet"))
      expect tab.bounding_boxes(css("button")).filter(button => button.overlaps(sheet)) == []
    }
  }
}
