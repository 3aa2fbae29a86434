import test_tabs { css, open_tab }

with test_tabs

test "the page opens on the sample, with its one weak relay in bold" {
  tab = open_tab("/")
  expect tab.texts(css(".weak .name")) == ["Sawmill"]
  expect tab.count(css(".relay")) == 8 and tab.count(css(".station")) == 14
  expect tab.count(css(".hairline")) == 29
  expect tab.texts(css(".area .caption"))
    == ["5 reporting, needs 3", "5 reporting, needs 3", "4 reporting, needs 3"]
}
