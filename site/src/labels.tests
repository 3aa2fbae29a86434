import test_tabs { css, open_tab }
import ./page_helpers { is_inside, store_network }
import ./small_networks { random_network }

with test_tabs

test "the caption of an area in the sheet's corner isn't cut off" {
  tab = open_tab("/")
  store_network(tab, random_network(3))
  expect is_inside(
    tab.bounding_box(css("[aria-label='Area 0'] .caption")),
    tab.bounding_box(css("#sheet")),
  )
}

// That room is what keeps a name on the sheet, and a hairline's end away from it.
test "every kind of name and caption fits the room that's kept for it" {
  tab = open_tab("/")
  for seed in 0..4 {
    store_network(tab, random_network(seed))
    expect tab.bounding_boxes(css("#sheet g:has(> .name)")).map(box => box.width.round())
      == tab.bounding_boxes(css("#sheet rect.target")).map(box => box.width.round())
  }
}
