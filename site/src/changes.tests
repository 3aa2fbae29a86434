// Changes that are made while another tab is making its own.
import test_tabs { BrowserTab, css, open_tab }
import ./page_helpers {
  bold, click_at, faded, miss, name, open_on_laptop, pull, run, run_elsewhere, saved_text, text_of,
}

with test_tabs

test "two tabs build on each other's work, and neither can undo the other's" {
  (first, second) = (open_tab("/"), open_tab("/"))
  first.click("Need more in Larch Fault")
  second.click("Need fewer in Mirror Lake")
  expect text_of(first, "output") == "3 | 4 | 2" and text_of(second, "output") == "3 | 4 | 2"
  expect first.is_disabled("Undo")
}

test "restoring a relay keeps what another tab did meanwhile" {
  (first, second) = (open_tab("/"), open_tab("/"))
  first.click("Strike out Sawmill")
  second.press_in(name("Sawmill"), "enter")
  second.type("Name", "Mill")
  first.click("Restore Mill")
  second.type("Name", "New Mill")
  for tab in [first, second] { expect bold(tab) == ["New Mill"] and faded(tab) == [] }
}

// This tab has a step to undo and one to redo, and misses Larch Fault's number going up to 4.
fn tab_that_missed_an_edit() -> BrowserTab {
  tab = open_tab("/")
  run(tab, "Sawmill/Need more in Mirror Lake/Need more in Mirror Lake/Undo")
  run_elsewhere(tab, "Need more in Larch Fault")
  tab
}

test "a tab that missed another's edit doesn't save over it" {
  tab = tab_that_missed_an_edit()
  run(tab, each("Need fewer in Mirror Lake", "Strike out Sawmill", "Undo", "Redo", "Name"))
  tab.reload()
  expect tab.texts(css("output"))[1] == "4"
}

test "undoing a blank sheet brings back an edit that this tab had missed" {
  tab = tab_that_missed_an_edit()
  for button in ["Network", "Start a blank sheet", "Replace it", "Undo"] { tab.click(button) }
  expect text_of(tab, "output") == "3 | 4 | 4"
}

test "a tab that still shows the sample asks before it replaces work that it missed" {
  tab = open_tab("/")
  run_elsewhere(tab, "Need more in Larch Fault")
  for button in ["Network", "Start a blank sheet", "Keep it"] { tab.click(button) }
  expect text_of(tab, "output") == "3 | 4 | 3"
}

test "a name that another tab removes in the middle of a drag stays removed" {
  (first, second) = (open_tab("/"), open_tab("/"))
  first.click(each("Select", "Link"))
  pull(first, "Windy Gap", :on_sheet(565.0, 385.0))
  second.press_in(name("Windy Gap"), "enter")
  second.click("Remove")
  first.pointer_up()
  expect first.count(css(".relay")) == 7 and first.count(css(".hairline")) == 26
}

fn add(tab: BrowserTab, tool: Str, typed: Str) {
  for button in [tool, "Put it anywhere"] { tab.click(button) }
  tab.type("Name", typed)
}

test "adding a relay doesn't rename one that this tab had missed" {
  tab = open_tab("/")
  miss(tab, other => add(other, "+ Relay", "Theirs"))
  add(tab, "+ Relay", "Mine")
  expect text_of(tab, ".relay.faded .name") == "Theirs | Mine"
}

test "an addition comes out the same, whether or not the tab heard the change before it" {
  set_time_limit(120s)
  missed = each("+ Station", "+ Relay", "+ Area", "Start a blank sheet")
  tool = each("+ Station", "+ Relay", "+ Area")
  tab = open_tab("/")
  other = miss(tab, it => {
    if missed.starts_with("+") { add(it, missed, "Theirs") } else { run(it, "Network/{missed}") }
  })

  for either in [tab, other] { add(either, tool, "Mine") }
  expect saved_text(tab) == saved_text(other)
}

test "Strike out and Restore do as they say, even if this tab missed another doing the same" {
  tab = open_on_laptop()
  for (button, struck) in [("Strike out Sawmill", "Sawmill"), ("Restore Sawmill", "")] {
    run_elsewhere(tab, button)
    tab.click(button)
    expect text_of(tab, ".struck .name") == struck and text_of(tab, "#struck-out s") == struck
    expect tab.is_disabled("Undo")
  }
}

test "a click on white space, or Delete with nothing selected, shows what this tab had missed" {
  tab = open_on_laptop()
  run_elsewhere(tab, "Need more in Larch Fault")
  expect text_of(tab, "output") == "3 | 3 | 3"
  if each("click", "delete") == "click" { click_at(tab, 620.0, 80.0) } else { tab.press("delete") }
  expect text_of(tab, "output") == "3 | 4 | 3" and tab.is_disabled("Undo")
}
