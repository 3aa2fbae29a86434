// A double click that adds something, and the name that's typed next. test/double_tap.mjs has taps.
import test_tabs { BrowserTab, css, wait }
import ./model
import ./page_helpers { bold, name, open_on_laptop, saved_text, text_of }
import ./sample { sample }

with test_tabs

const put_relay = "Put a relay on it"

// Types wherever the focus is.
fn type_on(tab: BrowserTab, text: Str) {
  for letter in text.chars {
    tab.press(if letter == ' ' { "space" } else { "{letter}" })
  }
}

test "after a double click on Put a relay on it, typing names the relay" {
  tab = open_on_laptop()
  tab.press_in(name("Quarry – Old Mine"), "enter")
  tab.double_click(put_relay)
  type_on(tab, "Big Hill")
  expect tab.count(css(".hairline")) == 30
  expect ["Quarry", "Old Mine"].all(end => tab.count(name("{end} – Big Hill")) == 1)
  expect tab.is_checked("Can take the spare radio")
  expect tab.count(css(".struck")) == 0 and bold(tab) == ["Sawmill"]
}

test "a double click doesn't remove the relay, though its Remove comes under the pointer" {
  tab = open_on_laptop()
  tab.press_in(name("Sawmill – Signal Peak"), "enter")
  tab.point_at(put_relay, 15.0, 7.0)
  tab.double_click(put_relay)
  expect tab.count(css(".hairline")) == 30
  expect ["Sawmill", "Signal Peak"].all(end => tab.count(name("{end} – Relay 1")) == 1)
  expect text_of(tab, ".selected .name") == "Relay 1"
}

test "after a double click on Put it anywhere, typing names the one new relay" {
  tab = open_on_laptop()
  tab.click("+ Relay")
  tab.double_click("Put it anywhere")
  type_on(tab, "Cold Spur")
  expect tab.count(css(".relay")) == 9 and text_of(tab, ".relay.selected .name") == "Cold Spur"
}

// Clicks a point of a button, which is `along` its width.
fn click(tab: BrowserTab, button: Str, along: F64, times: Int) {
  box = tab.bounding_box(button)
  tab.point_at(button, box.width * along, box.height / 2.0)
  if times == 1 { tab.click(button) } else { tab.double_click(button) }
}

// Types over the new name, and then undoes both steps. Returns all that showed and was saved.
fn name_and_undo(tab: BrowserTab) -> (Text, Text?) {
  tab.press("k")
  expect text_of(tab, ".selected .name") == "k"
  outcome = (tab.screen(), saved_text(tab))
  wait(1s)
  for _ in 0..2 { tab.press_in("Undo", "enter") }
  expect tab.is_disabled("Undo")
  outcome
}

test "a double click puts a relay on any link just as a single one does" {
  set_time_limit(180s)
  tab = open_on_laptop()
  diagram = sample().diagram
  for at, link in diagram.links.keys() {
    outcomes = [1, 2].map(times => {
      tab.press_in(name(model.name(diagram, :link(link))), "enter")
      click(tab, put_relay, [0.5, 0.1, 0.9][at % 3], times)
      name_and_undo(tab)
    })

    expect outcomes[0] == outcomes[1]
  }
}

test "a double click puts anything anywhere just as a single one does" {
  set_time_limit(120s)
  tab = open_on_laptop()
  for tool in ["+ Station", "+ Relay", "+ Area"] {
    for along in [0.1, 0.9] {
      outcomes = [1, 2].map(times => {
        tab.click(tool)
        click(tab, "Put it anywhere", along, times)
        name_and_undo(tab)
      })

      expect outcomes[0] == outcomes[1]
    }
  }
}

test "a double click on the sheet adds one thing too, with its name ready to type over" {
  tab = open_on_laptop()
  for tool in ["+ Station", "+ Relay", "+ Area"] {
    tab.click(tool)
    tab.point_at(css("#sheet"), 620.0, 80.0)
    tab.double_click(css("#sheet"))
    _ = name_and_undo(tab)
  }
}

test "a double click that's refused is refused once" {
  tab = open_on_laptop()
  tab.press_in(name("Quarry – Old Mine"), "enter")
  tab.press_in("Strike it out", "enter")
  click(tab, put_relay, 0.5, 2)
  expect tab.texts(css("[data-kind]")).size == 1 and tab.has_text(css("body"), "Restore it first.")
}

test "a deliberate click works afterwards, at once elsewhere and after a pause in the same place" {
  tab = open_on_laptop()
  tab.press_in(name("Quarry – Old Mine"), "enter")
  tab.double_click(put_relay)
  if each("elsewhere", "in the same place") == "elsewhere" {
    tab.click("Undo")
  } else {
    wait(1s)
    tab.pointer_down()
    tab.pointer_up()
  }

  expect tab.count(name("Relay 1")) == 0
}
