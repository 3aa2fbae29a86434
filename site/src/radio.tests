import test_tabs { BrowserTab, css, open_tab }
import ./page_helpers { bold, draw, faded, name, run, strike_out, suggested, text_of }

with test_tabs

test "a good trial link brings the stations back while the weak relay is still out" {
  tab = open_tab("/")
  tab.click("Strike out Sawmill")
  draw(tab, "Draw a trial link", "Pumice Flat", "Ash Creek")
  expect faded(tab) == []
  expect text_of(tab, ".headline") == "With Sawmill out, every area still has enough stations."
  expect text_of(tab, ".verdict")
    == "The weakness is gone. Cinder Caldera no longer depends on Sawmill."
  expect bold(tab) == ["High Camp", "Windy Gap", "Signal Peak", "Ferry Hill"]
  expect tab.texts(css(".weak .caption")) == List.filled(4, "if it fails too")

  tab.click("Take it away")
  expect faded(tab).size == 4 and bold(tab) == ["Sawmill", "Ferry Hill"]
  expect tab.count(css(".weak .caption")) == 1
}

test "a link inside the ring is no help" {
  tab = open_tab("/")
  draw(tab, "Trial link", "High Camp", "Sawmill")
  expect text_of(tab, ".trial-name") == "High Camp – Sawmill"
  expect text_of(tab, ".verdict") == "It's no help there. Still weak: Sawmill."
}

test "a link that mends one weakness doesn't hide another" {
  tab = open_tab("/")
  tab.click("Need more in Larch Fault")
  draw(tab, "Trial link", "Scarp", "Signal Peak")
  expect text_of(tab, ".verdict")
    == "It helps. Larch Fault no longer depends on Eagle Nest. Still weak: Sawmill."
}

test "once a link is permanent, there's nothing left for another to mend" {
  tab = open_tab("/")
  draw(tab, "Trial link", "Windy Gap", "Signal Peak")
  tab.click("Make it permanent")
  expect tab.count(css(".hairline")) == 30 and tab.count(css(".hairline.trial")) == 0
  draw(tab, "Trial link", "Scarp", "Signal Peak")
  expect text_of(tab, ".verdict") == "There's no weakness for it to mend."
}

test "a link that doesn't reach a short area isn't called a cure" {
  tab = open_tab("/")
  tab.click(name("Sawmill"))
  tab.click("Remove")
  draw(tab, "Trial link", "Boathouse", "Observatory")
  expect text_of(tab, ".verdict")
    == "It helps. Mirror Lake no longer depends on Ferry Hill or Ferry Hill – Boathouse."
      + " Still short: Cinder Caldera. Still weak: Boathouse."
  draw(tab, "Trial link", "High Camp", "Observatory")
  expect text_of(tab, ".verdict")
    == "It helps. It gives Cinder Caldera enough stations."
      + " Still weak: High Camp, Ferry Hill and 3 more."
}

test "the suggestions are the shortest links round Sawmill, and each can be tried" {
  tab = open_tab("/")
  tab.click("Suggestions")

  // Any of the 7 sites behind Sawmill can be linked to any of the 15 that aren't.
  expect text_of(tab, "#search").starts_with("105 links would help.")
  names = ["Pumice Flat – Ash Creek", "Raven Crag – Inlet", "Windy Gap – Ash Creek"]
  expect text_of(tab, "#suggestions small") == "ends 1 weakness | ends 1 weakness | ends 1 weakness"
  for at, link in names {
    expect tab.texts(css("#suggestions li"))[at].starts_with(link)
    tab.click("Try {link}")
    expect text_of(tab, ".trial-name") == link and bold(tab) == []
    expect names.filter(other => tab.is_disabled("Try {other}")) == [link]
  }

  tab.click("Make it permanent")
  expect text_of(tab, "#search") == "No single new link would improve on this."
}

test "when an area is short already, the suggestions bring it back first" {
  tab = open_tab("/")
  tab.click(name("Sawmill"))
  tab.click("Remove")
  tab.click("Suggestions")
  expect tab.texts(css("#suggestions small")) == List.filled(3, "brings back 1 area")
}

test "the all clear says whether it needs the trial link, and that it trusts the center" {
  proviso = "This supposes that the recording center keeps working."
  tab = open_tab("/")
  expect not tab.is_visible(proviso)
  draw(tab, "Trial link", "Windy Gap", "Signal Peak")
  expect tab.texts(css(".lead p"))
    == ["Once the trial link is built, every area can survive any single failure.", proviso]
  tab.click("Make it permanent")
  expect tab.texts(css(".lead p")) == ["Every area can survive any single failure.", proviso]
  draw(tab, "Trial link", "Scarp", "Tamarack")
  expect tab.texts(css(".lead p")) == ["Every area can survive any single failure.", proviso]
}

fn whole_verdict(tab: BrowserTab) -> Text { text_of(tab, "#radio [role=status] > *") }

test "while parts are struck out, the verdict has two labeled parts" {
  tab = open_tab("/")
  for relay in ["Windy Gap", "Raven Crag"] { strike_out(tab, relay) }
  draw(tab, "Trial link", "High Camp", "Sawmill")
  expect whole_verdict(tab)
    == "As struck out | It brings back Cinder Caldera."
      + " | With nothing struck out | It's no help there. Still weak: Sawmill."
  for relay in ["Windy Gap", "Raven Crag"] { tab.click("Restore {relay}") }
  expect whole_verdict(tab) == "It's no help there. Still weak: Sawmill."
}

test "the verdict's first part follows what's struck out, and its second doesn't" {
  tab = open_tab("/")
  draw(tab, "Trial link", "Windy Gap", "Signal Peak")
  tab.click(css(".strike-tool"))
  for (parts, as_struck) in [
    ("Old Mine", "Every area has enough without it."),
    ("Sawmill/Ferry Hill", "It brings back Cinder Caldera. Still short: Mirror Lake."),
    ("Windy Gap – Signal Peak", "Still short: Cinder Caldera and Mirror Lake."),
  ] {
    run(tab, parts)
    expect whole_verdict(tab)
      == "As struck out | {as_struck} | With nothing struck out"
        + " | The weakness is gone. Cinder Caldera no longer depends on Sawmill."
    expect tab.count(css("#areas .caveat")) == 0
  }
}

test "open suggestions say that they ignore what's struck out, and they do" {
  caveat = "These suppose that nothing is struck out."
  tab = open_tab("/")
  tab.click("Suggestions")
  before = text_of(tab, "#suggestions li")
  expect not tab.is_visible(caveat)
  tab.click("Strike out Sawmill")
  expect tab.is_visible(caveat) and text_of(tab, "#suggestions li") == before
  tab.click("Suggestions")
  expect not tab.is_visible(caveat)
}

test "ten more suggestions show at each press, until none is left or they're closed" {
  tab = open_tab("/")
  for button in ["Suggestions", "Show more"] { tab.click(button) }
  links = suggested(tab)
  expect links.size == 13
  expect [3, 7, 8, 12].map(at => links[at]) == [
    "Windy Gap – Signal Peak",
    "North Rim – Ash Creek",
    "Raven Crag – Boathouse",
    "Pumice Flat – Scarp",
  ]

  tab.click("Try Pumice Flat – Scarp")
  expect suggested(tab) == links
  for _ in 0..10 { tab.press_in("Show more", "enter") }
  expect Set.of(suggested(tab)).size == 105 and not tab.is_visible("Show more")
  for _ in 0..2 { tab.click("Suggestions") }
  expect suggested(tab) == links[..3] and tab.is_visible("Show more")
}

test "links that help as much and are as long go by their names, as they now are" {
  tab = open_tab("/")
  tab.press_in(name("Raven Crag"), "enter")
  tab.type("Name", "éperon")
  for button in ["Suggestions", "Show more"] { tab.click(button) }
  expect suggested(tab)[7..9] == ["éperon – Boathouse", "North Rim – Ash Creek"]
}
