// The proofs stop where the views begin. These tests open generated networks, read back the sheet
// and the margin, and compare them with the plain model.
import test_tabs { BrowserTab, css, open_tab }
import ./diagram { Diagram }
import ./model
import ./network { Part }
import ./page_helpers { name, store_network, text_of }
import ./small_networks { random_network }
import ./wording { listed }

with test_tabs

const network_count = 120

fn on_generated_networks<E>(check: fn(BrowserTab, Diagram, [Part]) fails E) {
  tab = open_tab("/")
  for seed in 0..network_count {
    network = random_network(seed)
    store_network(tab, network)
    check(tab, network.diagram, network.struck.keys())
  }
}

fn classes(tab: BrowserTab, label: Str) -> List<Text> {
  attribute = tab.attribute(name(label), "class") else panic("{label} has no class")
  attribute.words().list().map(word => "{word}")
}

// Otherwise the comparisons below could pass for want of anything to compare.
test "each look is on show in several of the generated networks, and missing from several" {
  set_time_limit(120s)
  looks = [
    ".weak", ".weak .caption", ".weak.struck", ".weak.faded", ".station.faded",
    ".station.struck", ".hairline.struck", ".hairline.trial", ".area.short", "#weak-others",
    ".caveat",
  ]

  var seen = List.filled(looks.size, 0)
  on_generated_networks((tab, _, _) => {
    for at, look in looks { seen[at] += tab.count(css(".page:has({look})")) }
  })

  expect seen.all(count => 3 <= count <= network_count - 3)
}

test "each name is bold, faded or struck exactly when it should be" {
  set_time_limit(120s)
  on_generated_networks((tab, diagram, struck) => {
    heard = model.heard(diagram, struck)
    for id, site in diagram.sites {
      is_weak_alone = site.role == :relay and model.is_weak(diagram, [], :site(id))
      is_weak_now = site.role == :relay and model.is_weak(diagram, struck, :site(id))
      drawn = classes(tab, site.name)
      expect drawn.has("weak") == (is_weak_alone or is_weak_now)
      expect drawn.has("struck") == struck.has(:site(id))
      expect drawn.has("faded") == not (heard.has(id) or struck.has(:site(id)))
      expect text_of(tab, "[aria-label='{site.name}'] .caption") == match site.role {
        :center => "recording center"
        :station(area) if diagram.end_only.has(id) => "{diagram.areas[area].name}, end only"
        :station(area) => "{diagram.areas[area].name}"
        :relay => if is_weak_now and not is_weak_alone { "if it fails too" } else { "" }
      }

      spoken = [("struck", "struck out"), ("faded", "cut off"), ("weak", "weak relay")]
      expect tab.attribute(name(site.name), "aria-description")
        == (spoken.first_where(((look, _)) => drawn.has(look))?.1 else "working")
    }
  })
}

test "each hairline is faded, struck or on trial exactly when it should be" {
  set_time_limit(120s)
  on_generated_networks((tab, diagram, struck) => {
    heard = model.heard(diagram, struck)
    expect tab.count(css(".hairline")) == model.all_links(diagram).size
    for link in model.all_links(diagram) {
      drawn = classes(tab, model.name(diagram, :link(link)))
      is_idle = not heard.has(link.low) or not heard.has(link.high)
      expect drawn.has("trial") == (diagram.trial == link)
      expect drawn.has("struck") == struck.has(:link(link))
      expect drawn.has("faded") == (is_idle and not struck.has(:link(link)))
    }
  })
}

test "each area shows its count and its silent stations, and whether it's short" {
  set_time_limit(120s)
  on_generated_networks((tab, diagram, struck) => {
    heard = model.heard(diagram, struck)
    short = model.short_areas(diagram, struck).map(id => "{diagram.areas[id].name}")
    expect tab.texts(css(".area.short .name")) == short
    expect tab.texts(css("#areas .short .area-name")) == short
    expect tab.texts(css("#areas li:has(.caveat) .area-name"))
      == model.short_areas(diagram, []).map(id => "{diagram.areas[id].name}")
    expect tab.count(css(".headline.short")) == min(short.size, 1)
    for row, id in diagram.areas.keys() {
      (count, needed) = (model.reporting(diagram, struck, id), diagram.areas[id].needed)
      figure = if count == 0 { "none" } else if count < needed { "only {count}" } else { "{count}" }
      expect tab.texts(css(".area .caption"))[row] == "{figure} reporting, needs {needed}"

      stations = diagram.sites.filter((_, site) => site.role == :station(id))
      silent = stations.filter((site, _) => not heard.has(site)).map((_, site) => "{site.name}")
      ending = if silent.is_empty() { "" } else { " Silent: {listed(silent)}." }
      expect tab.texts(css("#areas .detail"))[row]
        == "{count} of {stations.size} reporting.{ending}"
    }
  })
}

test "the margin lists each struck part, and each working part that's weak" {
  set_time_limit(120s)
  on_generated_networks((tab, diagram, struck) => {
    expect tab.texts(css("#struck-out s")) == struck.map(part => model.name(diagram, part))
    for part in model.parts(diagram) {
      is_weak = model.is_weak(diagram, [], part) or model.is_weak(diagram, struck, part)
      is_relay = part is :site(id) and diagram.sites[id].role == :relay
      is_listed = is_weak and not struck.has(part)
      button = "[aria-label='Strike out {model.name(diagram, part)}']"
      expect tab.count(css("#weak-relays {button}")) == Int(is_listed and is_relay)
      expect tab.count(css("section:has(#weak-others {button})")) == Int(is_listed and not is_relay)
    }
  })
}

test "the headline names the short areas, and gives the all clear only when it's true" {
  set_time_limit(120s)
  var plain = 0, on_trial = 0
  on_generated_networks((tab, diagram, struck) => {
    headline = text_of(tab, ".headline")
    short = model.short_areas(diagram, struck).map(id => "{diagram.areas[id].name}")
    is_safe = struck.is_empty() and model.survives_any_failure(diagram)
    is_safe_as_built = struck.is_empty() and model.survives_as_built(diagram)
    needs_trial = is_safe and not is_safe_as_built
    expect (headline == "Every area can survive any single failure.") == is_safe_as_built
    expect (headline == "Once the trial link is built, every area can survive any single failure.")
      == needs_trial
    expect tab.is_visible("This supposes that the recording center keeps working.") == is_safe
    expect (headline == "Too few stations are reporting from {listed(short)}.") == (short.size > 0)
    plain += Int(is_safe_as_built)
    on_trial += Int(needs_trial)
  })

  expect plain >= 3 and on_trial >= 1
}

test "the headline names two or three weak relays, in the order of their list" {
  set_time_limit(120s)
  var counts = Set<Int>()
  on_generated_networks((tab, diagram, struck) => {
    names = tab.texts(css("#weak-relays .part"))
    if names.size < 2 or names.size > 3 { return }
    if not struck.is_empty() or not model.short_areas(diagram, []).is_empty() { return }
    expect text_of(tab, ".headline")
      == "Losing {listed(names, "or")} would leave an area with too few stations."
    counts.add(names.size)
  })

  expect counts.size == 2
}

test "the trial link is judged with nothing struck out, and called a cure only if it is one" {
  set_time_limit(120s)
  var openings = Set<Text>()
  on_generated_networks((tab, diagram, _) => {
    link = diagram.trial else return
    without = [Part.link(link)]
    revives = model.short_areas(diagram, without) != model.short_areas(diagram, [])
    cures = model.parts(diagram).any(part => {
      model.dropped_by(diagram, without, part)
        .any(area => not model.short_areas(diagram, [part]).has(area))
    })

    opening = match (revives or cures, model.survives_any_failure(diagram)) {
      (true, true) => "The weakness is gone."
      (true, false) => "It helps."
      (false, true) => "There's no weakness for it to mend."
      (false, false) => "It's no help there."
    }

    verdict = text_of(tab, ".verdict")
    expect verdict.starts_with(opening)
    expect verdict.contains("Still short") == not model.short_areas(diagram, []).is_empty()
    expect verdict.contains("Still weak")
      == model.parts(diagram).any(part => model.is_weak(diagram, [], part))
    openings.add(opening)
  })

  expect openings.size == 4
}

// Failures that are drawn at random seldom leave the link anything to bring back.
fn strike_what_the_trial_link_bypasses(
  tab: BrowserTab,
  diagram: Diagram,
  struck: [Part],
) -> List<Part> {
  part = model.parts(diagram).first_where(it => {
    not struck.has(it)
      and model.short_areas(diagram, struck + [it])
        != model.short_areas(diagram, struck + [it] + model.unbuilt(diagram))
  }) else return []

  tab.click(css(".strike-tool"))
  tab.press_in(name(model.name(diagram, part)), "enter")
  [part]
}

test "an area is said to be brought back exactly when it has enough only with the trial link" {
  set_time_limit(120s)
  var first_words = Set<Text>()
  on_generated_networks((tab, diagram, struck_at_random) => {
    struck = struck_at_random + strike_what_the_trial_link_bypasses(tab, diagram, struck_at_random)
    short = model.short_areas(diagram, struck)
    back =
      model.short_areas(diagram, struck + model.unbuilt(diagram)).filter(id => not short.has(id))
    brings = "It brings back {listed(back.map(id => "{diagram.areas[id].name}"))}."
    still = "Still short: {listed(short.map(id => "{diagram.areas[id].name}"))}."
    said = text_of(tab, ".as-struck")
    expect said == match (back.is_empty(), short.is_empty()) {
      _ if diagram.trial is none or struck.is_empty() => ""
      (true, true) => "Every area has enough without it."
      (true, false) => still
      (false, true) => brings
      (false, false) => "{brings} {still}"
    }

    first_words.add(said.cut(' ').0)
  })

  expect first_words.size == 4
}
