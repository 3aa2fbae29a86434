// The list of new links that can't be built.
import locale
import ./changes
import ./diagram { Diagram, Edit }
import ./rows
import ./state
import ./wording { link_name }

data Ruling { key allow: Edit, text: Text }

pub view RuledOut() {
  live all = rulings(state.diagram)

  if @all.is_empty() { return }
  <section id="ruled-out">
    <h2>"Ruled out"</h2>
    <ul>
      for at, ruling in @all {
        <li tabindex="-1">
          <span>{ruling.text}</span>
          <button
            class="link"
            aria-label="Allow {ruling.text}"
            on.click={
              changes.apply([ruling.allow])
              rows.focus("ruled-out", at, @all.size)
            }
          >
            "Allow"
          </button>
        </li>
      }
    </ul>
  </section>
}

fn rulings(diagram: Diagram) -> List<Ruling> {
  var sites = diagram.ruled_out_sites.map(id => Ruling {
    allow: :set_takes_radio(id, true),
    text: "Any new link to {diagram.sites[id].name}",
  })

  var pairs = diagram.ruled_out_pairs.map(link => Ruling {
    allow: :allow_pair(link),
    text: link_name(diagram, link),
  })

  locale.sort_by(edit sites, ruling => ruling.text)
  locale.sort_by(edit pairs, ruling => ruling.text)
  sites + pairs
}
