// The notes in the margin that say what's weak, and what's struck out.
import ./changes
import ./report { Finding }
import ./state
import ./wording { part_name }

pub view HeadlineNote() {
  live headline = report.headline(state.diagram, state.struck, state.coverage, state.weak_points)

  <div class="lead" role="status">
    <p class="headline" class.short={not state.coverage.short_areas.is_empty()}>{@headline.text}</p>
    if @headline.proviso is some(proviso) { <p class="proviso">{proviso}</p> }
  </div>
}

pub view StruckOut() {
  if state.struck.is_empty() { return }
  <section id="struck-out">
    <h2>"Struck out"</h2>
    <ul>
      for part in state.struck key part {
        name = part_name(state.diagram, part)
        <li>
          <s>{name}</s>
          <button class="link" aria-label="Restore {name}" on.click={changes.toggle_strike(part)}>
            "Restore"
          </button>
        </li>
      }
    </ul>
  </section>
}

pub view WeakPointList() {
  live all = report.findings(state.diagram, state.struck, state.weak_points)
  live working = @all.filter(finding => not state.struck.has(finding.part))
  live relays = @working.filter(finding => is_relay(finding))
  live others = @working.filter(finding => not is_relay(finding))

  if @working.is_empty() { return }
  <section>
    <h2>"Weak points"</h2>
    if not @relays.is_empty() { <FindingList id="weak-relays" findings={@relays}/> }
    if not @others.is_empty() {
      <details open={@relays.is_empty()}>
        <summary aria-controls="weak-others">
          {@others.size.with_noun("station or link", "stations or links")}
        </summary>
      </details>
      <FindingList id="weak-others" findings={@others}/>
    }
  </section>
}

fn is_relay(finding: Finding) -> Bool {
  finding.part is :site(id) and state.weak_points.relays.has(id)
}

view FindingList(findings: [Finding], ...ul) {
  <ul ...>
    for finding in findings {
      <li>
        <span class="part">{finding.name}</span>
        <button
          class="link"
          aria-label="Strike out {finding.name}"
          on.click={changes.toggle_strike(finding.part)}
        >
          "Strike out"
        </button>
        <p class="detail">{finding.effect}</p>
      </li>
    }
  </ul>
}
