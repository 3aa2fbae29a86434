// The notes on the spare radio: where it's being tried, and whether that helps.
import ./changes
import ./labels
import ./links { Link }
import ./report
import ./rows
import ./state
import ./suggestions { best, suggest }
import ./tools
import ./trial { AsStruck, Verdict }
import ./wording { link_name }

pub view SpareRadio() {
  var shows_suggestions = false

  <section id="radio" tabindex="-1">
    <h2>"The spare radio"</h2>
    if state.diagram.trial is some(link) {
      <Trial link={link}/>
    } else {
      <p class="detail">
        "There's one spare, and it makes one new link. Where should it go before the roads close?"
      </p>
    }
    <div class="choices">
      if state.diagram.trial is some(link) {
        <button class="link" on.click={changes.apply([:add_link(link)])}>
          "Make it permanent"
        </button>
        <button class="link" on.click={changes.apply([:discard_trial])}>"Take it away"</button>
      } else {
        <button class="link" on.click={tools.choose(:trial)}>"Draw a trial link"</button>
      }
      <button
        class="link"
        aria-expanded={@shows_suggestions}
        on.click={@shows_suggestions = not @shows_suggestions}
      >
        "Suggestions"
      </button>
    </div>
    if @shows_suggestions { <Suggestions/> }
  </section>
}

view Trial(link: Link) {
  <div>
    <div class="entry">
      <p class="trial-name">{link_name(state.diagram, link)}</p>
      <button
        class="link"
        aria-label="Rule out the trial link"
        on.click={changes.apply([:rule_out_pair(link)])}
      >
        "Rule out"
      </button>
    </div>
    <div role="status">
      if not state.struck.is_empty() {
        <h3>"As struck out"</h3>
        <p class="as-struck">
          {report.verdict_as_struck(state.diagram, AsStruck(state.diagram, state.struck))}
        </p>
        <h3>"With nothing struck out"</h3>
      }
      <p class="verdict">
        {report.verdict(state.diagram, Verdict(state.diagram), state.weak_points.alone)}
      </p>
    </div>
  </div>
}

view Suggestions() {
  var shown = 3
  live found = suggest(state.diagram)
  live all = @found.allowed

  fn rule_out(link: Link, row: Int) {
    changes.apply([:rule_out_pair(link)])
    rows.focus("suggestions", row, @all.size)
  }

  fn show_more() {
    first_new = @shown
    @shown += 10
    if @shown >= @all.size { rows.focus("suggestions", first_new, @all.size) }
  }

  <p class="detail" id="search">{report.search(@all.size, @found.ruled_out)}</p>
  if not state.struck.is_empty() {
    <p class="detail">"These suppose that nothing is struck out."</p>
  }
  <ul id="suggestions">
    for at, suggestion in best(state.diagram, labels.middles, @all, @shown) {
      name = link_name(state.diagram, suggestion.link)
      <li tabindex="-1">
        <span><span class="link-name">{name}</span> <small>{report.gain(suggestion)}</small></span>
        <button
          class="link"
          aria-label="Try {name}"
          disabled={state.diagram.trial == suggestion.link}
          on.click={changes.apply([:try_link(suggestion.link)])}
        >
          "Try"
        </button>
        <button class="link" aria-label="Rule out {name}" on.click={rule_out(suggestion.link, at)}>
          "Rule out"
        </button>
      </li>
    }
  </ul>
  if @shown < @all.size {
    <div class="choices"><button class="link" on.click={show_more()}>"Show more"</button></div>
  }
}
