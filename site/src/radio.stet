// The notes on the spare radio: where it's being tried, and whether that helps.
import ./links { Link }
import ./report
import ./state
import ./tools
import ./trial { Verdict }
import ./wording { link_name }

pub view SpareRadio() {
  <section id="radio">
    <h2>"The spare radio"</h2>
    if state.diagram.trial is some(link) {
      <Trial link={link}/>
    } else {
      <p class="detail">
        "There's one spare, and it makes one new link. Where should it go before the roads close?"
      </p>
      <div class="choices">
        <button class="link" on.click={tools.choose(:trial)}>"Draw a trial link"</button>
      </div>
    }
  </section>
}

view Trial(link: Link) {
  <div>
    <p class="trial-name">{link_name(state.diagram, link)}</p>
    <p class="verdict" role="status">
      {report.verdict(state.diagram, Verdict(state.diagram), state.weak_points.alone)}
    </p>
  </div>
  <div class="choices">
    <button class="link" on.click={state.apply([:add_link(link)])}>"Make it permanent"</button>
    <button class="link" on.click={state.apply([:discard_trial])}>"Take it away"</button>
  </div>
}
