// The list of watched areas, where each one's number is set.
import ./changes
import ./diagram { Area, AreaId, Quota }
import ./state
import ./wording { site_names }

pub view Areas() {
  <section id="areas">
    <h2>"To locate an earthquake"</h2>
    if state.diagram.areas.is_empty() {
      <p class="detail">"Add a station, and it will start one."</p>
    }
    <ul>
      for id, area in state.diagram.areas key id {
        <AreaRow id={id} area={area}/>
      }
    </ul>
  </section>
}

view AreaRow(id: AreaId, area: Area) {
  live stations = state.diagram.sites_with(:station(id))
  live silent = @stations.filter(station => not state.coverage.routes.has(station))

  <li class.short={state.coverage.short_areas.has(id)}>
    <span class="area-name">{area.name}</span>
    <span class="quota">
      "needs"
      <QuotaButton id={id} to={Quota.of(area.needed - 1)} aria-label="Need fewer in {area.name}">
        "−"
      </QuotaButton>
      <output>"{area.needed}"</output>
      <QuotaButton id={id} to={Quota.of(area.needed + 1)} aria-label="Need more in {area.name}">
        "+"
      </QuotaButton>
    </span>
    <p class="detail">
      "{state.coverage.reporting[id]} of {@stations.size} reporting."
      if not @silent.is_empty() {
        " Silent: " <i>{site_names(state.diagram, @silent)}</i> "."
      }
    </p>
    if state.short_at_best.has(id) {
      <p class="caveat">"It's short with everything working, so its weak points aren't shown."</p>
    }
  </li>
}

view QuotaButton(id: AreaId, to: Quota?, children: view(), ...button) {
  <button
    class="plain"
    disabled={to is none}
    on.click={changes.apply([:set_needed(id, to else return)])}
    ...
  >
    children()
  </button>
}
