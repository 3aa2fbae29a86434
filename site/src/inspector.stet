// The strip below the sheet, which describes and edits whatever is selected.
import unicode
import ./changes
import ./diagram { Area, AreaId, Edit, Name, Site, longest_name }
import ./double_press { AddButton }
import ./history
import ./links { Link, SiteId, center }
import ./network { Part }
import ./report
import ./state
import ./things { Thing }
import ./tools
import ./wording

pub view Inspector(thing: Thing) {
  match thing {
    :site(id) => if state.diagram.sites.get(id) is some(site) { <SiteFields id={id} site={site}/> }
    :area(id) => if state.diagram.areas.get(id) is some(area) { <AreaFields id={id} area={area}/> }
    :link(link) => <LinkFields link={link}/>
  }
}

view SiteFields(id: SiteId, site: Site) {
  <div class="fields">
    <NameField name={site.name} on.rename={changes.apply_keystroke(:rename_site(id, value))}/>
    if site.role is :station(current) {
      <select
        aria-label="Watched area"
        value={Int(current)}
        on.change={changes.apply([:assign(id, AreaId(value))])}
      >
        for area_id, area in state.diagram.areas key area_id {
          <option value={Int(area_id)}>{area.name}</option>
        }
      </select>
    }
    if id != center {
      <StrikeButton part={:site(id)}/>
      <RemoveButton/>
    }
    <div class="boxes">
      if site.role is :station(_) {
        <Checkbox
          is_ticked={not state.diagram.end_only.has(id)}
          on.tick={changes.apply([:set_passes_on(id, value)])}
        >
          "Passes data on"
        </Checkbox>
      }
      <Checkbox
        is_ticked={not state.diagram.ruled_out_sites.has(id)}
        on.tick={changes.apply([:set_takes_radio(id, value)])}
      >
        "Can take the spare radio"
      </Checkbox>
    </div>
  </div>
  <p class="about">{report.about_site(state.diagram, state.struck, id)}</p>
}

view AreaFields(id: AreaId, area: Area) {
  <div class="fields">
    <NameField name={area.name} on.rename={changes.apply_keystroke(:rename_area(id, value))}/>
    <RemoveButton/>
  </div>
  <p class="about">{report.about_area(state.diagram, id)}</p>
}

view LinkFields(link: Link) {
  <div class="fields">
    <span class="title">{wording.link_name(state.diagram, link)}</span>
    // In a narrow strip, these go to the next line together.
    <div class="fields">
      <StrikeButton part={:link(link)}/>
      <AddButton on.add={tools.put_relay_on(link)}>"Put a relay on it"</AddButton>
      <RemoveButton/>
    </div>
  </div>
  <p class="about">{report.about_loss(state.diagram, state.struck, :link(link))}</p>
}

// The name changes as it's typed. A field that's left blank goes back to the name that it had
// when it took the focus.
view NameField(name: Name, on.rename: Name) {
  var typed: Text? = none
  var name_at_focus = name

  <input
    id="name"
    class="title"
    aria-label="Name"
    autocomplete="off"
    maxlength={longest_name}
    value={@typed else name}
    // Any earlier typing ends here, since a field that's removed hears no blur.
    on.focus={
      history.finish_typing()
      @name_at_focus = name
    }
    on.input={
      @typed = value
      on.rename(Name.of(unicode.trim(value)) else @name_at_focus)
    }
    on.blur={@typed = none}
    on.keydown.enter={tools.let_go()}
  />
}

view Checkbox(is_ticked: Bool, children: view(), on.tick: Bool) {
  <label><input type="checkbox" checked={is_ticked} on.change={on.tick(checked)}/>children()</label>
}

view StrikeButton(part: Part) {
  <button class="link toggle" on.click={changes.toggle_strike(part)}>
    if state.struck.has(part) { "Restore it" } else { "Strike it out" }
  </button>
}

view RemoveButton() {
  <button class="link" on.click={tools.remove_selection()}>"Remove"</button>
}
