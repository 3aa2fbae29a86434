// The Help button and its dialog.
import widgets/dialog
import widgets/shortcuts
import ./keys

pub view Help() {
  var is_open = false

  <button class="link" on.click={@is_open = true}>"Help"</button>
  if @is_open {
    <dialog.Dialog class="help" aria-label="How it works" on.close={@is_open = false}>
      <h2 tabindex="-1" autofocus>"How it works"</h2>
      <p>
        "It takes several stations to locate an earthquake. A " <i>"station"</i>
        " counts, once, if an unbroken path of working links carries its data to the center. "
        "Links work both ways, and a station passes on its neighbors' data. "
        "If one can't, select it and untick “Passes data on”. It's then “end only”: "
        "it still reports its own data, but no other site's path goes through it."
      </p>
      <p>
        "A relay is in "
        <b>"bold"</b>
        " if its loss would drop an area below the number that it needs. "
        "Strike it out to see what falls silent. Then draw a trial link, and see whether the bold goes. "
        "The trial link's two names are ringed."
      </p>
      <p>
        "If a link can't be built, press “Rule out” beside its suggestion or the trial link. "
        "To rule out every new link to a site, select it and untick “Can take the spare radio”. "
        "Such links aren't suggested and can't be tried, until you press “Allow” under “Ruled out”. "
        "Links that are already built go on working, and the Link tool can still record one."
      </p>
      <p>"Suggestions gives the three best links first, and “Show more” adds ten."</p>
      <p>
        "If a link goes by way of a repeater, select the link and press “Put a relay on it”. "
        "That adds a relay halfway along, linked to both ends in place of the old link."
      </p>
      <h2>"Keys"</h2>
      <shortcuts.Sheet commands={keys.commands} class="keys"/>
      <p>
        "Tab goes from name to name. Enter clicks one, and the arrows move it. Space ticks a box."
      </p>
      <footer><button on.click={@is_open = false}>"Close"</button></footer>
    </dialog.Dialog>
  }
}
