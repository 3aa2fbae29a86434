// The Help button and its dialog.
import widgets/dialog
import widgets/shortcuts
import ./keys

pub view Help() {
  var is_open = false

  <button class="link" on.click={@is_open = true}>"Help"</button>
  if @is_open {
    <dialog.Dialog aria-label="How it works" on.close={@is_open = false}>
      <h2 tabindex="-1" autofocus>"How it works"</h2>
      <p>
        "It takes several stations to locate an earthquake. A " <i>"station"</i>
        " counts, once, if an unbroken path of working links carries its data to the center. "
        "Links work both ways, and a station passes on its neighbors' data."
      </p>
      <p>
        "A relay is in "
        <b>"bold"</b>
        " if its loss would drop an area below the number that it needs. "
        "Strike it out to see what falls silent. Then draw a trial link, and see whether the bold goes."
      </p>
      <h2>"Keys"</h2>
      <shortcuts.Sheet commands={keys.commands} class="keys"/>
      <p>"Tab goes from name to name. Enter clicks one, and the arrows move it."</p>
      <footer><button on.click={@is_open = false}>"Close"</button></footer>
    </dialog.Dialog>
  }
}
