// The menu that saves the network to a file, or puts another in its place.
import browser
import json
import widgets/dialog
import widgets/menus
import widgets/toasts
import ./changes
import ./diagram { Diagram, Point }
import ./network { Network }
import ./sample { sample }
import ./saves
import ./tools

// A new key replaces the file field, so that the same file can be chosen again.
var files_read = 0

pub view FileMenu() {
  <menus.Menu class="link">
    view label() { "Network" }
    <menus.MenuItem on.click={download()}>"Save to a file"</menus.MenuItem>
    <menus.MenuItem on.click={await choose_file()}>"Open a file…"</menus.MenuItem>
    <menus.MenuItem on.click={Window.print()}>"Print"</menus.MenuItem>
    <menus.MenuItem on.click={open(blank())}>"Start a blank sheet"</menus.MenuItem>
    <menus.MenuItem on.click={open(sample())}>"Go back to the sample"</menus.MenuItem>
  </menus.Menu>
  <input
    type="file"
    id="file"
    class="sr-only"
    tabindex="-1"
    aria-label="File to open"
    accept=".json"
    key={@files_read}
    on.change={for file in event.files { open_file(file) }}
  />
}

fn blank() -> Network { Network(Diagram("Center", Point { x: 500, y: 400 })) }

action open(next: Network) {
  queue if running

  would_lose_work = not [next, sample(), blank()].has(saves.newest().network)
  if would_lose_work and not await ask_to_replace() { return }
  if next != saves.current {
    toasts.show("The network was replaced. Undo brings the last one back.")
  }

  changes.replace_with(next)
  tools.choose(:select)
}

fn ask_to_replace() -> Bool {
  await dialog.confirm(
    "Replace this network?",
    detail: "Undo can't bring it back after a reload, so save it to a file if you may need it.",
    accept: "Replace it",
    decline: "Keep it",
    is_destructive: true,
  )
}

fn download() {
  Files.download(File([json.encode(saves.current)], "seismic-network.json"))
}

fn choose_file() {
  if document.query_selector("#file")?.as<HTMLInputElement>() is some(field) { await field.click() }
}

action open_file(file: File) {
  queue if running

  if await Files.read_text(file) is some(text) and json.try_decode<Network>(text) is some(found) {
    open(found)
  } else {
    toasts.show("That file isn't a network that this page saved.", kind: :error)
  }

  @files_read += 1
}
