import browser
import widgets/dialog
import widgets/toasts
import ./areas { Areas }
import ./changes
import ./file_menu { FileMenu }
import ./findings { HeadlineNote, StruckOut, WeakPointList }
import ./help { Help }
import ./history
import ./inspector { Inspector }
import ./keys
import ./radio { SpareRadio }
import ./rulings { RuledOut }
import ./saves
import ./sheet { Sheet }
import ./toolbar { Hint, Toolbar }
import ./tools

view Page() {
  <div class="page" on.keydown={keys.press(event)}>
    <main>
      <header>
        <h1>"Seismic Network Weak Points"</h1>
        <div class="commands">
          <button class="link" disabled={not history.can_undo} on.click={changes.step(:back)}>
            "Undo"
          </button>
          <button class="link" disabled={not history.can_redo} on.click={changes.step(:forward)}>
            "Redo"
          </button>
          <FileMenu/>
          <Help/>
        </div>
      </header>
      <Toolbar/>
      <Sheet/>
      <footer tabindex="-1">
        if tools.selection is some(thing) {
          <Inspector thing={thing} key={thing}/>
        } else {
          <Hint/>
        }
      </footer>
    </main>
    <aside class="notes" aria-label="Findings" tabindex="-1">
      if saves.unreadable_text is some(text) { <Unreadable text={text}/> }
      <HeadlineNote/>
      <div class="lists" tabindex="-1">
        // The areas come first, so that their − and + don't move between clicks.
        <Areas/>
        <StruckOut/>
        <SpareRadio/>
        <WeakPointList/>
        <RuledOut/>
      </div>
    </aside>
    <dialog.ConfirmDialog/>
    <toasts.ToastList/>
  </div>
}

view Unreadable(text: Str) {
  <div role="alert">
    <p class="unreadable">
      "The network that was saved here couldn't be read, so this is the sample. "
      "Use “Save its text” before making a change."
    </p>
    <button class="link" on.click={Files.download(File([text], "unreadable-network.txt"))}>
      "Save its text"
    </button>
  </div>
}
