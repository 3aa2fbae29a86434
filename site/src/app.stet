import widgets/toasts
import ./findings { Headline, StruckOut, WeakPoints }
import ./areas { Areas }
import ./inspector { Inspector }
import ./tools
import ./radio { SpareRadio }
import ./sheet { Sheet }
import ./toolbar { Hint, Toolbar }

view Page() {
  <div class="page">
    <main>
      <header><h1>"Seismic Network Weak Points"</h1></header>
      <Toolbar/>
      <Sheet/>
      <footer tabindex="-1">
        if tools.selection is some(thing) {
          <Inspector thing={thing} key={thing}/>
        } else {
          <Hint/>
        }
      </footer>
    </main>
    <aside class="notes" aria-label="Findings" tabindex="-1">
      <Headline/>
      <StruckOut/>
      <WeakPoints/>
      <SpareRadio/>
      <Areas/>
    </aside>
    <toasts.ToastList/>
  </div>
}
