import widgets/toasts
import ./findings { Headline, StruckOut, WeakPoints }
import ./sheet { Sheet }
import ./toolbar { Hint, Toolbar }

view Page() {
  <div class="page">
    <main>
      <header><h1>"Seismic Network Weak Points"</h1></header>
      <Toolbar/>
      <div class="desk"><div class="paper"><Sheet/></div></div>
      <footer><Hint/></footer>
    </main>
    <aside class="notes" aria-label="Findings" tabindex="-1">
      <Headline/>
      <StruckOut/>
      <WeakPoints/>
    </aside>
    <toasts.ToastList/>
  </div>
}
