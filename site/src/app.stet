import ./findings { Headline, StruckOut, WeakPoints }
import ./sheet { Sheet }

view Page() {
  <div class="page">
    <main>
      <header><h1>"Seismic Network Weak Points"</h1></header>
      <div class="desk"><div class="paper"><Sheet/></div></div>
    </main>
    <aside class="notes" aria-label="Findings" tabindex="-1">
      <Headline/>
      <StruckOut/>
      <WeakPoints/>
    </aside>
  </div>
}
