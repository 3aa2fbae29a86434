import ./sheet { Sheet }

view Page() {
  <main>
    <Sheet/>
  </main>
}
