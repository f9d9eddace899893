import ./views/lanes { Lanes }

view Page() {
  <main>
    <h1>"Cutoff Board"</h1>
    <Lanes/>
  </main>
}
