import ./views/departures { Departures }
import ./views/lanes { Lanes }

view Page() {
  <main>
    <Departures/>
    <Lanes/>
  </main>
}
