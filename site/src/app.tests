// Tests of the whole page. The first compares what it shows with a plain model that shares no code
// with the rules, so it covers the views and the browser's build of the rules, as no proof does.
import random
import test_tabs { css, open_tab }
import ./rules/cutoffs { Cutoff }
import ./rules/families { Place }
import ./rules/fixtures { day, month, small_office }
import ./rules/office { Office }
import ./scene

with test_tabs

// Dates are the first five days of one month, so that ties with a cutoff are common. In a table, 0
// is a blank, 1 is U and 6 is C, which makes "a date is let through" the same as "it's less".
data Levels { spouses: Int, skilled: Int }
data Person { spouses: Int, skilled: Int?, is_started: Bool, filed_in_january: Bool }

// Opening a page is slow, so each run draws many families and there are few runs.
fn draw(seed: u64) -> (List<Levels>, List<Person>) {
  var rng = random.new(seed)
  levels = List.filled_by(3, _ => Levels { spouses: rng.below(7), skilled: rng.below(7) })
  people = List.filled_by(12, _ => Person {
    spouses: 1 + rng.below(5),
    skilled: if rng.below(3) > 0 { 1 + rng.below(5) } else { none },
    is_started: rng.below(2) == 0,
    filed_in_january: rng.below(5) == 0,
  })

  (levels, people)
}

fn enter(edit office: Office, name: Str, levels: Levels) {
  var table = Map<Int, Cutoff>()
  for i, level in [levels.spouses, levels.skilled] {
    match level {
      0 => {}
      1 => table[i + 1] = :unavailable
      6 => table[i + 1] = :current
      else => table[i + 1] = :before(day("2020-01-0{level}"))
    }
  }

  office.enter_table(month(name), table)
}

fn add(edit office: Office, name: Str, person: Person) {
  var places: List<Place> = [fixtures.place(1, "2020-01-0{person.spouses}")]
  if person.skilled is some(date) { places.push(fixtures.place(2, "2020-01-0{date}")) }
  id = office.add_family(name, places)
  office.set_started(id, person.is_started)
  if person.filed_in_january {
    office.record_filing(id, 1, day("2027-01-15"), day("2027-01-15"))
  }
}

fn open_to(person: Person, levels: Levels) -> List<Text> {
  var names = List<Text>()
  if person.spouses < levels.spouses { names.push("Spouses") }
  if person.skilled is some(date) and date < levels.skilled { names.push("Skilled") }
  names
}

fn lane_of(person: Person, march: Levels) -> Str {
  if person.filed_in_january { return "filed" }
  if not open_to(person, march).is_empty() { return "eligible" }
  if person.is_started { "preparing" } else { "waiting" }
}

fn is_closing(person: Person, march: Levels, april: Levels) -> Bool {
  lane_of(person, march) == "eligible"
    and open_to(person, april).is_empty()
    and open_to(person, march)
      .all(name => (if name == "Spouses" { april.spouses } else { april.skilled }) != 0)
}

test "the board agrees with a plain model" {
  set_time_limit(5m)
  ([february, march, april], people) = draw(u64(each(0..30))) else panic("three months are drawn")
  var office = small_office()
  enter(edit office, "2027-01", Levels { spouses: 6, skilled: 6 })
  for i, person in people { add(edit office, "Family {i}", person) }
  enter(edit office, "2027-02", february)
  enter(edit office, "2027-03", march)
  enter(edit office, "2027-04", april)

  tab = scene.open_with(office)
  for i, person in people {
    lane = lane_of(person, march)
    expect tab.count(css("[data-lane={lane}] h3", text: "Family {i}")) == 1
    lines = tab.texts(css(".family:has([aria-label='Open Family {i}']) :is(.standing, .flag)"))
    if lane == "eligible" {
      expect lines[0] == "Eligible through {open_to(person, march).join(" and ")}"
    }

    expect lines.has("Closes after Mar 31") == is_closing(person, march, april)
  }

  expect tab.count(css(".family")) == people.size
  expect tab.count(css("#at-risk .badge"))
    == people.count(person => is_closing(person, march, april))
}

test "every tab and form fits a phone" {
  set_time_limit(120s)
  tab = open_tab("/")
  tab.resize(360, 740)
  for name in ["Waits", "Cutoffs", "Rules", "Board"] {
    tab.click(name)
    expect not tab.overflows_horizontally(css("html"))
  }

  for button in ["Add family", "Edit March", "Record filing for Raman family", "Open Chen family"] {
    tab.click(button)
    expect not tab.overflows_horizontally(css("dialog"))
    tab.press("escape")
  }
}

test "clicking about at random breaks nothing" {
  set_time_limit(120s)
  open_tab("/").run_random_steps(80)
}
