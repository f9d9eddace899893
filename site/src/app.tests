// Tests of the whole page. The first compares what it shows with a plain model that shares no code
// with the rules, so it covers the views and the browser's build of the rules, as no proof does.
import json
import test_tabs { BrowserTab, css, open_tab }
import ./model { Cell, Pair, Story, World, april, march, queue_names }
import ./rules/cutoffs { Chart, Row }
import ./rules/months
import ./rules/families { Place }
import ./rules/firm { Firm }
import ./rules/fixtures { day, month, nth_day, small_office }
import ./rules/office { Office }
import ./scene { Stored }
import ./steps { paste }

with test_tabs

// Opening a page is slow, so each story has many families and there are few stories.
const story_count = 52

fn story_for(seed: Int) -> Story {
  if seed < 40 { model.draw(u64(seed)) } else { model.draw_half_entered(u64(seed)) }
}

fn text_of(cell: Cell) -> Text {
  match cell {
    :blank => ""
    :unavailable => "U"
    :current => "C"
    :dated(days) => "{nth_day(days)}"
  }
}

fn chart_of(is_for_filing: Bool) -> Chart {
  if is_for_filing { :dates_for_filing } else { :final_action }
}

fn office_of(world: World) -> Office {
  var office = small_office()
  for at, row in world.cells {
    var table = Map<Int, Row>()
    for queue, pair in row {
      if pair == Pair {} { continue }
      table[queue + 1] = fixtures.row(
        text_of(pair.final_action),
        text_of(pair.for_filing),
        chart_of(pair.is_switched),
      )
    }

    office.enter_table(months.after(month("2026-07"), at), table)
  }

  for person in world.people {
    places = person.spots.map(spot => Place { queue: spot.queue + 1, date: nth_day(spot.day) })
    id = office.add_family(person.name, places)
    office.set_started(id, person.is_started)
    filed = day("2026-07-15")
    if person.has_filed { office.record_filing(id, places[0].queue, filed, filed) }
  }

  office.set_firm(Firm {
    lead_months: world.policy.lead,
    thin_margin_days: world.policy.margin,
    history_months: world.policy.history,
    planning: if world.policy.plans_by_typical { :likely } else { :soonest },
  })

  office
}

// Each name on one of the two to-do lists, with what's said of it.
fn listed(tab: BrowserTab, id: Str) -> List<(Text, Text)> {
  (names, notes) = (tab.texts(css("#{id} b")), tab.texts(css("#{id} small")))
  List.filled_by(names.size, i => (names[i], notes[i])).sorted()
}

fn expect_to_show(tab: BrowserTab, world: World) {
  people = world.people
  shown = people.filter(person => not world.rows(person).is_empty())
  for lane in ["waiting", "preparing", "eligible", "filed"] {
    expect tab.texts(css("[data-lane={lane}] h3")).sorted()
      == shown.filter(person => world.lane(person) == lane).map(person => person.name).sorted()
  }

  for person in shown {
    card = ".family:has([aria-label='Open {person.name}'])"
    expect tab.texts(css("{card} :is(.standing, .flag)")) == world.lines(person)
    expect tab.texts(css("{card} .routes b"))
      == world.rows(person).map(spot => queue_names[spot.queue])
  }

  expect tab.count(css(".family")) == shown.size
  whole = World { ..world, chosen: none }
  expect tab.count(css("#at-risk .badge"))
    == people.count(person => whole.lines(person).has("Closes after Mar 31"))
  expect listed(tab, "at-risk")
    == people.filter_map(person => some((person.name, try world.warning(person)))).sorted()
  expect listed(tab, "to-start")
    == people.filter_map(person => some((person.name, try world.reason_to_start(person)))).sorted()
}

// Reads the board as it stands, and then with each other choice. The last of them stays for the
// change that comes next.
fn expect_each_choice(tab: BrowserTab, edit world: World) {
  expect_to_show(tab, world)
  for _ in queue_names {
    world.chosen = match world.chosen {
      none => some(0)
      some(0) => some(1)
      else => none
    }

    tab.type("Show", world.chosen.map(queue => queue_names[queue]) else "All queues")
    expect_to_show(tab, world)
  }
}

// Types a month's table into its form, checks the preview, and saves it.
fn type_table(tab: BrowserTab, button: Str, edit world: World, at: Int, row: List<Pair>) {
  tab.click(button)
  for queue, pair in row {
    name = queue_names[queue]
    tab.type("{name}: Final action", text_of(pair.final_action))
    tab.type("{name}: Dates for filing", text_of(pair.for_filing))
    tab.type("{name}: Governs filing", chart_of(pair.is_switched).label)
  }

  expect tab.texts(css(".preview :is(.danger, .success)")) == world.preview(at, row)

  is_news = (row + world.cells[at]).any(pair => pair != Pair {})
  tab.click(if is_news { "Save cutoffs" } else { "Cancel" })
  world.cells[at] = row
}

// In a paste, a blank leaves the saved cutoff alone, and its choice too.
fn paste_march(
  tab: BrowserTab,
  edit world: World,
  pairs: List<Pair>,
  is_for_filing: Bool,
  is_ticked: Bool,
) {
  row = pairs.map(pair => pair.cell(is_for_filing))
  text = "Month,Skilled,Spouses\nMar 2027,{text_of(row[1])},{text_of(row[0])}"
  paste(tab, text, chart_of(is_for_filing), is_ticked)
  tab.click(if row.any(cell => cell is not :blank) { "Save cutoffs" } else { "Cancel" })
  tab.click("Board")
  for queue, cell in row {
    if cell is :blank { continue }
    edit pair = world.cells[march][queue]
    if is_for_filing { pair.for_filing = cell } else { pair.final_action = cell }
    if is_ticked { pair.is_switched = true }
  }
}

test "the board agrees with a plain model, as tables are typed and pasted and queues are chosen" {
  set_time_limit(10m)
  seed = each(0..story_count)
  story = story_for(seed)
  var world = copy story.start
  tab = scene.open_with(office_of(world))
  expect_each_choice(tab, edit world)

  type_table(tab, "Enter April", edit world, april, story.april)
  expect_each_choice(tab, edit world)

  if seed % 2 == 0 {
    paste_march(tab, edit world, story.new_march, seed % 3 > 0, seed % 3 == 2)
  } else {
    button = if tab.is_visible("Edit March") { "Edit March" } else { "Enter March" }
    type_table(tab, button, edit world, march, story.new_march)
  }

  expect_each_choice(tab, edit world)

  // What's saved has those cutoffs and choices, and every date and filing as it was at the start.
  saved = tab.stored(:unsent, "office") else ""
  expect json.try_decode<Stored>(saved)?.office == office_of(world)
}

test "between them, the stories have every kind of line on a card, in the lists and in a preview" {
  var lines = List<Text>()
  for seed in 0..story_count {
    story = story_for(seed)
    var world = copy story.start
    for row in [world.cells[april], story.april] {
      world.cells[april] = row
      lines.extend(world.people.flat_map(person => world.lines(person)))
      lines.extend(world.people.filter_map(person => world.warning(person)))
      lines.extend(world.people.filter_map(person => world.reason_to_start(person)))
    }

    if seed % 2 == 1 { lines.extend(world.preview(march, story.new_march)) }
  }

  for words in [
    "Filed",
    "Spouses and Skilled",
    "Still eligible",
    "in another queue",
    "Closes after",
    "Only 1 day",
    "Not yet confirmed",
    "(dates for filing)",
    "A switch to final action",
    "days would close Spouses. Skilled will be closed",
    "action would close Spouses. Skilled will be closed",
    "would close Skilled. Spouses will be closed",
    "April's table then shuts out",
    "retreated",
    "switched to final action",
    "switched to dates for filing",
    "If dates for filing govern",
    "If final action governs",
    "Final action reached",
    "days short",
    "Final action: unavailable",
    "Final action: not entered",
    "Opens in",
    "cleared the last",
    "about",
    "–",
    "or more",
    "isn't gaining",
    "too little",
  ] {
    expect lines.count(line => line.contains(words)) >= 3
  }
}

test "every tab and form fits a phone" {
  set_time_limit(120s)
  tab = open_tab("/")
  tab.resize(360, 740)
  for name in ["Waits", "Cutoffs", "Rules", "Board"] {
    tab.click(name)
    expect not tab.overflows_horizontally(css("html"))
  }

  for button in [
    "Add family",
    "Edit March",
    "Edit April",
    "Record filing for Raman family",
    "Open Chen family",
  ] {
    tab.click(button)
    expect not tab.overflows_horizontally(css("dialog"))
    tab.press("escape")
  }
}

test "clicking about at random breaks nothing" {
  set_time_limit(120s)
  open_tab("/").run_random_steps(80)
}
