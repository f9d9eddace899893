// A plain model of what the board should say in March 2027, written from README.md. It must import
// nothing from rules/ or views/, or a slip there would be made here too.
import random

// Months are counted from July 2026, and days from January 1, 2020.
const february = 7
pub const march = 8
pub const april = 9
pub const queue_names: List<Text> = ["Spouses", "Skilled"]

pub type Cell = blank | unavailable | current | dated(Int)
pub data Pair { final_action: Cell = :blank, for_filing: Cell = :blank, is_switched: Bool = false }
pub data Spot { queue: Int, day: Int }
pub data Person { name: Text, spots: List<Spot>, is_started: Bool, has_filed: Bool }
pub data Policy { lead: Int, margin: Int, history: Int, plans_by_typical: Bool }

// `cells` has a row for each month, with a pair of cells for each queue. Dates for filing govern a
// pair that's switched. `chosen` is the queue that's picked under Show.
pub data World {
  cells: List<List<Pair>>,
  people: List<Person>,
  policy: Policy,
  chosen: Int? = none,
}

// The world that the page opens on, and then what's typed for April and over March.
pub data Story { start: World, april: List<Pair>, new_march: List<Pair> }

// Cutoffs and margins come in tens, and dates within a day of those, so that ties are common.
pub fn draw(seed: u64) -> Story {
  var rng = random.new(seed), levels: List<Int> = [200, 200]

  // A queue's Dates for filing run this far ahead, or even behind. A fourth of the queues have
  // none.
  gaps = levels.map(_ => [-40, 0, 20, 60][rng.below(4)])

  // Every queue was current in July, which is when those who have filed did so.
  var cells: List<List<Pair>> = [
    gaps.map(gap => Pair {
      final_action: :current,
      for_filing: if gap == 0 { :blank } else { :current },
      is_switched: gap > 30,
    }),
  ]
  for _ in 1..=march {
    for edit level in levels { level += 10 * (rng.below(6) - 2) }
    cells.push(draw_row(edit rng, levels, gaps))
  }

  // A switch to Dates for filing seldom pulls anyone back, so one is made where they run behind.
  for queue, gap in gaps {
    if gap < 0 and rng.below(2) == 0 {
      cells[february][queue].is_switched = false
      cells[march][queue].is_switched = true
    }
  }

  cells.push([Pair {}, Pair {}])
  people = List.filled_by(12, i => draw_person(edit rng, "Family {i}", levels))
  policy = Policy {
    lead: 1 + rng.below(6),
    margin: 10 * rng.below(4),
    history: if rng.below(2) == 0 { 6 } else { 24 },
    plans_by_typical: rng.below(2) == 0,
  }

  next_levels = levels.map(level => level + 10 * (rng.below(5) - 2))
  new_levels = levels.map(level => level + 10 * (rng.below(5) - 3))
  Story {
    start: World { cells, people, policy },
    april: draw_row(edit rng, next_levels, gaps),
    new_march: draw_row(edit rng, new_levels, gaps),
  }
}

// April closes one queue and leaves the other blank, and many families are open in both.
pub fn draw_half_entered(seed: u64) -> Story {
  var story = draw(seed), rng = random.new(seed)
  closing = rng.below(2)
  story.april = [Pair {}, Pair {}]
  story.april[closing].final_action = if rng.below(2) == 0 { :unavailable } else { :dated(190) }
  story.start.cells[march] = List.filled_by(2, _ => Pair {
    final_action: :dated(240),
    for_filing: :dated(290),
    is_switched: rng.below(3) > 0,
  })

  for edit person in story.start.people {
    person.spots = List.filled_by(2, queue => Spot { queue, day: 180 + 10 * rng.below(12) })
  }

  story.new_march[closing] = story.start.cells[march][closing]
  story
}

fn draw_row(edit rng: random.Rng, levels: [Int], gaps: [Int]) -> List<Pair> {
  List.filled_by(levels.size, queue => {
    final_action = draw_cell(edit rng, levels[queue])
    if gaps[queue] == 0 { return Pair { final_action } }
    for_filing = draw_cell(edit rng, levels[queue] + gaps[queue] + 10 * (rng.below(5) - 2))
    Pair { final_action, for_filing, is_switched: rng.below(2) == 0 }
  })
}

fn draw_cell(edit rng: random.Rng, level: Int) -> Cell {
  match rng.below(9) {
    0 => :blank
    1 => :unavailable
    2 => :current
    else => :dated(level)
  }
}

fn draw_person(edit rng: random.Rng, name: Str, levels: [Int]) -> Person {
  first = rng.below(2)
  queues: List<Int> = if rng.below(3) == 0 { [first] } else { [first, 1 - first] }
  spots = queues.map(queue => Spot {
    queue,
    day: levels[queue] + 10 * (rng.below(12) - 3) + rng.below(3) - 1,
  })

  Person { name, spots, is_started: rng.below(2) == 0, has_filed: rng.below(6) == 0 }
}

fn lets_through(cell: Cell, day: Int) -> Bool {
  cell is :current or (cell is :dated(limit) and day < limit)
}

pub fn Pair.cell(self, is_for_filing: Bool) -> Cell {
  if is_for_filing { @for_filing } else { @final_action }
}

fn Pair.governing(self) -> Cell { @cell(@is_switched) }

pub fn Pair.is_blank(self) -> Bool { @final_action is :blank and @for_filing is :blank }

fn World.name_in(self, month: Int, spot: Spot) -> Text {
  suffix = if @cells[month][spot.queue].is_switched { " (dates for filing)" } else { "" }
  "{queue_names[spot.queue]}{suffix}"
}

fn World.open_spots(self, person: Person, month: Int) -> List<Spot> {
  person.spots.filter(spot => lets_through(@cells[month][spot.queue].governing(), spot.day))
}

fn World.is_eligible(self, person: Person, month: Int) -> Bool {
  not person.has_filed and not @open_spots(person, month).is_empty()
}

pub fn World.lane(self, person: Person) -> Str {
  if person.has_filed { return "filed" }
  if @is_eligible(person, march) { return "eligible" }
  if person.is_started { "preparing" } else { "waiting" }
}

// The spots that have a row on this person's card. Without any, there's no card.
pub fn World.rows(self, person: Person) -> List<Spot> {
  queue = @chosen else return person.spots
  person.spots.filter(spot => spot.queue == queue)
}

// The spots after "Eligible through".
fn World.named_spots(self, person: Person) -> List<Spot> {
  open = @open_spots(person, march)
  for spot in open {
    if @chosen == spot.queue { return [spot] }
  }

  open
}

// The lines on a card that say why it's in its column, and what's about to change.
pub fn World.lines(self, person: Person) -> List<Text> {
  if person.has_filed {
    spot = person.spots[0]
    return ["Filed Jul 15, 2026 in {@name_in(0, spot)}", @approval(spot)]
  }

  if @is_eligible(person, march) {
    names = @named_spots(person).map(spot => @name_in(march, spot))
    return ["Eligible through {names.join(" and ")}", @flag(person)]
  }

  nearest = @rows(person).map(spot => @wait(spot)).min_by(wait => wait.order)
  var lines: List<Text> = [nearest?.text else panic("every card has a row")]
  was_open = @open_spots(person, february)
  if was_open.first_where(spot => @cells[march][spot.queue].governing() is not :blank)
      is some(spot) {
    cause = match (
      @cells[february][spot.queue].is_switched,
      @cells[march][spot.queue].is_switched,
    ) {
      (true, false) => "switched to final action"
      (false, true) => "switched to dates for filing"
      else => "retreated"
    }

    lines.push("Pulled back: {queue_names[spot.queue]} {cause}")
  }

  lines
}

fn World.approval(self, spot: Spot) -> Text {
  cell = @cells[march][spot.queue].final_action
  if cell is :blank { return "Final action: not entered" }
  if cell is :unavailable { return "Final action: unavailable" }
  var days = 0
  while not lets_through(cell, spot.day - days) { days += 1 }
  if days == 0 {
    "Final action reached"
  } else {
    "Final action: {days.with_noun("day", "days")} short"
  }
}

fn World.flag(self, person: Person) -> Text {
  if @is_eligible(person, april) {
    is_in_named = @open_spots(person, april).any(spot => @named_spots(person).has(spot))
    return "Still eligible in April{if is_in_named { "" } else { ", in another queue" }}"
  }

  match @fatal_retreat(person) {
    some(0) => "Closes after Mar 31"
    some(days) => "Only {days.with_noun("day", "days")} clear"
    none if @closed_by_switch(person) is not none => "A switch to final action would close it"
    none => "Not yet confirmed for April"
  }
}

// The open queues that April doesn't have yet, if March's Final action is entered and shuts them
// all.
fn World.closed_by_switch(self, person: Person) -> Text? {
  if not @is_eligible(person, march) or @is_eligible(person, april) { return none }
  spots = @open_spots(person, march).filter(spot => @cells[april][spot.queue].governing() is :blank)
  for spot in spots {
    cell = @cells[march][spot.queue].final_action
    if cell is :blank or lets_through(cell, spot.day) { return none }
  }

  spots.map(spot => queue_names[spot.queue]).join(" and ")
}

// Tries each retreat up to the firm's margin, in the queues that April doesn't have yet.
fn World.fatal_retreat(self, person: Person) -> Int? {
  if not @is_eligible(person, march) or @is_eligible(person, april) { return none }
  undecided = person.spots.filter(spot => @cells[april][spot.queue].governing() is :blank)
  for days in 0..=@policy.margin {
    if not undecided.any(
      spot => lets_through(@cells[march][spot.queue].governing(), spot.day + days)
    ) {
      return days
    }
  }

  none
}

// What the list of those about to lose their opening says of this person.
pub fn World.warning(self, person: Person) -> Text? {
  var undecided = List<Text>(), closed = List<Text>()
  for spot in @open_spots(person, march) {
    cell = @cells[april][spot.queue].governing()
    if cell is :blank {
      undecided.push(queue_names[spot.queue])
    } else if not lets_through(cell, spot.day) {
      closed.push(queue_names[spot.queue])
    }
  }

  var sentences = List<Text>()
  match @fatal_retreat(person) {
    some(0) => {}
    some(days) => sentences.push(
      "A retreat of {days.with_noun("day", "days")} would close {undecided.join(" and ")}."
    )
    none => sentences.push("A switch to final action would close {try @closed_by_switch(person)}.")
  }

  if not closed.is_empty() {
    sentences.push("{closed.join(" and ")} will be closed to them in April.")
  }

  sentences.join(" ")
}

// What the list of paperwork to start says of this person.
pub fn World.reason_to_start(self, person: Person) -> Text? {
  if person.has_filed or person.is_started { return none }
  open = @open_spots(person, march)
  due = if open.is_empty() { person.spots.filter(spot => @wait(spot).is_due) } else { open }
  spot = due.min_by(each_spot => @wait(each_spot).order) else return @reason_by_other_chart(person)
  "{queue_names[spot.queue]} · {if open.is_empty() { @wait(spot).text } else { "Already open" }}"
}

fn World.reason_by_other_chart(self, person: Person) -> Text? {
  others = person.spots.map(spot => (spot, @wait_by(not @shows_filing(spot), spot)))
  (spot, _) = try others.filter(other => other.1.is_due).min_by(other => other.1.order)
  condition = if @shows_filing(spot) { "final action governs" } else { "dates for filing govern" }
  "{queue_names[spot.queue]} · If {condition}"
}

// What a month's form says that this row would do. A correction is held against what it replaces,
// and a new table against the month before. So is any queue that's filled in for the first time,
// as to whom it shuts out.
pub fn World.preview(self, month: Int, row: List<Pair>) -> List<Text> {
  is_new = @cells[month].all(pair => pair.is_blank())
  baseline = if is_new { month - 1 } else { month }
  var proposed = copy self
  proposed.cells[month] = row

  let_in = @people.filter(
    person => proposed.is_eligible(person, month) and not @is_eligible(person, baseline)
  )
  shut_out = @people.filter(
    person => not person.has_filed
      and not proposed.is_eligible(person, month)
      and person.spots.any(spot => match @cells[month][spot.queue].governing() {
        :blank => row[spot.queue].governing() is not :blank
          and lets_through(@cells[month - 1][spot.queue].governing(), spot.day)
        else => lets_through(@cells[month][spot.queue].governing(), spot.day)
      })
  )

  // No table follows April's.
  shut_out_next = @people.filter(
    person => month == march
      and proposed.is_eligible(person, march)
      and ((proposed.fatal_retreat(person) == 0 and @fatal_retreat(person) != 0)
        or (proposed.is_pulled_back_in_april(person) and not @is_pulled_back_in_april(person)))
  )
  [
    sentence("Shuts out", shut_out),
    sentence("Opens for", let_in),
    sentence("April's table then shuts out", shut_out_next),
  ].filter_map(line => line)
}

fn World.is_pulled_back_in_april(self, person: Person) -> Bool {
  not @is_eligible(person, april)
    and @open_spots(person, march).any(spot => @cells[april][spot.queue].governing() is not :blank)
}

fn sentence(start: Str, people: [Person]) -> Text? {
  last = (try people.last()).name
  others = people[..people.size - 1].map(person => person.name)
  match others.size {
    0 => "{start} {last}."
    1 => "{start} {others[0]} and {last}."
    else => "{start} {others.join(", ")}, and {last}."
  }
}

// Of a person's waits, the one with the lowest `order` is shown.
data Wait { order: (Int, Int, Int), text: Text, is_due: Bool = false }

// Whether Dates for filing were the last chart to govern an entered cutoff.
fn World.shows_filing(self, spot: Spot) -> Bool {
  @cells.map(row => row[spot.queue]).last_where(pair => pair.governing() is not :blank)?.is_switched
    else false
}

// This is the wait that a card shows.
fn World.wait(self, spot: Spot) -> Wait {
  if lets_through(@cells[april][spot.queue].governing(), spot.day) {
    return Wait { order: (0, 0, 0), text: "Opens in April", is_due: true }
  }

  found = @wait_by(@shows_filing(spot), spot)
  Wait { ..found, order: max(found.order, (1, 0, 0)) }
}

fn World.wait_by(self, is_for_filing: Bool, spot: Spot) -> Wait {
  column = @cells.map(row => row[spot.queue].cell(is_for_filing))
  var offered = Cell.blank, dated = List<(Int, Int)>()
  for month in max(0, march - @policy.history)..=april {
    cell = column[month]
    if cell is :current | :dated(_) { offered = cell }
    if cell is :dated(day) { dated.push((month, day)) }
  }

  if lets_through(offered, spot.day) {
    text = "No cutoff to go by, but cleared the last one"
    return Wait { order: (if column[april] == offered { 0 } else { 1 }, 0, 0), text, is_due: true }
  }

  @estimate(spot, column, dated)
}

fn World.estimate(self, spot: Spot, column: [Cell], dated: [(Int, Int)]) -> Wait {
  paces = dated
    .flat_map(
      from => dated
        .filter(to => to.0 - from.0 >= 3)
        .map(to => (to.1 - from.1) * 12 / (to.0 - from.0))
    )
    .sorted()
  if paces.size < 3 {
    return Wait { order: (4, 0, 0), text: "No estimate: too little history" }
  }

  middle = paces[paces.size / 4..paces.size - paces.size / 4]
  newest = dated[dated.size - 1]
  var faster = middle[middle.size - 1]
  if faster <= 0
      and dated.last_where(from => newest.0 - from.0 >= 3) is some(from)
      and newest.1 > from.1 {
    faster = (newest.1 - from.1) * 12 / (newest.0 - from.0)
  }

  soonest = months_until(spot, column, newest, faster)
    else return Wait { order: (3, 0, 0), text: "No estimate: the queue isn't gaining" }
  typical = months_until(spot, column, newest, paces[paces.size / 2]) else 1_000_000
  Wait {
    order: (2, soonest, typical),
    text: "Estimate: {range_text(soonest, months_until(spot, column, newest, middle[0]))}",
    is_due: (if @policy.plans_by_typical { typical } else { soonest }) <= @policy.lead,
  }
}

// Walks on from the first month that isn't entered, until the cutoff has gone a day past the date.
// It stands still in each month that's entered as U.
fn months_until(spot: Spot, column: [Cell], newest: (Int, Int), days_a_year: Int) -> Int? {
  if days_a_year <= 0 { return none }
  var month = if column[april] is :blank { april } else { april + 1 }
  var moves = month - newest.0 - column[newest.0..].count(cell => cell is :unavailable)
  while newest.1 + days_a_year * moves / 12 <= spot.day {
    month += 1
    moves += 1
  }

  month - march
}

fn range_text(soonest: Int, latest: Int?) -> Text {
  (size, unit) = if soonest > 36 { (12, "year") } else { (1, "month") }
  low = soonest / size
  counted = low.with_noun(unit, "{unit}s")
  high = ((latest else return "{counted} or more") + size - 1) / size
  if high == low { "about {counted}" } else { "{low}–{high} {unit}s" }
}
