// An invented office for the first visit. The queues have familiar names, but every cutoff and
// every family is made up. Its dates are counted from today, so it tells the same story in any
// month.
import time { Date, YearMonth }
import ./cutoffs { QueueId, Row }
import ./families { Place }
import ./months
import ./office { Office }

// The queues are added in this order, so these are their ids.
const f2a = 1
const f2b = 2
const f4 = 3
const eb2 = 4
const eb3 = 5
const eb3_china = 6

// `moves` has the days that Final action gained in each month up to this one, and `next_move` is
// next month's. Dates for filing catch up once a quarter, to `days_ahead` of Final action. They
// govern in the `switched_months`, where this month is 0.
data Line {
  name: Text,
  months_behind: Int,
  moves: List<Int>,
  next_move: Int?,
  days_ahead: Int = 150,
  switched_months: List<Int> = [],
}

const lines: List<Line> = [
  Line {
    name: "F2A Worldwide",
    months_behind: 37,
    next_move: 35,
    moves: [28, 35, 0, 42, 56, 21, 0, 0, 63, 35, 28, 42, 14, 49, 35, 21, 42, 28],
    days_ahead: 470,
  },
  Line {
    name: "F2B Mexico",
    months_behind: 231,
    next_move: 0,
    moves: [21, 14, 35, 0, 0, 28, 49, 14, 21, 0, 35, 42, 28, 14, 21, 35, 14, -75],
  },
  Line {
    name: "F4 Philippines",
    months_behind: 260,
    next_move: none,
    moves: [7, 14, 0, 21, 0, 0, 14, 28, 7, 0, 21, 14, 0, 7, 28, 14, 0, 21],
  },
  Line {
    name: "EB-2 India",
    months_behind: 161,
    next_move: -120,
    moves: [30, 45, 60, 14, 0, -90, 0, 30, 45, 30, 60, 21, 14, 45, 60, 30, 45, 40],
  },
  Line {
    name: "EB-3 India",
    months_behind: 164,
    next_move: 28,
    moves: [14, 0, 21, 35, 14, 28, 0, 0, 45, 21, 14, 35, 28, 0, 21, 42, 14, 0],
    days_ahead: 180,
    switched_months: [-3, -2, -1],
  },
  Line {
    name: "EB-3 China",
    months_behind: 70,
    next_move: none,
    moves: [45, 30, 0, 0, -60, 14, 30, 60, 45, 0, 30, 21, 0, 45, 30, 14, 30, 45],
    days_ahead: 240,
    switched_months: [-2, -1, 0],
  },
]

// Each place is a queue, and how many days the family's date falls after this month's Final action
// cutoff.
data Person {
  name: Text,
  places: List<(QueueId, Int)>,
  papers: Size = 0,
  filed_months_ago: Int? = none,
}

const people: List<Person> = [
  Person { name: "Raman family", places: [(eb2, -34)], papers: 4 },
  Person { name: "Iyer family", places: [(eb2, -71), (eb3, 160)], papers: 2 },
  Person { name: "Deshpande family", places: [(eb2, -52), (eb3, 12)], papers: 5 },
  Person { name: "Villanueva family", places: [(f4, -11)], papers: 3 },
  Person { name: "Reyes family", places: [(f2b, 26)], papers: 4 },
  Person { name: "Haddad family", places: [(f2a, 19)] },
  Person { name: "Zhou family", places: [(eb3_china, 66), (f2a, 410)] },
  Person { name: "Okafor family", places: [(f2a, 88)], papers: 1 },
  Person { name: "Castillo family", places: [(f2b, 240), (f2a, 520)] },
  Person { name: "Bautista family", places: [(f4, 590)] },
  Person { name: "Nair family", places: [(eb2, 430), (eb3, 430)] },
  Person { name: "Kapoor family", places: [(eb3, 95)], papers: 2 },
  Person { name: "Morales family", places: [(f2b, 40)], papers: 5, filed_months_ago: 1 },
  Person { name: "Chen family", places: [(eb3_china, -140)], papers: 5, filed_months_ago: 2 },
]

pub fn office(today: Date) -> Office {
  build(today) catch _ { panic("the sample breaks a rule") }
}

fn build(today: Date) -> Office {
  var office = Office()
  for line in lines { _ = office.add_queue(line.name) }
  enter_history(edit office, today.year_month())
  for person in people { add_person(edit office, person, today) }

  office
}

// Bulletins favor the 1st, 8th, 15th and 22nd.
fn cutoff_now(line: Line, month: YearMonth) -> Date {
  months.after(month, -line.months_behind).first_day().with_day(1 + line.months_behind % 4 * 7)
}

fn shifted(date: Date, days: Int) -> Date { date.plus_days(days) else panic("it's near today") }

// `at` counts months from this one.
fn final_action_at(line: Line, month: YearMonth, at: Int) -> Date? {
  days = if at > 0 { try line.next_move } else { -line.moves[line.moves.size + at..].sum() }
  shifted(cutoff_now(line, month), days)
}

fn row_at(line: Line, month: YearMonth, at: Int) -> Row? {
  at_start_of_quarter = try final_action_at(line, month, at - at.floor_mod(3))
  Row {
    final_action: :before(try final_action_at(line, month, at)),
    dates_for_filing: :before(shifted(at_start_of_quarter, line.days_ahead)),
    governing: if line.switched_months.has(at) { :dates_for_filing } else { :final_action },
  }
}

fn enter_history(edit office: Office, month: YearMonth) {
  for at in -lines[0].moves.size..=1 {
    var table = Map<QueueId, Row>()
    for i, line in lines { table[i + 1] = row_at(line, month, at) else continue }

    office.enter_table(months.after(month, at), table)
  }
}

fn add_person(edit office: Office, person: Person, today: Date) {
  month = today.year_month()
  places = person.places.map(((queue, days)) => Place {
    queue,
    date: shifted(cutoff_now(lines[queue - 1], month), days),
  })

  id = office.add_family(person.name, places)
  papers = copy office.firm.checklist[..person.papers]
  for paper in papers { office.tick_paper(id, paper, true) }
  if person.filed_months_ago is some(count) {
    office.record_filing(
      id,
      places[0].queue,
      shifted(months.after(month, -count).first_day(), 11),
      today,
    )
  }
}
