// Every family in one table, with its wait drawn on a shared timeline.
import fields
import time { Date }
import extra/data_table
import ../calendar
import ../desk
import ../rules/cards { Card }
import ../rules/families { FamilyId }
import ../rules/forecast { Range }
import ../rules/months
import ../rules/ordering
import ./family_link { FamilyLink }
import ./words

const months_shown = 36

// `queue` and `since` are those of the queue that was filed in, or else of the best one.
pub data WaitRow {
  id: FamilyId,
  name: Text,
  stage: Text,
  queue: Text,
  since: Date,
  wait: Text,
  notes: Text,
}

pub WaitRow is fields.Fields

fn row_for(card: Card) -> WaitRow {
  best = card.best_route()
  (place, wait) = match card.family.filing {
    some(filing) => (filing.opening.place, "Filed {words.date(filing.date)}")
    none if card.risk is some(:closing) => (best.place, "Open now, closed next month")
    none if best.is_open => (best.place, "Open now")
    none => (best.place, words.wait(best.wait, calendar.month))
  }

  WaitRow {
    id: card.id,
    name: card.family.name,
    stage: card.stage.label,
    queue: desk.office.queue_name(place.queue),
    since: place.date,
    wait,
    notes: card.family.notes,
  }
}

pub view Waits() {
  live unfiled = ordering.by_urgency(desk.cards.filter(card => card.stage != :filed))
  live rows = (@unfiled + ordering.lane(desk.cards, :filed)).map(row_for)
  live columns = [
    data_table.column("name", "Family", also_shows: ["notes"]),
    data_table.column("stage", "Stage", filter: true),
    data_table.column("queue", "Best queue", filter: true),
    data_table.column("since", "In line since"),
    data_table.column("wait", "Wait", sortable: false),
    data_table.column("timeline", "The next three years", cell_class: "wide-only", has_data: false),
  ]
  live table = data_table.table(@rows, row => "{row.id}", @columns)

  <section class="panel">
    <header><h2>"How long each family may wait"</h2></header>
    <p class="muted">
      "Estimates are guesses from the past, and cutoffs can move backward. "
      <span class="wide-only">
        "A bar runs from the queue's faster pace to its slower one, and the dot is its typical pace. "
        "The shaded months are your firm's lead time."
      </span>
    </p>
    <data_table.Toolbar table={@table}/>
    <data_table.Table table={@table} label="Waits" empty="There are no families yet.">
      view header(index, column) {
        if column.field == "timeline" {
          <YearsHeader label={column.label}/>
        } else {
          <data_table.Header table={@table} index={index} column={column}/>
        }
      }
      view cell(row, field) {
        match field {
          "name" => <b><FamilyLink id={row.id} name={row.name}/></b>
          "timeline" => if desk.card(row.id) is some(card) and card.stage != :filed {
            <Timeline card={card}/>
          }
          "since" => "{words.date(row.since)}"
          else => "{@table.cell_text(row, field)}"
        }
      }
    </data_table.Table>
    <data_table.Footer table={@table}/>
  </section>
}

// Each label stands over the line where its twelve months begin.
view YearsHeader(label: Str) {
  <th scope="col" class="wide-only">
    {label}
    <div class="years">
      for at in 0..months_shown by 12 {
        <span>{words.short_month(months.after(calendar.month, at))}</span>
      }
    </div>
  </th>
}

// How far along the timeline a month begins, as a percentage.
fn along(count: Int) -> F64 {
  (F64(min(count, months_shown)) * 100.0 / F64(months_shown)).round_to(1)
}

view Timeline(card: Card) {
  live route = card.best_route()

  <div class="timeline" data-family={card.id}>
    <span class="lead" style.width="{along(desk.office.firm.lead_months + 1)}%"></span>
    if @route.is_open {
      <span
        class="bar open"
        class.closing={card.risk is some(:closing)}
        style.left="0%"
        style.width="{along(1)}%"
      ></span>
    } else if @route.wait is :next_month {
      <span class="bar open" style.left="{along(1)}%" style.width="{along(1)}%"></span>
    } else if @route.wait is :within(range) {
      <RangeBar range={range}/>
    }
  </div>
}

view RangeBar(range: Range) {
  // A bar covers its last month too, and fades out if that's past the edge.
  live end = range.latest.map(count => count + 1) else Int.max_value()

  if range.soonest >= months_shown {
    <span class="later">"Later →"</span>
  } else {
    <span
      class="bar"
      class.fades={@end > months_shown}
      data-tip={span_of(range)}
      style.left="{along(range.soonest)}%"
      style.width="{along(min(@end, months_shown) - range.soonest)}%"
    ></span>
    if range.likely is some(likely) and likely < months_shown {
      <span class="dot" style.left="{along(likely)}%"></span>
    }
  }
}

fn span_of(range: Range) -> Text {
  first = words.short_month(months.after(calendar.month, range.soonest))
  last = range.latest.map(count => calendar.month.plus_months(count)) else none
  if last is some(month) { "{first} to {words.short_month(month)}" } else { "{first} or later" }
}
