// The dark panel at the top of the board, which shows a month's cutoffs like a station's
// departures.
import icons { Icon }
import time { YearMonth }
import ../calendar
import ../desk
import ../rules/bulletin_text
import ../rules/cards { Card }
import ../rules/cutoffs { Chart, QueueId }
import ../rules/months
import ../screen
import ./governs { Governs }
import ./movement { MovementTag }
import ./words

pub view Departures() {
  <section class="departures dark" aria-label="The month's cutoffs">
    <div class="top">
      <Headline/>
      <div class="controls">
        <MonthStepper/>
        <div class="row">
          <TableButton month={calendar.month}/>
          if calendar.is_this_month { <TableButton month={months.after(calendar.month)}/> }
        </div>
      </div>
    </div>
    <ul class="tiles">
      for queue, name in desk.office.queues {
        if screen.only_queue is some(chosen) and chosen != queue { continue }
        <Tile queue={queue} name={name}/>
      }
    </ul>
  </section>
}

view TableButton(month: YearMonth) {
  live is_entered = desk.office.tables.has(month)

  <button
    class="small"
    class.primary={not @is_entered}
    disabled={desk.office.queues.is_empty()}
    on.click={screen.open_form(:cutoffs(month))}
  >
    "{if @is_entered { "Edit" } else { "Enter" }} {words.month_name(month)}"
  </button>
}

view Headline() {
  live name = words.month_name(calendar.month)
  live eligible = words.families(desk.cards.count(card => card.stage == :eligible))

  <hgroup>
    if not desk.office.tables.has(calendar.month) {
      <h1>"No cutoffs are entered for {@name}"</h1>
      <p>"Nobody is eligible until they are. Another month's table never stands in."</p>
    } else if calendar.is_this_month {
      <h1>"{@eligible} may file in {@name}"</h1>
      <p>{summary(desk.cards)}</p>
    } else {
      <h1>"{@eligible} eligible under {@name}'s table"</h1>
      <p>"These are today's cases, held against another month. {summary(desk.cards)}"</p>
    }
  </hgroup>
}

fn summary(cards: [Card]) -> Text {
  closing = cards.count(card => card.risk is some(:closing))
  next = months.after(calendar.month)
  var text = if not desk.office.tables.has(next) {
    "{words.month_name(next)}'s cutoffs aren't entered yet."
  } else if desk.office.queues.all((queue, _) => desk.office.tables.cutoff(next, queue) is none) {
    "{words.month_name(next)}'s governing cutoffs aren't entered yet."
  } else if closing == 0 {
    "Nothing entered for {words.month_name(next)} shuts anyone out."
  } else {
    "{words.month_name(next)}'s cutoffs shut out {closing} of them."
  }

  losses = cards.filter_map(card => card.lost)
  switches = losses.count(loss => loss.switched_to is not none)
  for (cause, count) in [("retreat", losses.size - switches), ("switch of charts", switches)] {
    if count > 0 {
      text.add(" A {cause} has pulled back {words.families(count)}.")
    }
  }

  text
}

// It goes back to the first table, and forward to next month, whose table comes out early.
view MonthStepper() {
  live first = desk.office.tables.months().first() else calendar.this_month

  <div class="stepper">
    if not calendar.is_this_month {
      <button class="small" on.click={calendar.show(calendar.this_month)}>
        "Back to this month"
      </button>
    }
    <button
      class="icon ghost"
      aria-label="Previous month"
      disabled={calendar.month <= min(@first, calendar.this_month)}
      on.click={calendar.show(months.before(calendar.month))}
    >
      <Icon name={icons.chevron_left}/>
    </button>
    <output aria-label="Month shown">{words.month(calendar.month)}</output>
    <button
      class="icon ghost"
      aria-label="Next month"
      disabled={calendar.month > calendar.this_month}
      on.click={calendar.show(months.after(calendar.month))}
    >
      <Icon name={icons.chevron_right}/>
    </button>
  </div>
}

view Tile(queue: QueueId, name: Str) {
  live charts = desk.office.tables.charts_of(queue)

  <li class="tile">
    <button class="plain name-link" aria-label="Chart {name}" on.click={screen.open_graph(queue)}>
      {name}
    </button>
    for chart in @charts key chart {
      <TileChart queue={queue} chart={chart} is_one_of_two={@charts.size > 1}/>
    }
  </li>
}

view TileChart(queue: QueueId, chart: Chart, is_one_of_two: Bool) {
  live tables = desk.office.tables
  live next = months.after(calendar.month)
  live row = @tables.row(calendar.month, queue)
  live next_row = @tables.row(@next, queue)
  live cutoff = @row.cutoff_in(chart)

  <div class="chart" class.idle={@row.governing != chart}>
    <small class="label">
      {chart.label}
      if is_one_of_two and @row.is_marked(chart) { " " <Governs/> }
    </small>
    <Flaps text={@cutoff.map(bulletin_text.write) else ""} label={words.cutoff(@cutoff)}/>
    if @tables.series(queue, chart).movement_into(calendar.month) is some(movement) {
      <MovementTag movement={movement}/>
    } else {
      <small>
        if @cutoff is none { "Not entered" } else { "Nothing to compare" }
      </small>
    }
    <small
      class="next"
      class.danger={@tables.series(queue, chart).movement_into(@next) is some(:retreated(_))}
    >
      "{words.month_name(@next)}: {@next_row.cutoff_in(chart).map(bulletin_text.write) else "not entered"}"
      if is_one_of_two and @next_row.is_marked(chart) { ", governs" }
    </small>
  </div>
}

// Each flap is keyed by its letter, so only those that change flip over.
view Flaps(text: Str, label: Str) {
  live letters = text.pad_end(7).chars.list()

  <span class="flaps" role="img" aria-label={label}>
    for at, letter in @letters key (at, letter) {
      <span style.animation-delay="{at * 40}ms">"{letter}"</span>
    }
  </span>
}
