// Everything about one family, in a drawer.
import icons { Icon }
import time { YearMonth }
import widgets/dialog
import ../calendar
import ../desk
import ../rules/cards { Card, Route }
import ../rules/cutoffs { Chart, QueueId }
import ../rules/eligibility
import ../rules/families { Filing }
import ../rules/months
import ../screen
import ./card { Standing }
import ./deeds
import ./frames { SheetFrame }
import ./governs { Governs }
import ./words

pub view FamilySheet(card: Card) {
  <SheetFrame class="family-sheet" aria-label={card.family.name} on.close={screen.close_family()}>
    <header>
      <h2>{card.family.name}</h2>
      <button class="icon ghost" aria-label="Close" autofocus on.click={screen.close_family()}>
        <Icon name={icons.x}/>
      </button>
    </header>
    <div class="row"><Standing card={card}/></div>
    <Buttons card={card}/>
    if not card.family.notes.is_empty() { <p class="notes">{card.family.notes}</p> }
    if card.family.filing is some(filing) { <FilingRecord filing={filing}/> }
    <h3>"Places in line"</h3>
    for route in card.routes key route.place.queue {
      <RouteDetails route={route} is_filed={card.stage == :filed}/>
    }
    <Papers card={card}/>
  </SheetFrame>
}

view Buttons(card: Card) {
  <div class="row">
    if card.stage == :filed {
      <button on.click={withdraw(card)}>"Withdraw filing"</button>
    } else {
      <button
        class.primary={card.stage == :eligible and calendar.is_this_month}
        on.click={screen.open_form(:filing(card.id))}
      >
        "Record filing"
      </button>
    }
    <button on.click={screen.open_form(:family(card.id))}><Icon name={icons.pencil}/>"Edit"</button>
    <button class="ghost end" on.click={remove(card)}><Icon name={icons.trash}/>"Remove"</button>
  </div>
}

action withdraw(card: Card) {
  skip if running

  (id, name, seen) = (card.id, card.family.name, card.family)
  detail = "Do this only if it was recorded by mistake. A retreating cutoff is no reason to."
  if await dialog.confirm(
    "Withdraw the filing for {name}?",
    detail: detail,
    accept: "Withdraw",
    is_destructive: true,
  ) {
    deeds.attempt("Withdrew the filing for {name}", office => {
      office.check_unchanged(id, seen)
      office.withdraw_filing(id)
    })
  }
}

action remove(card: Card) {
  skip if running

  (id, name, seen) = (card.id, card.family.name, card.family)
  detail = "Their places in line, paperwork and any filing go too."
  if await dialog.confirm(
    "Remove {name}?",
    detail: detail,
    accept: "Remove family",
    is_destructive: true,
  ) {
    screen.close_family()
    deeds.attempt("Removed {name}", office => {
      office.check_unchanged(id, seen)
      office.remove_family(id)
    })
  }
}

view FilingRecord(filing: Filing) {
  live month = filing.date.year_month()
  live place = filing.opening.place
  live cutoff = words.with_chart(words.cutoff(filing.opening.cutoff), filing.opening.chart)

  <p class="record">"It was recorded against the cutoff for {words.month(@month)}: {@cutoff}."</p>
  if eligibility.opening_for(@place, desk.office.tables, @month) is none {
    <p class="alert warning">
      "That month's table has since been changed, and no longer covers this filing. The filing stands, but check both."
    </p>
  }
}

view RouteDetails(route: Route, is_filed: Bool) {
  live has_two_charts = desk.office.tables.charts_of(route.place.queue).size > 1

  <section class="route" class.open={route.is_open and not is_filed}>
    <h4>
      {route.queue_name} if not is_filed { <span>{words.distance(route)}</span> }
    </h4>
    <dl>
      <dt>"In line since"</dt>
      <dd>{words.date(route.place.date)}</dd>
      for month in [calendar.month, months.after(calendar.month)] key month {
        <Cutoffs month={month} queue={route.place.queue} has_two_charts={@has_two_charts}/>
      }
      if not is_filed and wait_line(route) is some((term, text)) {
        <dt>
          {term} if @has_two_charts { ", by {words.chart(route.wait_chart)}" }
        </dt>
        <dd>{text}</dd>
      }
    </dl>
  </section>
}

view Cutoffs(month: YearMonth, queue: QueueId, has_two_charts: Bool) {
  live row = desk.office.tables.row(month, queue)

  <dt>"{words.month_name(month)} {if has_two_charts { "cutoffs" } else { "cutoff" }}"</dt>
  if has_two_charts {
    for chart in Chart.all {
      <dd>
        "{chart.label}: " <span class="date">{words.cutoff(@row.cutoff_in(chart))}</span>
        if @row.is_marked(chart) { " " <Governs/> }
      </dd>
    }
  } else {
    <dd>{words.cutoff(@row.final_action)}</dd>
  }
}

// An open place has a wait worth telling only if next month shuts it.
fn wait_line(route: Route) -> (Text, Text)? {
  wait = words.wait(route.wait, calendar.month)
  if not route.is_open { return ("Wait", wait) }
  if route.next_month is :closed { ("If they miss it", wait) } else { none }
}

view Papers(card: Card) {
  <h3>"Paperwork"</h3>
  <label>
    <input
      type="checkbox"
      role="switch"
      checked={card.family.paperwork.is_started}
      on.change={deeds.set_started(card, checked)}
    />
    "Started"
  </label>
  <div class="checklist">
    for paper in desk.office.firm.checklist {
      <label>
        <input
          type="checkbox"
          checked={card.family.paperwork.papers.has(paper)}
          on.change={tick(card, paper, checked)}
        />
        {paper}
      </label>
    }
  </div>
}

fn tick(card: Card, paper: Str, is_gathered: Bool) {
  deed = "{if is_gathered { "Ticked" } else { "Unticked" }} {paper} for {card.family.name}"
  deeds.attempt(deed, office => office.tick_paper(card.id, paper, is_gathered), is_quiet: true)
}
