// A family's card on the board.
import icons { Icon }
import locale
import ../calendar
import ../desk
import ../rules/cards { Card, Route }
import ../rules/cutoffs { QueueId }
import ../rules/months
import ../rules/narrowing
import ../rules/risk { Risk }
import ../screen
import ./family_link { FamilyLink }
import ./words

// `only` is the queue that the board is narrowed to, if any.
pub view FamilyCard(card: Card, only: QueueId?) {
  <article class="family" data-stage={card.stage} class.closing={card.risk is some(:closing)}>
    <h3><FamilyLink id={card.id} name={card.family.name}/></h3>
    <Standing card={card} only={only}/>
    <ul class="routes">
      for route in narrowing.shown_routes(card, only) key route.place.queue {
        <RouteLine route={route} is_filed={card.stage == :filed}/>
      }
    </ul>
    if card.stage != :filed and card.family.paperwork.is_started { <PaperCount card={card}/> }
    if card.stage == :eligible and calendar.is_this_month {
      <button
        class="small"
        aria-label="Record filing for {card.family.name}"
        on.click={screen.open_form(:filing(card.id))}
      >
        "Record filing"
      </button>
    }
  </article>
}

// Says why the card is in its column, and what's about to change.
pub view Standing(card: Card, only: QueueId? = none) {
  if card.family.filing is some(filing) {
    queue = desk.office.queue_name(filing.opening.place.queue)
    <p class="standing">
      "Filed {words.date(filing.date)} in {words.with_chart(queue, filing.opening.chart)}"
    </p>
  } else if card.stage == :eligible {
    when = if calendar.is_this_month { "" } else { " in {words.short_month(calendar.month)}" }
    queues = narrowing.named_routes(card, only)
      .map(route => words.with_chart(route.queue_name, route.chart))
    <p class="standing success">"Eligible{when} through {locale.list(queues)}"</p>
  } else {
    <p class="standing">{words.wait(narrowing.shown_wait(card, only), calendar.month)}</p>
  }
  if card.approval is some(approval) {
    <p class="flag">
      if approval is :reached { <Icon name={icons.check}/> } {words.approval(approval)}
    </p>
  }
  if card.risk is some(risk) {
    <RiskFlag risk={risk} is_elsewhere={narrowing.holds_elsewhere(card, only)}/>
  }
  if card.lost is some(lost) {
    cause = lost.switched_to.map(chart => "switched to {words.chart(chart)}") else "retreated"
    <p class="flag danger">
      <Icon name={icons.undo_2}/>
      "Pulled back: {desk.office.queue_name(lost.place.queue)} {cause}"
    </p>
  }
}

view RiskFlag(risk: Risk, is_elsewhere: Bool) {
  live next = words.month_name(months.after(calendar.month))

  match risk {
    :closing => <p class="flag danger">
      <Icon name={icons.alarm_clock}/>
      "Closes after {locale.date(calendar.month.last_day(), :month_and_day)}"
    </p>
    :thin(days) => <p class="flag warning">
      <Icon name={icons.triangle_alert}/>
      "Only {words.days(days)} clear"
    </p>
    :switch => <p class="flag warning">
      <Icon name={icons.triangle_alert}/>
      "A switch to final action would close it"
    </p>
    :unconfirmed => <p class="flag">"Not yet confirmed for {@next}"</p>
    :holds => <p class="flag">
      <Icon name={icons.check}/>
      "Still eligible in {@next}{if is_elsewhere { ", in another queue" } else { "" }}"
    </p>
  }
}

view RouteLine(route: Route, is_filed: Bool) {
  <li class.open={route.is_open and not is_filed}>
    <b>{route.queue_name}</b>
    if not is_filed { <span class="distance">{words.distance(route)}</span> }
    <small>"In line since {words.date(route.place.date)}"</small>
  </li>
}

view PaperCount(card: Card) {
  live total = desk.office.firm.checklist.size
  live gathered = @total - desk.office.firm.missing_papers(card.family.paperwork).size

  if @total > 0 {
    <p class="papers">
      <progress aria-hidden="true" max={@total} value={@gathered}></progress>
      "{@gathered} of {@total} papers"
    </p>
  }
}
