// The two lists that say what to do today.
import icons { Icon }
import time
import ../calendar
import ../desk
import ../rules/cards { Card }
import ../rules/months
import ../rules/to_do { Reason }
import ./deeds
import ./family_link { FamilyLink }
import ./words

pub view Agenda() {
  live at_risk = to_do.at_risk(desk.cards)
  live to_start = to_do.to_start(desk.cards, desk.office.firm)
  live unjudged = to_do.count_unjudged(desk.cards, desk.office.firm)

  <div class="agenda">
    <section id="at-risk" class.urgent={not @at_risk.is_empty()}>
      <h2><Icon name={icons.alarm_clock}/>{title("About to lose their opening", @at_risk.size)}</h2>
      if @at_risk.is_empty() {
        <p>"No opening is known to be closing, and none has a thin margin."</p>
      }
      <ul tabindex="-1">
        for card in @at_risk { <AtRisk card={card}/> }
      </ul>
    </section>
    <section id="to-start">
      <h2><Icon name={icons.folder_open}/>{title("Start paperwork now", @to_start.size)}</h2>
      if @to_start.is_empty() {
        lead = desk.office.firm.lead_months.with_noun("month", "months")
        <p>"Nobody who has yet to start is expected to reach a cutoff within {lead}."</p>
      }
      <ul tabindex="-1">
        for card in @to_start { <ToStart card={card}/> }
      </ul>
      if @unjudged > 0 {
        <p id="unjudged">
          "This leaves out {words.families(@unjudged)} in a queue with too little history to estimate from."
        </p>
      }
    </section>
  </div>
}

// A long list scrolls, so its rows don't show how many there are.
fn title(name: Str, count: Int) -> Text {
  if count == 0 { name } else { "{name} ({count})" }
}

view AtRisk(card: Card) {
  <li>
    <div>
      <b><FamilyLink id={card.id} name={card.family.name}/></b><small>{warning(card)}</small>
    </div>
    if card.risk is some(:closing) {
      <span class="badge danger">{time_left()}</span>
    }
  </li>
}

fn warning(card: Card) -> Text {
  next = months.after(calendar.month)
  undecided = words.queues(to_do.undecided_routes(card))
  closing = to_do.closing_routes(card)

  var sentences = List<Text>()
  if card.risk is some(:thin(days)) {
    sentences.push("A retreat of {words.days(days)} would close {undecided}.")
  } else if card.risk is some(:switch) {
    sentences.push("A switch to final action would close {undecided}.")
  }

  if not closing.is_empty() {
    sentences.push("{words.queues(closing)} will be closed to them in {words.month_name(next)}.")
  }

  sentences.join(" ")
}

// Today counts, since there's still time to file.
fn time_left() -> Text {
  days = time.days_between(calendar.today, calendar.this_month.last_day()) + 1
  if days == 1 { "Last day" } else { "{days} days left" }
}

view ToStart(card: Card) {
  reason = to_do.reason_to_start(card, desk.office.firm) else return

  <li>
    <div>
      <b><FamilyLink id={card.id} name={card.family.name}/></b>
      <small>"{reason.route.queue_name} · {explain(reason)}"</small>
    </div>
    <button
      class="small"
      aria-label="Start paperwork for {card.family.name}"
      on.click={deeds.set_started(card, true)}
    >
      "Start"
    </button>
  </li>
}

fn explain(reason: Reason) -> Text {
  if reason.if_governs is some(chart) { return "If {words.governs(chart).lower_ascii()}" }
  if reason.route.is_open { "Already open" } else { words.wait(reason.route.wait, calendar.month) }
}
