// The two to-do lists: who is about to lose an opening, and whose paperwork to start.
import time { YearMonth }
import ./cards { Card, Route, deal, has_true_flags, is_true_to }
import ./cutoffs { Chart }
import ./eligibility { is_through }
import ./firm { Firm }
import ./forecast { Wait }
import ./months
import ./office { Office }
import ./ordering { by_urgency }

// The families who are about to lose their opening, or could from a small retreat or a switch of
// charts.
pub fn at_risk(cards: [Card]) -> List<Card> {
  claim is_permutation(
    result,
    cards.filter(card => card.risk is some(:closing | :thin(_) | :switch)),
  )

  by_urgency(cards.filter(card => card.risk is some(:closing | :thin(_) | :switch)))
}

// The open queues that next month's table is known to close to the family.
pub fn closing_routes(card: Card) -> List<Route> {
  card.open_routes().filter(route => route.next_month is :closed)
}

// The open queues that have no governing cutoff for next month yet.
pub fn undecided_routes(card: Card) -> List<Route> {
  card.open_routes().filter(route => route.next_month is :blank)
}

// A row on the at-risk list accounts for each of the family's open queues, and never lets one
// that's known to close pass for one that might stay open.
pub proof fn at_risk_rows_say_what_closes(
  office: Office,
  month: YearMonth,
  next: YearMonth,
  card: Card,
) {
  require month.plus_months(1) == next
  require deal(office, month).has(card) and card.risk is some(:closing | :thin(_) | :switch)

  spec closing = closing_routes(card)
  spec undecided = undecided_routes(card)
  claim every route in card.routes {
    is_open = is_through(route.place, office.tables, month)
    is_blank = office.tables.cutoff(next, route.place.queue) is none
    undecided.has(route) == (is_open and is_blank)
      and closing.has(route) == (is_open and not is_blank)
  }

  claim every route in closing { not is_through(route.place, office.tables, next) }

  // No sentence is left without a queue to name.
  claim if card.risk is some(:closing) {
    undecided.is_empty() and not closing.is_empty()
  } else {
    not undecided.is_empty()
  }

  // The card's risk was found from the family's places, and its routes are those same places.
  prove is_true_to(card, office, month) and has_true_flags(card, office, month)
  prove months.after(month) == next
  prove every i in 0..card.routes.size { card.routes[i].place == card.family.places[i] }
  prove (card.risk is some(:closing)) == every route in card.routes {
    if route.is_open { office.tables.cutoff(next, route.place.queue) is not none }
  }
}

// A turn is known to be near, or is estimated within the firm's lead time.
spec fn calls_for_paperwork(wait: Wait, firm: Firm) -> Bool {
  if wait is :next_month | :on_return { return true }
  :within(range) = wait else return false
  planned = if firm.planning is :likely { range.likely } else { some(range.soonest) }
  planned is some(count) and count <= firm.lead_months
}

spec fn is_due_as_shown(route: Route, firm: Firm) -> Bool {
  route.is_open or calls_for_paperwork(route.wait, firm)
}

spec fn should_start(card: Card, firm: Firm) -> Bool {
  card.family.filing is none and not card.family.paperwork.is_started and any route in card.routes {
    is_due_as_shown(route, firm) or calls_for_paperwork(route.other_wait, firm)
  }
}

fn is_due(wait: Wait, firm: Firm) -> Bool {
  match wait {
    :next_month | :on_return => true
    :within(range) => match firm.planning {
      :soonest => range.soonest <= firm.lead_months
      :likely => range.likely is some(likely) and likely <= firm.lead_months
    }
    :stalled | :unknown => false
  }
}

// `if_governs` is given only if nothing but the chart that the card doesn't show calls for
// paperwork.
pub data Reason { route: Route, if_governs: Chart? = none }

// Why this family's paperwork should begin, if it hasn't yet.
pub fn reason_to_start(card: Card, firm: Firm) -> Reason? {
  claim (result is not none) == should_start(card, firm)
  claim if result is some(reason) { card.routes.has(reason.route) }
  claim if result is some(reason) {
    if reason.if_governs is some(chart) {
      chart != reason.route.wait_chart
        and calls_for_paperwork(reason.route.other_wait, firm)
        and every route in card.routes { not is_due_as_shown(route, firm) }
    } else {
      is_due_as_shown(reason.route, firm)
    }
  }

  if card.family.filing is not none or card.family.paperwork.is_started { return none }
  due = card.routes.filter(route => route.is_open or is_due(route.wait, firm))
  if due.min_by(route => route.rank()) is some(route) { return Reason { route } }

  due_by_other = card.routes.filter(route => is_due(route.other_wait, firm))
  nearest = try due_by_other.min_by(route => route.other_wait.rank())
  Reason { route: nearest, if_governs: nearest.wait_chart.other() }
}

// The families whose paperwork should start now.
pub fn to_start(cards: [Card], firm: Firm) -> List<Card> {
  claim is_permutation(result, cards.filter(card => should_start(card, firm)))

  by_urgency(cards.filter(card => reason_to_start(card, firm) is not none))
}

// Whatever the firm's rules, nobody whose turn has come, or comes next month, is overlooked. The
// rule is `should_start`, and this would catch a slip made both there and in the code.
pub proof fn no_turn_is_overlooked(cards: [Card], firm: Firm, card: Card) {
  require cards.has(card) and card.family.filing is none and not card.family.paperwork.is_started
  claim if card.routes.any(route => route.is_open or route.wait is :next_month) {
    to_start(cards, firm).has(card)
  }
}

// How many families might belong on that list, if there were enough history to tell.
pub fn count_unjudged(cards: [Card], firm: Firm) -> Int {
  cards.count(
    card => card.stage == :waiting
      and reason_to_start(card, firm) is none
      and card.routes.any(route => route.wait is :unknown)
  )
}
