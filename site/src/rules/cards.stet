// What the board shows for one month: a card for each family, and the lists that are made of them.
import time { YearMonth }
import ./approval { Approval, is_approval_of }
import ./cutoffs { Chart, Cutoff, QueueId }
import ./eligibility { Stage, has_way_through, is_through }
import ./families { Family, FamilyId, Place }
import ./firm { Firm }
import ./forecast { Wait }
import ./months
import ./office { Office }
import ./outlook { Outlook, knows_next }
import ./risk { Loss, Risk, is_loss_of, is_risk_of }

// What next month's governing cutoff does to a place. It's blank until that cutoff is entered.
pub type NextMonth = blank | open | closed

// One of the queues that a family stands in. `chart` and `cutoff` are those that govern it this
// month.
pub data Route {
  place: Place,
  queue_name: Text,
  chart: Chart,
  cutoff: Cutoff?,
  is_open: Bool,
  next_month: NextMonth,
  // The wait that's shown is by `wait_chart`, and `other_wait` is by the other chart.
  wait_chart: Chart,
  wait: Wait,
  other_wait: Wait,
}

pub data Card {
  key id: FamilyId,
  family: Family,
  stage: Stage,
  routes: List<Route>,
  // These two are none for a family that has filed.
  risk: Risk?,
  lost: Loss?,
  // This is none for one that hasn't.
  approval: Approval?,
}

// A card may be in Eligible only with a named queue that this month's own table opens, and the
// other way around.
spec fn is_true_to(card: Card, office: Office, month: YearMonth) -> Bool {
  office.families.get(card.id) == card.family
    and (card.stage == :filed) == (card.family.filing is not none)
    and (card.stage == :eligible)
      == (card.family.filing is none and has_way_through(card.family, office.tables, month))
    and (card.stage != :preparing or card.family.paperwork.is_started)
    and (card.stage != :waiting or not card.family.paperwork.is_started)
    and (card.stage != :eligible or card.routes.any(route => route.is_open))
    and card.routes.map(route => route.place) == card.family.places
    and every route in card.routes { is_true_route(route, office, month) }
}

// All that a route states as a fact, "Opens in" included, comes from its own queue's entered
// cutoffs.
spec fn is_true_route(route: Route, office: Office, month: YearMonth) -> Bool {
  office.queues.get(route.place.queue) == route.queue_name
    and route.chart == office.tables.row(month, route.place.queue).governing
    and route.cutoff == office.tables.cutoff(month, route.place.queue)
    and route.is_open == is_through(route.place, office.tables, month)
    and if month.plus_months(1) is some(next) {
      (route.next_month is :open) == is_through(route.place, office.tables, next)
        and (route.next_month is :blank) == (office.tables.cutoff(next, route.place.queue) is none)
        and (route.wait is :next_month) == (route.next_month is :open)
    }
}

// "Closes after", a thin margin, "Pulled back" and "Final action reached" are shown just when
// they're so.
spec fn has_true_flags(card: Card, office: Office, month: YearMonth) -> Bool {
  if card.family.filing is some(filing) {
    return card.risk is none
      and card.lost is none
      and card.approval is some(given)
      and is_approval_of(given, filing, office.tables, month)
  }

  card.approval is none
    and is_risk_of(card.risk, card.family, office.tables, month, office.firm.thin_margin_days)
    and is_loss_of(card.lost, card.family, office.tables, month)
}

// An estimate is made from its own queue's history, for its own place's date.
spec fn has_own_estimates(card: Card, office: Office, month: YearMonth) -> Bool {
  every route in card.routes { goes_by(route, outlook_in(office, route.place.queue, month)) }
}

spec fn goes_by(route: Route, known: Outlook) -> Bool {
  route.wait_chart == known.chart
    and route.wait == known.wait_for(route.place.date)
    and route.other_wait == known.other.wait_for(route.place.date)
}

pub fn deal(office: Office, month: YearMonth) -> List<Card> {
  claim result.map(card => card.id) == office.families.keys()
  claim every card in result { is_true_to(card, office, month) }
  claim every card in result { has_true_flags(card, office, month) }
  claim every card in result { has_own_estimates(card, office, month) }

  outlooks = Map.of(office.queues.keys(), queue => (queue, outlook_in(office, queue, month)))
  office.families.keys().map(id => card_for(office, id, month, outlooks))
}

fn outlook_in(office: Office, queue: QueueId, month: YearMonth) -> Outlook {
  claim knows_next(result, office.tables, queue, month)

  outlook.of(office.tables, queue, month, office.firm.history_months)
}

fn card_for(office: Office, id: FamilyId, month: YearMonth, outlooks: Map<Int, Outlook>) -> Card {
  proved require every queue, known in outlooks {
    known == outlook_in(office, queue, month) and knows_next(known, office.tables, queue, month)
  }

  claim result.id == id and is_true_to(result, office, month)
  claim has_true_flags(result, office, month) and has_own_estimates(result, office, month)

  (family, tables) = (office.families[id], office.tables)
  is_filed = family.filing is not none
  Card {
    id,
    family,
    stage: eligibility.stage(family, tables, month),
    routes: family.places.map(place => route_for(office, place, month, outlooks[place.queue])),
    risk: if is_filed {
      none
    } else {
      risk.risk(family, tables, month, office.firm.thin_margin_days)
    },
    lost: if is_filed { none } else { risk.lost_opening(family, tables, month) },
    approval: family.filing.map(filing => approval.of(filing, tables, month)),
  }
}

fn route_for(office: Office, place: Place, month: YearMonth, known: Outlook) -> Route {
  proved require knows_next(known, office.tables, place.queue, month)
  claim result.place == place and is_true_route(result, office, month)
  claim goes_by(result, known)

  row = office.tables.row(month, place.queue)
  Route {
    place,
    queue_name: office.queue_name(place.queue),
    chart: row.governing,
    cutoff: row.cutoff(),
    is_open: eligibility.opening_for(place, office.tables, month) is not none,
    next_month: match office.tables.cutoff(months.after(month), place.queue) {
      none => :blank
      some(cutoff) if cutoff.admits(place.date) => :open
      some(_) => :closed
    },
    wait_chart: known.chart,
    wait: known.wait_for(place.date),
    other_wait: known.other.wait_for(place.date),
  }
}

// Nobody is hurried into filing who can still file next month, or told that they can when they
// can't. The rule is `is_risk_of`, and this would catch a slip made both there and in the code.
pub proof fn no_warning_misleads(office: Office, month: YearMonth, card: Card) {
  require deal(office, month).has(card)
  claim if has_way_through(card.family, office.tables, months.after(month)) {
    card.risk is none or card.risk is some(:holds)
  } else {
    card.risk is not some(:holds)
  }
}

// The queues that this month's table opens to the family.
pub fn Card.open_routes(self) -> List<Route> { @routes.filter(route => route.is_open) }

// The queues that get a row on the card. Here and below, `only` is the queue that the board is
// narrowed to, if any.
pub fn Card.shown_routes(self, only: QueueId?) -> List<Route> {
  claim if only is some(queue) {
    result == @routes.filter(route => route.place.queue == queue)
  } else {
    result == @routes
  }

  @routes.filter(route => only is none or only == route.place.queue)
}

// The queues after "Eligible through". An eligible card has to name one that makes it so, and so
// keeps the others if the chosen queue is shut.
pub fn Card.named_routes(self, only: QueueId?) -> List<Route> {
  claim if only is some(queue)
      and @routes.any(route => route.is_open and route.place.queue == queue) {
    not result.is_empty()
      and every route in result { @open_routes().has(route) and route.place.queue == queue }
  } else {
    result == @open_routes()
  }

  named = @shown_routes(only).filter(route => route.is_open)
  if named.is_empty() { @open_routes() } else { named }
}

// Whether the family can still file next month, but in none of the queues that its card names.
pub fn Card.holds_elsewhere(self, only: QueueId?) -> Bool {
  @risk is some(:holds) and not @named_routes(only).any(route => route.next_month is :open)
}

// The wait on a card that's in Waiting or Preparing.
pub fn Card.shown_wait(self, only: QueueId?) -> Wait {
  claim if only is some(queue) {
    any route in @routes { route.place.queue == queue and route.wait == result }
  } else {
    result == @best_route().wait
  }

  if only is none { return @best_route().wait }
  @shown_routes(only).first()?.wait else panic("a card is shown only in its own queues")
}

// From the office to the names that a card prints, whichever queue is chosen.
pub proof fn eligible_cards_name_their_queues(
  office: Office,
  month: YearMonth,
  card: Card,
  only: QueueId?,
) {
  require deal(office, month).has(card)

  spec named = card.named_routes(only)
  claim if card.stage == :eligible { not named.is_empty() }

  // Each is a queue that this month's table opens to the family, with the chart that governs it.
  claim every route in named {
    card.family.places.has(route.place)
      and is_through(route.place, office.tables, month)
      and office.queues.get(route.place.queue) == route.queue_name
      and not route.queue_name.is_blank()
      and route.chart == office.tables.row(month, route.place.queue).governing
  }

  // No such queue is left out, unless another is chosen.
  claim every place in card.family.places {
    if is_through(place, office.tables, month) and (only is none or only == place.queue) {
      any route in named { route.place == place }
    }
  }
}

// A card never lets "Still eligible" pass for news about a queue that's shut next month.
pub proof fn still_eligible_cards_say_where(
  office: Office,
  month: YearMonth,
  card: Card,
  only: QueueId?,
) {
  require deal(office, month).has(card)
  claim if month.plus_months(1) is some(next) {
    card.holds_elsewhere(only)
      == (card.stage == :eligible
        and has_way_through(card.family, office.tables, next)
        and every route in card.named_routes(only) {
          not is_through(route.place, office.tables, next)
        })
  }
}

fn Route.rank(self) -> (Bool, (Int, Int, Int)) { (not @is_open, @wait.rank()) }

// The route that's open, or else the one that could open first.
pub fn Card.best_route(self) -> Route {
  claim @routes.has(result)
  claim result.is_open == @routes.any(route => route.is_open)
  claim if not result.is_open {
    (result.wait is :next_month) == @routes.any(route => route.wait is :next_month)
  }

  @routes.min_by(route => route.rank()) else panic("every family has a place")
}

// Sorts the cards that need attention first, and the newest filings.
fn Card.urgency(self) -> (Int, Int, Int) {
  if @family.filing is some(filing) { return (-filing.date.day_number(), 0, 0) }
  match @risk {
    some(:closing) => (-5, 0, 0)
    some(:thin(days)) => (-4, days, 0)
    some(:switch) => (-3, 0, 0)
    some(:unconfirmed) => (-2, 0, 0)
    some(:holds) => (-1, 0, 0)
    none => @best_route().wait.rank()
  }
}

pub fn by_urgency(cards: [Card]) -> List<Card> {
  claim is_permutation(result, cards)

  cards.sorted_by(card => (card.urgency(), card.id))
}

// A card that has just been pulled back goes to the top, where it will be noticed.
pub fn lane(cards: [Card], stage: Stage) -> List<Card> {
  claim is_permutation(result, cards.filter(card => card.stage == stage))

  by_urgency(cards.filter(card => card.stage == stage)).sorted_by(card => card.lost is none)
}

// The cards that have a place in the chosen queue, or all of them if none is chosen.
pub fn narrow(take cards: List<Card>, only: QueueId?) -> List<Card> {
  // Each card that stays is as it was, and in the same order.
  claim if only is some(queue) {
    result == cards.filter(card => any place in card.family.places { place.queue == queue })
  } else {
    result == cards
  }

  queue = only else return cards
  cards.filter(card => card.family.is_in(queue))
}

// The families who are about to lose their opening, or could from a small retreat or a switch of
// charts.
pub fn at_risk(cards: [Card]) -> List<Card> {
  claim is_permutation(
    result,
    cards.filter(card => card.risk is some(:closing | :thin(_) | :switch)),
  )

  by_urgency(cards.filter(card => card.risk is some(:closing | :thin(_) | :switch)))
}

// The open queues that next month's table is known to close to the family.
pub fn Card.closing_routes(self) -> List<Route> {
  @open_routes().filter(route => route.next_month is :closed)
}

// The open queues that have no governing cutoff for next month yet.
pub fn Card.undecided_routes(self) -> List<Route> {
  @open_routes().filter(route => route.next_month is :blank)
}

// A row on the at-risk list accounts for each of the family's open queues, and never lets one
// that's known to close pass for one that might stay open.
pub proof fn at_risk_rows_say_what_closes(
  office: Office,
  month: YearMonth,
  next: YearMonth,
  card: Card,
) {
  require month.plus_months(1) == next
  require deal(office, month).has(card) and card.risk is some(:closing | :thin(_) | :switch)

  spec closing = card.closing_routes()
  spec undecided = card.undecided_routes()
  claim every route in card.routes {
    is_open = is_through(route.place, office.tables, month)
    is_blank = office.tables.cutoff(next, route.place.queue) is none
    undecided.has(route) == (is_open and is_blank)
      and closing.has(route) == (is_open and not is_blank)
  }

  claim every route in closing { not is_through(route.place, office.tables, next) }

  // No sentence is left without a queue to name.
  claim if card.risk is some(:closing) {
    undecided.is_empty() and not closing.is_empty()
  } else {
    not undecided.is_empty()
  }

  // The card's risk was found from the family's places, and its routes are those same places.
  prove is_true_to(card, office, month) and has_true_flags(card, office, month)
  prove months.after(month) == next
  prove every i in 0..card.routes.size { card.routes[i].place == card.family.places[i] }
  prove (card.risk is some(:closing)) == every route in card.routes {
    if route.is_open { office.tables.cutoff(next, route.place.queue) is not none }
  }
}

// A turn is known to be near, or is estimated within the firm's lead time.
spec fn calls_for_paperwork(wait: Wait, firm: Firm) -> Bool {
  if wait is :next_month | :on_return { return true }
  :within(range) = wait else return false
  planned = if firm.planning is :likely { range.likely } else { some(range.soonest) }
  planned is some(count) and count <= firm.lead_months
}

spec fn is_due_as_shown(route: Route, firm: Firm) -> Bool {
  route.is_open or calls_for_paperwork(route.wait, firm)
}

spec fn should_start(card: Card, firm: Firm) -> Bool {
  card.family.filing is none and not card.family.paperwork.is_started and any route in card.routes {
    is_due_as_shown(route, firm) or calls_for_paperwork(route.other_wait, firm)
  }
}

fn is_due(wait: Wait, firm: Firm) -> Bool {
  match wait {
    :next_month | :on_return => true
    :within(range) => match firm.planning {
      :soonest => range.soonest <= firm.lead_months
      :likely => range.likely is some(likely) and likely <= firm.lead_months
    }
    :stalled | :unknown => false
  }
}

// `if_governs` is given only if nothing but the chart that the card doesn't show calls for
// paperwork.
pub data Reason { route: Route, if_governs: Chart? = none }

// Why this family's paperwork should begin, if it hasn't yet.
pub fn Card.reason_to_start(self, firm: Firm) -> Reason? {
  claim (result is not none) == should_start(self, firm)
  claim if result is some(reason) { @routes.has(reason.route) }
  claim if result is some(reason) {
    if reason.if_governs is some(chart) {
      chart != reason.route.wait_chart
        and calls_for_paperwork(reason.route.other_wait, firm)
        and every route in @routes { not is_due_as_shown(route, firm) }
    } else {
      is_due_as_shown(reason.route, firm)
    }
  }

  if @family.filing is not none or @family.paperwork.is_started { return none }
  due = @routes.filter(route => route.is_open or is_due(route.wait, firm))
  if due.min_by(route => route.rank()) is some(route) { return Reason { route } }

  due_by_other = @routes.filter(route => is_due(route.other_wait, firm))
  nearest = try due_by_other.min_by(route => route.other_wait.rank())
  Reason { route: nearest, if_governs: nearest.wait_chart.other() }
}

// The families whose paperwork should start now.
pub fn to_start(cards: [Card], firm: Firm) -> List<Card> {
  claim is_permutation(result, cards.filter(card => should_start(card, firm)))

  by_urgency(cards.filter(card => card.reason_to_start(firm) is not none))
}

// Whatever the firm's rules, nobody whose turn has come, or comes next month, is overlooked. The
// rule is `should_start`, and this would catch a slip made both there and in the code.
pub proof fn no_turn_is_overlooked(cards: [Card], firm: Firm, card: Card) {
  require cards.has(card) and card.family.filing is none and not card.family.paperwork.is_started
  claim if card.routes.any(route => route.is_open or route.wait is :next_month) {
    to_start(cards, firm).has(card)
  }
}

// How many families might belong on that list, if there were enough history to tell.
pub fn count_unjudged(cards: [Card], firm: Firm) -> Int {
  cards.count(
    card => card.stage == :waiting
      and card.reason_to_start(firm) is none
      and card.routes.any(route => route.wait is :unknown)
  )
}
