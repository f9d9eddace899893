// Deals a card for each family, which has all that the board says of it in one month.
import time { YearMonth }
import ./approval { Approval, is_approval_of }
import ./cutoffs { Chart, Cutoff, QueueId }
import ./eligibility { Stage, has_way_through, is_through }
import ./families { Family, FamilyId, Place }
import ./forecast { Wait }
import ./months
import ./office { Office }
import ./outlook { Outlook, knows_next }
import ./risk { Loss, Risk, is_loss_of, is_risk_of }

// What next month's governing cutoff does to a place. It's blank until that cutoff is entered.
pub type NextMonth = blank | open | closed

// One of the queues that a family stands in. `chart` and `cutoff` are those that govern it this
// month.
pub data Route {
  place: Place,
  queue_name: Text,
  chart: Chart,
  cutoff: Cutoff?,
  is_open: Bool,
  next_month: NextMonth,
  // The wait that's shown is by `wait_chart`, and `other_wait` is by the other chart.
  wait_chart: Chart,
  wait: Wait,
  other_wait: Wait,
}

pub data Card {
  key id: FamilyId,
  family: Family,
  stage: Stage,
  routes: List<Route>,
  // These two are none for a family that has filed.
  risk: Risk?,
  lost: Loss?,
  // This is none for one that hasn't.
  approval: Approval?,
}

// A card may be in Eligible only with a named queue that this month's own table opens, and the
// other way around.
pub spec fn is_true_to(card: Card, office: Office, month: YearMonth) -> Bool {
  office.families.get(card.id) == card.family
    and (card.stage == :filed) == (card.family.filing is not none)
    and (card.stage == :eligible)
      == (card.family.filing is none and has_way_through(card.family, office.tables, month))
    and (card.stage != :preparing or card.family.paperwork.is_started)
    and (card.stage != :waiting or not card.family.paperwork.is_started)
    and (card.stage != :eligible or card.routes.any(route => route.is_open))
    and card.routes.map(route => route.place) == card.family.places
    and every route in card.routes { is_true_route(route, office, month) }
}

// All that a route states as a fact, "Opens in" included, comes from its own queue's entered
// cutoffs.
spec fn is_true_route(route: Route, office: Office, month: YearMonth) -> Bool {
  office.queues.get(route.place.queue) == route.queue_name
    and route.chart == office.tables.row(month, route.place.queue).governing
    and route.cutoff == office.tables.cutoff(month, route.place.queue)
    and route.is_open == is_through(route.place, office.tables, month)
    and if month.plus_months(1) is some(next) {
      (route.next_month is :open) == is_through(route.place, office.tables, next)
        and (route.next_month is :blank) == (office.tables.cutoff(next, route.place.queue) is none)
        and (route.wait is :next_month) == (route.next_month is :open)
    }
}

// "Closes after", a thin margin, "Pulled back" and "Final action reached" are shown just when
// they're so.
pub spec fn has_true_flags(card: Card, office: Office, month: YearMonth) -> Bool {
  if card.family.filing is some(filing) {
    return card.risk is none
      and card.lost is none
      and card.approval is some(given)
      and is_approval_of(given, filing, office.tables, month)
  }

  card.approval is none
    and is_risk_of(card.risk, card.family, office.tables, month, office.firm.thin_margin_days)
    and is_loss_of(card.lost, card.family, office.tables, month)
}

// An estimate is made from its own queue's history, for its own place's date.
spec fn has_own_estimates(card: Card, office: Office, month: YearMonth) -> Bool {
  every route in card.routes { goes_by(route, outlook_in(office, route.place.queue, month)) }
}

spec fn goes_by(route: Route, known: Outlook) -> Bool {
  route.wait_chart == known.chart
    and route.wait == known.wait_for(route.place.date)
    and route.other_wait == known.other.wait_for(route.place.date)
}

pub fn deal(office: Office, month: YearMonth) -> List<Card> {
  claim result.map(card => card.id) == office.families.keys()
  claim every card in result { is_true_to(card, office, month) }
  claim every card in result { has_true_flags(card, office, month) }
  claim every card in result { has_own_estimates(card, office, month) }

  outlooks = Map.of(office.queues.keys(), queue => (queue, outlook_in(office, queue, month)))
  office.families.keys().map(id => card_for(office, id, month, outlooks))
}

fn outlook_in(office: Office, queue: QueueId, month: YearMonth) -> Outlook {
  claim knows_next(result, office.tables, queue, month)

  outlook.of(office.tables, queue, month, office.firm.history_months)
}

fn card_for(office: Office, id: FamilyId, month: YearMonth, outlooks: Map<Int, Outlook>) -> Card {
  proved require every queue, known in outlooks {
    known == outlook_in(office, queue, month) and knows_next(known, office.tables, queue, month)
  }

  claim result.id == id and is_true_to(result, office, month)
  claim has_true_flags(result, office, month) and has_own_estimates(result, office, month)

  (family, tables) = (office.families[id], office.tables)
  is_filed = family.filing is not none
  Card {
    id,
    family,
    stage: eligibility.stage(family, tables, month),
    routes: family.places.map(place => route_for(office, place, month, outlooks[place.queue])),
    risk: if is_filed {
      none
    } else {
      risk.risk(family, tables, month, office.firm.thin_margin_days)
    },
    lost: if is_filed { none } else { risk.lost_opening(family, tables, month) },
    approval: family.filing.map(filing => approval.of(filing, tables, month)),
  }
}

fn route_for(office: Office, place: Place, month: YearMonth, known: Outlook) -> Route {
  proved require knows_next(known, office.tables, place.queue, month)
  claim result.place == place and is_true_route(result, office, month)
  claim goes_by(result, known)

  row = office.tables.row(month, place.queue)
  Route {
    place,
    queue_name: office.queue_name(place.queue),
    chart: row.governing,
    cutoff: row.cutoff(),
    is_open: eligibility.opening_for(place, office.tables, month) is not none,
    next_month: match office.tables.cutoff(months.after(month), place.queue) {
      none => :blank
      some(cutoff) if cutoff.admits(place.date) => :open
      some(_) => :closed
    },
    wait_chart: known.chart,
    wait: known.wait_for(place.date),
    other_wait: known.other.wait_for(place.date),
  }
}

// Nobody is hurried into filing who can still file next month, or told that they can when they
// can't. The rule is `is_risk_of`, and this would catch a slip made both there and in the code.
pub proof fn no_warning_misleads(office: Office, month: YearMonth, card: Card) {
  require deal(office, month).has(card)
  claim if has_way_through(card.family, office.tables, months.after(month)) {
    card.risk is none or card.risk is some(:holds)
  } else {
    card.risk is not some(:holds)
  }
}

// The queues that this month's table opens to the family.
pub fn Card.open_routes(self) -> List<Route> { @routes.filter(route => route.is_open) }

// Sorts the open routes first, and then those that could open soonest.
pub fn Route.rank(self) -> (Bool, (Int, Int, Int)) { (not @is_open, @wait.rank()) }

// The route that's open, or else the one that could open first.
pub fn Card.best_route(self) -> Route {
  claim @routes.has(result)
  claim result.is_open == @routes.any(route => route.is_open)
  claim if not result.is_open {
    (result.wait is :next_month) == @routes.any(route => route.wait is :next_month)
  }

  @routes.min_by(route => route.rank()) else panic("every family has a place")
}
