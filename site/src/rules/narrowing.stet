// What the board shows when it's narrowed to one queue. `only` is the queue that's chosen under
// Show, and is none for all of them.
import time { YearMonth }
import ./cards { Card, Route, deal, is_true_to }
import ./cutoffs { QueueId }
import ./eligibility { has_way_through, is_through }
import ./forecast { Wait }
import ./office { Office }

// The cards that have a place in the chosen queue, or all of them if none is chosen.
pub fn narrow(take cards: List<Card>, only: QueueId?) -> List<Card> {
  // Each card that stays is as it was, and in the same order.
  claim if only is some(queue) {
    result == cards.filter(card => any place in card.family.places { place.queue == queue })
  } else {
    result == cards
  }

  queue = only else return cards
  cards.filter(card => card.family.is_in(queue))
}

// The queues that get a row on the card.
pub fn shown_routes(card: Card, only: QueueId?) -> List<Route> {
  claim if only is some(queue) {
    result == card.routes.filter(route => route.place.queue == queue)
  } else {
    result == card.routes
  }

  card.routes.filter(route => only is none or only == route.place.queue)
}

// The wait on a card that's in Waiting or Preparing.
pub fn shown_wait(card: Card, only: QueueId?) -> Wait {
  claim if only is some(queue) {
    any route in card.routes { route.place.queue == queue and route.wait == result }
  } else {
    result == card.best_route().wait
  }

  if only is none { return card.best_route().wait }
  shown_routes(card, only).first()?.wait else panic("a card is shown only in its own queues")
}

// The queues after "Eligible through". An eligible card has to name one that makes it so, and so
// keeps the others if the chosen queue is shut.
pub fn named_routes(card: Card, only: QueueId?) -> List<Route> {
  claim if only is some(queue)
      and card.routes.any(route => route.is_open and route.place.queue == queue) {
    not result.is_empty()
      and every route in result { card.open_routes().has(route) and route.place.queue == queue }
  } else {
    result == card.open_routes()
  }

  named = shown_routes(card, only).filter(route => route.is_open)
  if named.is_empty() { card.open_routes() } else { named }
}

// From the office to the names that a card prints, whichever queue is chosen.
pub proof fn eligible_cards_name_their_queues(
  office: Office,
  month: YearMonth,
  card: Card,
  only: QueueId?,
) {
  require deal(office, month).has(card)

  spec named = named_routes(card, only)
  claim if card.stage == :eligible { not named.is_empty() }

  // Each is a queue that this month's table opens to the family, with the chart that governs it.
  claim every route in named {
    card.family.places.has(route.place)
      and is_through(route.place, office.tables, month)
      and office.queues.get(route.place.queue) == route.queue_name
      and not route.queue_name.is_blank()
      and route.chart == office.tables.row(month, route.place.queue).governing
  }

  // No such queue is left out, unless another is chosen.
  claim every place in card.family.places {
    if is_through(place, office.tables, month) and (only is none or only == place.queue) {
      any route in named { route.place == place }
    }
  }

  // The named routes are among the card's own, each of which is true to the office.
  prove is_true_to(card, office, month)
  prove every route in named { card.routes.has(route) and route.is_open }
}

// Whether the family can still file next month, but in none of the queues that its card names.
pub fn holds_elsewhere(card: Card, only: QueueId?) -> Bool {
  card.risk is some(:holds) and not named_routes(card, only).any(route => route.next_month is :open)
}

// A card never lets "Still eligible" pass for news about a queue that's shut next month.
pub proof fn still_eligible_cards_say_where(
  office: Office,
  month: YearMonth,
  card: Card,
  only: QueueId?,
) {
  require deal(office, month).has(card)
  claim if month.plus_months(1) is some(next) {
    holds_elsewhere(card, only)
      == (card.stage == :eligible
        and has_way_through(card.family, office.tables, next)
        and every route in named_routes(card, only) {
          not is_through(route.place, office.tables, next)
        })
  }
}
