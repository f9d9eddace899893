// The order of the cards, in a column or a list.
import ./cards { Card }
import ./eligibility { Stage }

// Sorts the cards that need attention first, and the newest filings.
fn urgency(card: Card) -> (Int, Int, Int) {
  if card.family.filing is some(filing) { return (-filing.date.day_number(), 0, 0) }
  match card.risk {
    some(:closing) => (-5, 0, 0)
    some(:thin(days)) => (-4, days, 0)
    some(:switch) => (-3, 0, 0)
    some(:unconfirmed) => (-2, 0, 0)
    some(:holds) => (-1, 0, 0)
    none => card.best_route().wait.rank()
  }
}

pub fn by_urgency(cards: [Card]) -> List<Card> {
  claim is_permutation(result, cards)

  cards.sorted_by(card => (urgency(card), card.id))
}

// A card that has just been pulled back goes to the top, where it will be noticed.
pub fn lane(cards: [Card], stage: Stage) -> List<Card> {
  claim is_permutation(result, cards.filter(card => card.stage == stage))

  by_urgency(cards.filter(card => card.stage == stage)).sorted_by(card => card.lost is none)
}
