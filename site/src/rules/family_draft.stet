// A family as it's being typed, and what's wrong with it.
import time { Date }
import unicode
import ./cutoffs { QueueId }
import ./families { Family, Place }
import ./months { earliest_year }
import ./names { is_legible }

pub data PlaceDraft { queue: QueueId? = none, date: Date? = none }

pub data FamilyDraft {
  name: Text = "",
  places: List<PlaceDraft> = [PlaceDraft {}],
  notes: Text = "",
}

// Rows are counted from 1.
pub type Problem =
  | no_name
  | no_queue(row: Int)
  | repeated_queue(row: Int)
  | no_date(row: Int)
  | impossible_date(row: Int)

pub fn of(family: Family) -> FamilyDraft {
  places = family.places.map(place => PlaceDraft { queue: place.queue, date: place.date })
  FamilyDraft { name: family.name, places, notes: family.notes }
}

pub fn FamilyDraft.finish(self, today: Date) -> Family {
  // The dates that are saved are the ones that were typed, each in its own queue.
  claim if succeeds { of(result).places == @places }
  claim if succeeds { is_legible(result.name) }
  claim if succeeds {
    every place in result.places { place.date <= today }
  }

  name = unicode.trim(@name)
  if not is_legible(name) { fail Problem.no_name }

  var places = List<Place>()
  for i, draft in @places {
    queue = draft.queue else fail Problem.no_queue(i + 1)
    if places.any(place => place.queue == queue) { fail Problem.repeated_queue(i + 1) }
    date = draft.date else fail Problem.no_date(i + 1)
    if date > today or date.year < earliest_year { fail Problem.impossible_date(i + 1) }
    places.push(Place { queue, date })
  }

  Family { name, places, notes: unicode.trim(@notes) }
}
