// Who is about to lose an opening, and who has just lost one.
import time { YearMonth }
import ./cutoffs { Tables }
import ./eligibility { has_way_through, is_through }
import ./families { Family, Opening }
import ./months

// What next month holds for a family that has an opening now.
pub type Risk =
  | closing          // Next month's table shuts every queue that's open to them.
  | thin(days: Int)  // It isn't known yet, and a retreat of this many days would shut them out.
  | unconfirmed      // It isn't known yet, and they have room to spare.
  | holds            // Next month's table lets them through too.

// How far the cutoff would have to retreat to shut this opening. It's none for a current queue.
pub fn margin(opening: Opening) -> Int? {
  :before(limit) = opening.cutoff else return none
  time.days_between(opening.place.date, limit)
}

// It's none for a family that has no opening this month.
pub fn risk(family: Family, tables: Tables, month: YearMonth, thin_days: Int) -> Risk? {
  spec next_month = months.after(month)
  spec is_open = has_way_through(family, tables, month)
  spec stays_open = has_way_through(family, tables, next_month)
  claim (result is none) == not is_open
  claim (result == some(:holds)) == (is_open and stays_open)

  // Nobody loses an opening without a warning, once next month's cutoffs for it are entered.
  claim (result == some(:closing))
    == (is_open and not stays_open and every place in family.places {
      if is_through(place, tables, month) { tables.cutoff(next_month, place.queue) is not none }
    })

  next = months.after(month)
  openings = eligibility.openings(family, tables, month)
  if openings.is_empty() { return none }
  if not eligibility.openings(family, tables, next).is_empty() { return :holds }

  undecided = openings.filter(opening => tables.cutoff(next, opening.place.queue) is none)
  if undecided.is_empty() { return :closing }
  if undecided.any(opening => margin(opening) is none) { return :unconfirmed }
  widest = undecided.filter_map(margin).max() else panic("each of them has a margin")
  if widest <= thin_days { :thin(widest) } else { :unconfirmed }
}

// The opening that this month's table took away, for a family that's left with none. A cutoff that
// simply hasn't been entered isn't a retreat.
pub fn lost_opening(family: Family, tables: Tables, month: YearMonth) -> Opening? {
  claim if result is some(lost) {
    is_through(lost.place, tables, months.before(month))
      and not has_way_through(family, tables, month)
  }

  if not eligibility.openings(family, tables, month).is_empty() { return none }
  last_month = eligibility.openings(family, tables, months.before(month))
  last_month.first_where(opening => tables.cutoff(month, opening.place.queue) is not none)
}
