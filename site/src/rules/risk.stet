// Who is about to lose an opening, and who has just lost one.
import time { YearMonth }
import ./cutoffs { Chart, Tables }
import ./eligibility { has_way_through, is_through }
import ./families { Family, Opening, Place }
import ./months

// What next month holds for a family that has an opening now.
pub type Risk =
  | closing          // Next month's table shuts every queue that's open to them.
  | thin(days: Int)  // It isn't known yet, and a retreat of this many days would shut them out.
  | switch           // It isn't known yet, and a switch to Final action would shut them out.
  | unconfirmed      // It isn't known yet, and they have room to spare.
  | holds            // Next month's table lets them through too.

// How far the cutoff would have to retreat to shut this opening. It's none for a current queue.
pub fn margin(opening: Opening) -> Int? {
  :before(limit) = opening.cutoff else return none
  time.days_between(opening.place.date, limit)
}

// A place that's through this month, in a queue whose cutoff for next month isn't entered.
spec fn is_undecided(place: Place, tables: Tables, month: YearMonth) -> Bool {
  is_through(place, tables, month) and tables.cutoff(months.after(month), place.queue) is none
}

// The cutoff is a date, and a retreat of this many days would reach the place's own.
spec fn is_within(days: Int, place: Place, tables: Tables, month: YearMonth) -> Bool {
  tables.cutoff(month, place.queue) is some(:before(limit))
    and limit.day_number() - days <= place.date.day_number()
}

// This month's Final action cutoff is entered, and doesn't let the place through.
spec fn misses_final_action(place: Place, tables: Tables, month: YearMonth) -> Bool {
  match tables.row(month, place.queue).final_action {
    some(:before(limit)) => place.date >= limit
    some(:unavailable) => true
    else => false
  }
}

// Says just when each warning is given, so that none is missed and none is false.
pub spec fn is_risk_of(
  given: Risk?,
  family: Family,
  tables: Tables,
  month: YearMonth,
  thin_days: Int,
) -> Bool {
  is_open = has_way_through(family, tables, month)
  stays_open = has_way_through(family, tables, months.after(month))
  is_decided = every place in family.places { not is_undecided(place, tables, month) }
  is_thin = every place in family.places {
    if is_undecided(place, tables, month) { is_within(thin_days, place, tables, month) }
  }

  needs_second_chart = every place in family.places {
    if is_undecided(place, tables, month) { misses_final_action(place, tables, month) }
  }

  is_unconfirmed = is_open and not stays_open and not is_decided and not is_thin
  match given {
    none => not is_open
    some(:holds) => is_open and stays_open
    some(:closing) => is_open and not stays_open and is_decided
    some(:switch) => is_unconfirmed and needs_second_chart
    some(:unconfirmed) => is_unconfirmed and not needs_second_chart
    some(:thin(days)) => is_open
      and not stays_open
      and not is_decided
      and is_thin
      and is_least_retreat(days, family, tables, month)
  }
}

// A retreat of this many days would shut every undecided place, and one of a day less wouldn't.
spec fn is_least_retreat(days: Int, family: Family, tables: Tables, month: YearMonth) -> Bool {
  shuts_all = every place in family.places {
    if is_undecided(place, tables, month) { is_within(days, place, tables, month) }
  }

  shuts_all and any place in family.places {
    is_undecided(place, tables, month) and not is_within(days - 1, place, tables, month)
  }
}

// It's none for a family that has no opening this month.
pub fn risk(family: Family, tables: Tables, month: YearMonth, thin_days: Int) -> Risk? {
  claim is_risk_of(result, family, tables, month, thin_days)

  next = months.after(month)
  openings = eligibility.openings(family, tables, month)
  if openings.is_empty() { return none }
  if not eligibility.openings(family, tables, next).is_empty() { return :holds }

  undecided = openings.filter(opening => tables.cutoff(next, opening.place.queue) is none)

  // These openings are the claim's undecided places, no more and no fewer.
  prove every opening in undecided {
    family.places.has(opening.place)
      and is_undecided(opening.place, tables, month)
      and tables.cutoff(month, opening.place.queue) == opening.cutoff
  }

  prove every place in family.places {
    if is_undecided(place, tables, month) {
      any opening in undecided { opening.place == place }
    }
  }

  if undecided.is_empty() { return :closing }
  is_exposed = undecided.all(opening => is_shut_by_final_action(opening.place, tables, month))
  unless_thin: Risk = if is_exposed { :switch } else { :unconfirmed }
  if undecided.any(opening => margin(opening) is none) { return unless_thin }
  widest = undecided.filter_map(margin).max() else panic("each of them has a margin")
  prove any opening in undecided { margin(opening) == widest }
  prove every opening in undecided { is_within(widest, opening.place, tables, month) }
  prove any opening in undecided { not is_within(widest - 1, opening.place, tables, month) }
  prove is_least_retreat(widest, family, tables, month)
  if widest <= thin_days { :thin(widest) } else { unless_thin }
}

fn is_shut_by_final_action(place: Place, tables: Tables, month: YearMonth) -> Bool {
  claim result == misses_final_action(place, tables, month)

  tables.row(month, place.queue).final_action is some(cutoff) and not cutoff.admits(place.date)
}

// The place that a family was pulled back from. `switched_to` is none if its queue is governed by
// the same chart as last month.
pub data Loss { place: Place, switched_to: Chart? }

// A place that was through last month, and that a cutoff entered for this month shuts.
spec fn is_cut_off(place: Place, tables: Tables, month: YearMonth) -> Bool {
  is_through(place, tables, months.before(month))
    and tables.cutoff(month, place.queue) is not none
    and not is_through(place, tables, month)
}

// Says just when a family counts as pulled back, from which place, and whether by a switch.
pub spec fn is_loss_of(given: Loss?, family: Family, tables: Tables, month: YearMonth) -> Bool {
  is_open = has_way_through(family, tables, month)
  if given is some(lost) {
    was = tables.row(months.before(month), lost.place.queue).governing
    now = tables.row(month, lost.place.queue).governing
    not is_open
      and family.places.has(lost.place)
      and is_cut_off(lost.place, tables, month)
      and lost.switched_to == if was == now { none } else { some(now) }
  } else {
    is_open or every place in family.places { not is_cut_off(place, tables, month) }
  }
}

// The opening that this month's table took away, for a family that's left with none. A cutoff that
// simply hasn't been entered isn't a retreat.
pub fn lost_opening(family: Family, tables: Tables, month: YearMonth) -> Loss? {
  claim is_loss_of(result, family, tables, month)

  // A queue that a card says retreated really did, within the chart that governs it.
  claim if result is some(lost) and lost.switched_to is none {
    tables.series(lost.place.queue, tables.row(month, lost.place.queue).governing)
        .movement_into(month)
      is some(:retreated(_))
  }

  if not eligibility.openings(family, tables, month).is_empty() { return none }
  last_month = eligibility.openings(family, tables, months.before(month))
  lost =
    try last_month.first_where(opening => tables.cutoff(month, opening.place.queue) is not none)
  governing = tables.row(month, lost.place.queue).governing
  Loss { place: lost.place, switched_to: if governing == lost.chart { none } else { governing } }
}
