// Who may proceed. Nothing here knows of forecasts or the firm's rules.
import time { YearMonth }
import ./cutoffs { Tables }
import ./families { Family, Opening, Place }

pub table Stage | label: Str {
  waiting       | "Waiting"
  preparing     | "Preparing"
  eligible      | "Eligible"
  filed         | "Filed"
}

// The rule as the owner gives it, written apart from the code that applies it.
pub spec fn is_through(place: Place, tables: Tables, month: YearMonth) -> Bool {
  table = tables.by_month.get(month) else return false
  row = table.get(place.queue) else return false
  cutoff = if row.governing is :dates_for_filing { row.dates_for_filing } else { row.final_action }
  match cutoff {
    some(:before(limit)) => place.date < limit
    some(:current) => true
    else => false
  }
}

pub spec fn has_way_through(family: Family, tables: Tables, month: YearMonth) -> Bool {
  any place in family.places { is_through(place, tables, month) }
}

pub fn opening_for(place: Place, tables: Tables, month: YearMonth) -> Opening? {
  claim (result is not none) == is_through(place, tables, month)
  claim if result is some(opening) {
    opening.place == place
      and tables.cutoff(month, place.queue) == opening.cutoff
      and tables.row(month, place.queue).governing == opening.chart
  }

  row = tables.row(month, place.queue)
  cutoff = try row.cutoff()
  if cutoff.admits(place.date) { Opening { place, cutoff, chart: row.governing } } else { none }
}

// Every one of a family's places that this month's table lets through.
pub fn openings(family: Family, tables: Tables, month: YearMonth) -> List<Opening> {
  claim result.is_empty() == not has_way_through(family, tables, month)
  claim every opening in result {
    family.places.has(opening.place)
      and is_through(opening.place, tables, month)
      and tables.cutoff(month, opening.place.queue) == opening.cutoff
      and tables.row(month, opening.place.queue).governing == opening.chart
  }

  claim every place in family.places {
    if is_through(place, tables, month) {
      any opening in result { opening.place == place }
    }
  }

  family.places.filter_map(place => opening_for(place, tables, month))
}

// A stage is never stored. It's worked out afresh from the month's table, so a retreat pulls a card
// back without anything about the family being changed.
pub fn stage(family: Family, tables: Tables, month: YearMonth) -> Stage {
  spec is_open = has_way_through(family, tables, month)
  claim (result == :filed) == (family.filing is not none)
  claim (result == :eligible) == (family.filing is none and is_open)
  claim (result == :preparing)
    == (family.filing is none and not is_open and family.paperwork.is_started)

  if family.filing is not none { return :filed }
  if not openings(family, tables, month).is_empty() { return :eligible }
  if family.paperwork.is_started { :preparing } else { :waiting }
}

pub proof fn other_months_do_not_matter(
  family: Family,
  one: Tables,
  other: Tables,
  month: YearMonth,
) {
  claim if one.by_month.get(month) == other.by_month.get(month) {
    stage(family, one, month) == stage(family, other, month)
  }
}

pub proof fn no_table_no_eligibility(family: Family, tables: Tables, month: YearMonth) {
  claim if not tables.has(month) { stage(family, tables, month) != :eligible }
}

// Whatever is in a chart that doesn't govern, it moves no card.
pub proof fn the_other_chart_does_not_matter(
  family: Family,
  one: Tables,
  other: Tables,
  month: YearMonth,
) {
  require every place in family.places {
    (a, b) = (one.row(month, place.queue), other.row(month, place.queue))
    a.governing == b.governing and match a.governing {
      :final_action => a.final_action == b.final_action
      :dates_for_filing => a.dates_for_filing == b.dates_for_filing
    }
  }

  claim stage(family, one, month) == stage(family, other, month)
}
