// What a table would do to the unfiled families, worked out before it's saved.
import time { YearMonth }
import ./cutoffs { Table, Tables }
import ./eligibility { has_way_through, is_through }
import ./families { Family }
import ./months
import ./office { Office }
import ./risk { is_loss_of, is_risk_of }

pub data Impact {
  opens_for: List<Text> = [],
  shuts_out: List<Text> = [],
  // The table lets these through, and the next month's then shuts them out.
  next_shuts_out: List<Text> = [],
}

spec fn differ_only_in(month: YearMonth, was: Tables, now: Tables) -> Bool {
  every other: YearMonth {
    other == month or now.by_month.get(other) == was.by_month.get(other)
  }
}

fn with_table(tables: Tables, month: YearMonth, table: Table) -> Tables {
  claim differ_only_in(month, tables, result) and result.by_month.get(month) == table

  var proposed = copy tables
  proposed.by_month[month] = table
  proposed
}

spec fn is_newly_closing(family: Family, was: Tables, now: Tables, month: YearMonth) -> Bool {
  is_risk_of(some(:closing), family, now, month, 0)
    and not is_risk_of(some(:closing), family, was, month, 0)
}

spec fn is_newly_pulled_back(family: Family, was: Tables, now: Tables, month: YearMonth) -> Bool {
  is_loss_of(none, family, was, month) and not is_loss_of(none, family, now, month)
}

// "Shuts out" has to name a family that would stop being eligible in this month, or get a "Pulled
// back" in it, or get a "Closes after" in the month before.
spec fn is_for_shuts_out_line(family: Family, was: Tables, now: Tables, month: YearMonth) -> Bool {
  opaque

  (has_way_through(family, was, month) and not has_way_through(family, now, month))
    or is_newly_pulled_back(family, was, now, month)
    or is_newly_closing(family, was, now, months.before(month))
}

// "February's table then shuts out", in January's preview, names a family that would get a "Closes
// after" in this month, or a "Pulled back" in the next. Each mark goes by two months' tables, so
// the two lines have all that one table can bring about.
spec fn is_for_next_shuts_out_line(
  family: Family,
  was: Tables,
  now: Tables,
  month: YearMonth,
) -> Bool {
  opaque

  is_newly_closing(family, was, now, month)
    or is_newly_pulled_back(family, was, now, months.after(month))
}

// A correction opens for those whom the saved table didn't, and a new table for those whom the
// month before didn't.
pub fn of(office: Office, month: YearMonth, table: Table) -> Impact {
  spec saved = with_table(office.tables, month, table)
  claim every _, family in office.families {
    if family.filing is none and is_for_shuts_out_line(family, office.tables, saved, month) {
      result.shuts_out.has(family.name)
    }
  }

  claim every _, family in office.families {
    if family.filing is none and is_for_next_shuts_out_line(family, office.tables, saved, month) {
      result.next_shuts_out.has(family.name)
    }
  }

  claim every name in result.next_shuts_out {
    any _, family in office.families {
      family.name == name
        and family.filing is none
        and has_way_through(family, saved, month)
        and is_for_next_shuts_out_line(family, office.tables, saved, month)
    }
  }

  claim every name in result.shuts_out {
    any _, family in office.families {
      family.name == name and family.filing is none and not has_way_through(family, saved, month)
    }
  }

  (was, now) = (office.tables, with_table(office.tables, month, table))
  last = months.before(month)
  baseline = if was.has(month) { month } else { last }
  unfiled = office.families.values().filter(family => family.filing is none)
  let_in =
    unfiled.filter(family => is_open(family, now, month) and not is_open(family, was, baseline))
  shut_out = unfiled.filter(family => is_shut_out(family, was, now, month))
  shut_out_next = unfiled.filter(family => is_shut_out_next(family, was, now, month))

  // The lists are drawn from just the unfiled families, by the tables that the claims are about.
  prove identical(now, saved) and differ_only_in(month, was, now)
  prove every _, family in office.families { family.filing is not none or unfiled.has(family) }
  prove every family in unfiled {
    family.filing is none and any _, other in office.families { other == family }
  }

  prove every family in shut_out {
    unfiled.has(family) and not has_way_through(family, now, month)
  }

  prove every family in shut_out_next {
    unfiled.has(family)
      and has_way_through(family, now, month)
      and is_for_next_shuts_out_line(family, was, now, month)
  }

  Impact {
    opens_for: let_in.map(family => family.name),
    shuts_out: shut_out.map(family => family.name),
    next_shuts_out: shut_out_next.map(family => family.name),
  }
}

fn is_open(family: Family, tables: Tables, month: YearMonth) -> Bool {
  not eligibility.openings(family, tables, month).is_empty()
}

// A blank isn't yet news about anybody, so a queue's first cutoff for a month is held against the
// month before, whenever it's typed.
fn is_shut_out(family: Family, was: Tables, now: Tables, month: YearMonth) -> Bool {
  claim if differ_only_in(month, was, now) and is_for_shuts_out_line(family, was, now, month) {
    result
  }

  claim if result { not has_way_through(family, now, month) }

  last = months.before(month)
  prove if differ_only_in(month, was, now) {
    every place in family.places { is_through(place, now, last) == is_through(place, was, last) }
  }

  if is_open(family, now, month) { return false }
  is_open(family, was, month)
    or eligibility.openings(family, was, last).any(
      opening => was.cutoff(month, opening.place.queue) is none
        and now.cutoff(month, opening.place.queue) is not none
    )
}

fn is_shut_out_next(family: Family, was: Tables, now: Tables, month: YearMonth) -> Bool {
  claim result == is_for_next_shuts_out_line(family, was, now, month)
  claim if result { has_way_through(family, now, month) }

  next = months.after(month)
  (is_closing(family, now, month) and not is_closing(family, was, month))
    or (risk.lost_opening(family, now, next) is not none
      and risk.lost_opening(family, was, next) is none)
}

// The firm's thin margin has no say in this.
fn is_closing(family: Family, tables: Tables, month: YearMonth) -> Bool {
  risk.risk(family, tables, month, 0) is some(:closing)
}
