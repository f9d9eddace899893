// What a table would do to the unfiled families, worked out before it's saved.
import time { YearMonth }
import ./cutoffs { Table, Tables }
import ./eligibility { has_way_through }
import ./families { Family }
import ./months
import ./office { Office }
import ./risk { is_loss_of, is_risk_of }

pub data Impact { opens_for: List<Text> = [], shuts_out: List<Text> = [] }

fn with_table(tables: Tables, month: YearMonth, table: Table) -> Tables {
  var proposed = copy tables
  proposed.by_month[month] = table
  proposed
}

// The family would stop being eligible in this month, or get a "Pulled back" in it, or get a
// "Closes after" in the month before.
spec fn gets_bad_news(family: Family, was: Tables, now: Tables, month: YearMonth) -> Bool {
  last = months.before(month)
  (has_way_through(family, was, month) and not has_way_through(family, now, month))
    or (is_loss_of(none, family, was, month) and not is_loss_of(none, family, now, month))
    or (is_risk_of(some(:closing), family, now, last, 0)
      and not is_risk_of(some(:closing), family, was, last, 0))
}

// A correction is compared with the table that it replaces, and a new table with the month before.
pub fn of(office: Office, month: YearMonth, table: Table) -> Impact {
  spec saved = with_table(office.tables, month, table)
  claim every _, family in office.families {
    if family.filing is none and gets_bad_news(family, office.tables, saved, month) {
      result.shuts_out.has(family.name)
    }
  }

  claim every name in result.shuts_out {
    any _, family in office.families {
      family.name == name and family.filing is none and not has_way_through(family, saved, month)
    }
  }

  is_correction = office.tables.has(month)
  baseline = if is_correction { month } else { months.before(month) }
  proposed = with_table(office.tables, month, table)

  var impact = Impact {}
  for _, family in office.families {
    if family.filing is not none { continue }
    had = eligibility.openings(family, office.tables, baseline)
    has = eligibility.openings(family, proposed, month)

    // A new table starts out blank, which isn't yet news about anybody.
    is_decided = is_correction or had.any(opening => table.has(opening.place.queue))
    if had.is_empty() and not has.is_empty() { impact.opens_for.push(family.name) }
    if has.is_empty() and not had.is_empty() and is_decided { impact.shuts_out.push(family.name) }
  }

  impact
}
