// What a table would do to the unfiled families, worked out before it's saved.
import time { YearMonth }
import ./cutoffs { Table }
import ./eligibility
import ./months
import ./office { Office }

pub data Impact { opens_for: List<Text> = [], shuts_out: List<Text> = [] }

// A correction is compared with the table that it replaces, and a new table with the month before.
pub fn of(office: Office, month: YearMonth, table: Table) -> Impact {
  is_correction = office.tables.has(month)
  baseline = if is_correction { month } else { months.before(month) }
  var proposed = copy office.tables
  proposed.by_month[month] = table

  var impact = Impact {}
  for _, family in office.families {
    if family.filing is not none { continue }
    had = eligibility.openings(family, office.tables, baseline)
    has = eligibility.openings(family, proposed, month)

    // A new table starts out blank, which isn't yet news about anybody.
    is_decided = is_correction or had.any(opening => table.has(opening.place.queue))
    if had.is_empty() and not has.is_empty() { impact.opens_for.push(family.name) }
    if has.is_empty() and not had.is_empty() and is_decided { impact.shuts_out.push(family.name) }
  }

  impact
}
