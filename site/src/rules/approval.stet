// How far a filing is from approval, which waits for Final action whichever chart it was made
// under.
import time { YearMonth }
import ./cutoffs { Tables }
import ./families { Filing }

pub type Approval = reached | short(days: Int) | unavailable | not_entered

// A place is short by the days that its cutoff has to move to pass it.
pub spec fn is_approval_of(
  given: Approval,
  filing: Filing,
  tables: Tables,
  month: YearMonth,
) -> Bool {
  place = filing.opening.place
  cutoff = tables.row(month, place.queue).final_action
  match given {
    :reached => cutoff is some(:current) or (cutoff is some(:before(limit)) and place.date < limit)
    :short(days) => days >= 1
      and cutoff is some(:before(limit))
      and limit.day_number() + days == place.date.day_number() + 1
    :unavailable => cutoff is some(:unavailable)
    :not_entered => cutoff is none
  }
}

pub fn of(filing: Filing, tables: Tables, month: YearMonth) -> Approval {
  claim is_approval_of(result, filing, tables, month)

  place = filing.opening.place
  cutoff = tables.row(month, place.queue).final_action else return :not_entered
  if cutoff.admits(place.date) { return :reached }
  :before(limit) = cutoff else return :unavailable
  :short(time.days_between(limit, place.date) + 1)
}
