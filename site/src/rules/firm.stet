// The firm's own rules. They decide what the board warns of and when it lets a filing be recorded,
// but never who is eligible.
import ./families { Paperwork }

pub type LeadMonths = Int where 1 <= it <= 36, "Enter 1 to 36 months."
pub type HistoryMonths = Int where 6 <= it <= 120, "Enter 6 to 120 months."
pub type MarginDays = Int where 0 <= it <= 730, "Enter 0 to 730 days."
pub type Checklist = List<Text> where Set.of(it).size == it.size, "No paper may be listed twice."

// Which end of an estimated range the firm plans its paperwork by.
pub type Planning = soonest | likely

pub data Firm {
  lead_months: LeadMonths = 4,
  planning: Planning = :soonest,
  history_months: HistoryMonths = 24,
  // A family that clears its cutoff by no more than this is at risk from a small retreat.
  thin_margin_days: MarginDays = 45,
  checklist: Checklist = [
    "Passports",
    "Birth and marriage records",
    "Medical exam",
    "Proof of support",
    "Signed forms and fees",
  ],
  needs_all_papers: Bool = false,
}

pub fn Firm.missing_papers(self, paperwork: Paperwork) -> List<Text> {
  @checklist.filter(paper => not paperwork.papers.has(paper))
}

pub fn Firm.lets_file(self, paperwork: Paperwork) -> Bool {
  claim result == (not @needs_all_papers or @checklist.all(paper => paperwork.papers.has(paper)))

  not @needs_all_papers or @missing_papers(paperwork).is_empty()
}
