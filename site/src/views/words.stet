// How dates, cutoffs and waits are put into words.
import locale
import time { Date, YearMonth }
import ../rules/approval { Approval }
import ../rules/bulletin_text { Entry }
import ../rules/cards { Route }
import ../rules/cutoffs { Chart, Cutoff, Movement, Tables }
import ../rules/families { Family }
import ../rules/forecast { Range, Wait }
import ../rules/months { earliest_year }
import ../rules/office { Refusal }

pub const changed_elsewhere =
  "Another tab has changed this since you opened it. Save again to replace that change."

// Past this, a count of months would claim a precision that no estimate has.
const longest_in_months = 36

pub fn month_name(month: YearMonth) -> Text { locale.month_name(month.month) }

pub fn month(month: YearMonth) -> Text { "{month_name(month)} {month.year}" }

pub fn short_month(month: YearMonth) -> Text {
  "{locale.month_name(month.month, short: true)} {month.year}"
}

pub fn date(date: Date) -> Text { locale.date(date) }

pub fn days(count: Int) -> Text { count.with_noun("day", "days") }

pub fn families(count: Int) -> Text { count.with_noun("family", "families") }

pub fn queues(routes: [Route]) -> Text { locale.list(routes.map(route => route.queue_name)) }

pub fn cutoff(cutoff: Cutoff?) -> Text {
  match cutoff {
    some(:before(limit)) => date(limit)
    some(:current) => "Current"
    some(:unavailable) => "Unavailable"
    none => "Not entered"
  }
}

pub fn chart(chart: Chart) -> Text { chart.label.lower_ascii() }

// Final action goes without saying.
pub fn with_chart(text: Str, chart: Chart) -> Text {
  if chart is :dates_for_filing { "{text} (dates for filing)" } else { text }
}

pub fn approval(approval: Approval) -> Text {
  match approval {
    :reached => "Final action reached"
    :short(count) => "Final action: {days(count)} short"
    :unavailable => "Final action: unavailable"
    :not_entered => "Final action: not entered"
  }
}

pub table governs(chart: Chart) -> Str {
  :final_action     => "Final action governs"
  :dates_for_filing => "Dates for filing govern"
}

// Says that no governing cutoff lets a family through, and why another that's entered is no help.
pub fn shut_out(name: Str, family: Family, tables: Tables, when: YearMonth) -> Text {
  is_near_miss = family.places.any(
    place => Chart.all.any(
      chart => tables.row(when, place.queue).cutoff_in(chart) is some(other)
        and other.admits(place.date)
    )
  )
  if is_near_miss {
    "The cutoff that would let {name} through in {month(when)} is in a chart that doesn't govern."
  } else {
    "No cutoff entered for {month(when)} lets {name} through."
  }
}

// Says how far a place is from its cutoff, on either side.
pub fn distance(route: Route) -> Text {
  some(:before(limit)) = route.cutoff else return cutoff(route.cutoff)
  gap = time.days_between(route.place.date, limit)
  if gap > 0 { "{days(gap)} clear" } else { "{days(1 - gap)} short" }
}

// A range in years is rounded outward.
pub fn range(range: Range) -> Text {
  if range.soonest > longest_in_months {
    return span(range.soonest / 12, range.latest.map(count => count.ceil_div(12)), "year", "years")
  }

  span(range.soonest, range.latest, "month", "months")
}

fn span(low: Int, high: Int?, one: Str, many: Str) -> Text {
  match high {
    none => "{low.with_noun(one, many)} or more"
    some(end) if end == low => "about {low.with_noun(one, many)}"
    some(end) => "{low}–{end} {many}"
  }
}

pub fn wait(wait: Wait, now: YearMonth) -> Text {
  match wait {
    :next_month => "Opens in {month_name(months.after(now))}"
    :on_return => "No cutoff to go by, but cleared the last one"
    :within(estimate) => "Estimate: {range(estimate)}"
    :stalled => "No estimate: the queue isn't gaining"
    :unknown => "No estimate: too little history"
  }
}

pub fn movement(movement: Movement) -> Text {
  match movement {
    :advanced(some(count)) => "Forward {days(count)}"
    :advanced(none) => "Opened up"
    :held => "No change"
    :retreated(some(count)) => "Back {days(count)}"
    :retreated(none) => "Retreated"
  }
}

pub table refusal(refusal: Refusal) -> Str {
  :no_such_family    => "That family is no longer on the board."
  :no_such_queue     => "That queue no longer exists."
  :bad_name          => "Each queue needs a name of its own."
  :bad_places        => "One of those queues no longer exists, or is listed twice."
  :queue_in_use      => "A queue can't be removed while a family stands in it."
  :already_filed     => "This family has already filed."
  :in_the_future     => "A filing can't be dated in the future."
  :not_open          => "The cutoff entered for that month doesn't let this family through."
  :not_yet_in_line   => "A filing can't be dated before the place-in-line date."
  :papers_missing    => "Your firm's rules call for every paper before a filing."
  :changed_meanwhile => "Another tab changed this while you were deciding, so nothing was done."
}

pub fn mistake(entry: Entry) -> Text? {
  match entry {
    :blank | :cutoff(_) => none
    :unreadable => "That isn't a date, C or U."
    :too_early => "That's before {earliest_year}."
    :too_late => "That's later than the month itself."
  }
}
