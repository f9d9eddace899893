// The cutoffs that are published each month, and whom they let through.
import time { Date, YearMonth }

pub type QueueId = Int

// Bulletins print a date, C for a queue that's open to all, or U for one that's open to nobody.
pub type Cutoff = before(Date) | current | unavailable

// One month's cutoffs. A queue that's missing has no cutoff entered, and so admits nobody.
pub type Table = Map<QueueId, Cutoff>

pub data Tables { by_month: Map<YearMonth, Table> = Map() }

// A date that falls on the cutoff itself is the first one to be left out.
pub fn Cutoff.admits(self, date: Date) -> Bool {
  claim result == (self == :current or (self is :before(limit) and date < limit))

  match self {
    :before(limit) => date < limit
    :current => true
    :unavailable => false
  }
}

pub proof fn nobody_is_passed_over(cutoff: Cutoff, earlier: Date, later: Date) {
  claim if earlier <= later and cutoff.admits(later) { cutoff.admits(earlier) }
}

// Never falls back on another month, however near.
pub fn Tables.cutoff(self, month: YearMonth, queue: QueueId) -> Cutoff? {
  claim result == if @by_month.get(month) is some(table) { table.get(queue) } else { none }

  (try @by_month.get(month)).get(queue)
}

pub fn Tables.has(self, month: YearMonth) -> Bool { @by_month.has(month) }

// Drops a queue's cutoffs, and any table that held nothing else.
pub fn Tables.forget(edit self, queue: QueueId) {
  claim forgets_only(queue, old self, self)

  for _, edit table in @by_month { table.retain((id, _) => id != queue) }
  @by_month.retain((_, table) => not table.is_empty())
}

pub spec fn forgets_only(gone: QueueId, was: Tables, now: Tables) -> Bool {
  every month: YearMonth {
    every queue: QueueId {
      now.cutoff(month, queue) == if queue == gone { none } else { was.cutoff(month, queue) }
    }
  }
}

// The months that have a table, oldest first.
pub fn Tables.months(self) -> List<YearMonth> { @by_month.keys().sorted() }

// How a cutoff changed from one month to the next. C and U have no distance in days.
pub type Movement = advanced(days: Int?) | held | retreated(days: Int?)

pub fn movement(from: Cutoff, to: Cutoff) -> Movement {
  // Anything that shuts a family out is called a retreat.
  claim every date: Date {
    if from.admits(date) and not to.admits(date) { result is :retreated(_) }
  }

  if from == to { return :held }
  match (from, to) {
    (:before(was), :before(now)) if was < now => :advanced(time.days_between(was, now))
    (:before(was), :before(now)) => :retreated(time.days_between(now, was))
    (:unavailable, _) | (_, :current) => :advanced(none)
    else => :retreated(none)
  }
}

// How a queue moved into this month. It's none unless both months' cutoffs were entered.
pub fn Tables.movement_into(self, month: YearMonth, queue: QueueId) -> Movement? {
  movement(try @cutoff(try month.plus_months(-1), queue), try @cutoff(month, queue))
}
