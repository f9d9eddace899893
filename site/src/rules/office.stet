// Everything that the case manager has entered. Other files can read it, but can change it only
// through the methods here, each of which has to keep the claims below.
import json { Json }
import time { Date, YearMonth }
import ./cutoffs { QueueId, Row, Table, Tables, forgets_only }
import ./eligibility
import ./families { Family, FamilyId, Filing, Opening, Paperwork, Place }
import ./firm { Firm }
import ./names { is_legible, is_same_name, looks_alike }

pub type Office {
  pub readonly queues: Map<QueueId, Text> = Map(),
  pub readonly tables: Tables = Tables {},
  pub readonly families: Map<FamilyId, Family> = Map(),
  pub readonly firm: Firm = Firm {},
  next_id: Int = 1,
}
  claim every id, _ in @families { id < @next_id }
  claim every id, _ in @queues { id < @next_id }
  // A card names its queue, so no name may be blank or pass for another.
  claim every _, name in @queues { not name.is_blank() }
  // allow(slow-guard): bulletins have only some dozens of queues.
  claim every id, name in @queues {
    every other, other_name in @queues { id == other or not is_same_name(name, other_name) }
  }
  // Every family stands in at least one line, only in lines that exist, and once in each.
  // allow(slow-guard): a family has only a few places.
  claim every _, family in @families { are_valid(family.places, @queues) }
  // A filing was made from one of its family's own places, and so in a queue that has a name.
  // allow(slow-guard): a family has only a few places.
  claim every _, family in @families {
    if family.filing is some(filing) { family.places.has(filing.opening.place) }
  }
  // Only a person who asks for just that can make a filing, take one away, or change a place in
  // line.
  claim every method except [record_filing] { adds_no_filing(old self, self) }
  claim every method except [withdraw_filing, remove_family] { keeps_filings(old self, self) }
  claim every method except [correct_family, remove_family] { keeps_places(old self, self) }
  // Nobody files before joining the line. A saved board may have such a filing, and keeps it.
  claim every method { adds_no_early_filing(old self, self) }
  // A retreat sends a card back by its paperwork, which only these two may touch.
  claim every method except [set_started, tick_paper] { keeps_paperwork(old self, self) }
  claim every method except [add_family] {
    every id, _ in @families { (old @families).has(id) }
  }
  // Only enter_table can put a cutoff in, or choose a chart. The other two can just take out one
  // queue's.
  claim every method except [enter_table, add_queue, remove_queue] {
    identical(@tables, old @tables)
  }
  claim every method except [set_firm] { identical(@firm, old @firm) }
  // Nothing else can put one queue's name on another's cards.
  claim every method except [add_queue, rename_queue, remove_queue] {
    identical(@queues, old @queues)
  }

pub Office is Json

pub type Refusal =
  | no_such_family
  | no_such_queue
  | bad_name
  | bad_places
  | queue_in_use
  | already_filed
  | in_the_future
  | not_open
  | not_yet_in_line
  | papers_missing
  | changed_meanwhile

fn are_valid(places: [Place], queues: Map<QueueId, Text>) -> Bool {
  claim result
    == (places.size > 0 and every i, place in places {
      queues.has(place.queue) and every j in 0..i { places[j].queue != place.queue }
    })

  not places.is_empty()
    and places.all(
      place => queues.has(place.queue) and places.count(other => other.queue == place.queue) == 1
    )
}

spec fn adds_no_filing(was: Office, now: Office) -> Bool {
  every id, family in now.families {
    family.filing is none or (was.families.get(id) is some(had) and had.filing == family.filing)
  }
}

spec fn adds_no_early_filing(was: Office, now: Office) -> Bool {
  every id, family in now.families {
    if family.filing is some(filing) and filing.date < filing.opening.place.date {
      was.families.get(id) is some(had) and had.filing == filing
    }
  }
}

spec fn keeps_filings(was: Office, now: Office) -> Bool {
  every id, family in was.families {
    family.filing is none or (now.families.get(id) is some(kept) and kept.filing == family.filing)
  }
}

spec fn keeps_places(was: Office, now: Office) -> Bool {
  every id, family in was.families {
    now.families.get(id) is some(kept) and kept.places == family.places
  }
}

spec fn keeps_paperwork(was: Office, now: Office) -> Bool {
  every id, family in was.families {
    if now.families.get(id) is some(kept) { kept.paperwork == family.paperwork }
  }
}

spec fn changes_only(id: FamilyId, was: Office, now: Office) -> Bool {
  every other: FamilyId {
    other == id or now.families.get(other) == was.families.get(other)
  }
}

pub fn Office.new() -> Office { Office {} }

// The page counts on from an office's months and ids. Only an edit by hand leaves no room to.
pub fn Office.has_room(self) -> Bool {
  @next_id < Int.max_value() / 2 and @tables.months().all(month => 0 < month.year < 9999)
}

pub fn Office.queue_name(self, queue: QueueId) -> Text {
  @queues.get(queue) else panic("a family's queues can't be removed")
}

// A yes is about the family as it was when the question was asked. Another tab may since have
// recorded a filing for it, or restored a board in which its id is somebody else's.
pub fn Office.check_unchanged(self, id: FamilyId, seen: Family) {
  claim succeeds == (@families.get(id) == seen)

  family = @families.get(id) else fail Refusal.no_such_family
  if family != seen { fail Refusal.changed_meanwhile }
}

// Whether a queue that `earlier` had is still here. Undo or another tab can swap in a board that
// gives its id to a different queue, so a new name counts as a renaming only if the families, the
// tables and the other queues are as they were.
pub fn Office.still_has(self, queue: QueueId, earlier: Office) -> Bool {
  name = @queues.get(queue) else return false
  earlier.queues.get(queue) == name
    or (@families == earlier.families
      and @tables == earlier.tables
      and @queues.all((id, other) => id == queue or earlier.queues.get(id) == other))
}

// A saved board may have two queues that look alike, so the one that's spelled this way comes
// first.
pub fn Office.queue_named(self, name: Str) -> QueueId? {
  queues = @queues.keys()
  queues.first_where(queue => is_same_name(@queues[queue], name))
    else queues.first_where(queue => looks_alike(@queues[queue], name))
}

// A new queue starts with no cutoffs, even if a saved board had stray ones under its id.
pub fn Office.add_queue(edit self, name: Str) -> QueueId {
  claim succeeds
    == (is_legible(name) and every _, other in old @queues { not looks_alike(other, name) })
  claim if succeeds {
    not (old @queues).has(result) and @queues.get(result) == name
  }

  claim every id: QueueId {
    (succeeds and id == result) or @queues.get(id) == (old @queues).get(id)
  }

  claim if fails { identical(self, old self) } else { forgets_only(result, old @tables, @tables) }

  is_taken = @queues.any((_, other) => looks_alike(other, name))
  if not is_legible(name) or is_taken { fail Refusal.bad_name }
  @tables.forget(@next_id)
  @queues[@next_id] = name
  @next_id += 1
  @next_id - 1
}

pub fn Office.rename_queue(edit self, queue: QueueId, name: Str) {
  claim succeeds
    == ((old @queues).has(queue)
      and is_legible(name)
      and every id, other in old @queues { id == queue or not looks_alike(other, name) })

  claim if succeeds { @queues.get(queue) == name }
  claim every id: QueueId {
    (succeeds and id == queue) or @queues.get(id) == (old @queues).get(id)
  }

  if not @queues.has(queue) { fail Refusal.no_such_queue }
  is_taken = @queues.any((id, other) => id != queue and looks_alike(other, name))
  if not is_legible(name) or is_taken { fail Refusal.bad_name }
  @queues[queue] = name
}

// The queue's cutoffs and choices go with it, and so does any table that held nothing else.
pub fn Office.remove_queue(edit self, queue: QueueId) {
  claim fails == any _, family in @families {
    any place in family.places { place.queue == queue }
  }

  claim if fails { identical(self, old self) } else { forgets_only(queue, old @tables, @tables) }
  claim if succeeds {
    every id: QueueId {
      @queues.get(id) == if id == queue { none } else { (old @queues).get(id) }
    }
  }

  if @families.any((_, family) => family.is_in(queue)) { fail Refusal.queue_in_use }
  @queues.retain((id, _) => id != queue)
  @tables.forget(queue)
}

// Replaces a month's table. An empty one removes it.
pub fn Office.enter_table(edit self, month: YearMonth, table: Table) {
  claim identical(@families, old @families)
  claim every queue: QueueId { @tables.row(month, queue) == (table.get(queue) else Row {}) }
  claim every other: YearMonth {
    other == month or @tables.by_month.get(other) == old @tables.by_month.get(other)
  }

  if table.is_empty() {
    _ = @tables.by_month.swap_remove(month)
  } else {
    @tables.by_month[month] = table
  }
}

pub fn Office.set_firm(edit self, firm: Firm) {
  claim identical(self, Office { ..old self, firm })

  @firm = firm
}

pub fn Office.add_family(edit self, name: Str, places: List<Place>, notes: Str = "") -> FamilyId {
  claim succeeds == are_valid(places, @queues)
  claim if fails { identical(self, old self) }
  claim if succeeds {
    not (old @families).has(result)
      and @families.get(result) == Family { name, places, notes }
      and changes_only(result, old self, self)
  }

  if not are_valid(places, @queues) { fail Refusal.bad_places }
  @families[@next_id] = Family { name, places, notes }
  @next_id += 1
  @next_id - 1
}

// Once a family has filed, its places in line are part of the record and can't be corrected.
pub fn Office.correct_family(edit self, id: FamilyId, name: Str, places: List<Place>, notes: Str) {
  claim every other, family in old @families {
    if other != id or family.filing is not none {
      @families.get(other) is some(kept) and kept.places == family.places
    }
  }

  claim succeeds
    == (are_valid(places, @queues)
      and old @families.get(id) is some(family)
      and (family.filing is none or family.places == places))

  claim if fails { self == old self }
  claim if succeeds {
    @families.get(id) == Family { ..old @families[id], name, places, notes }
  }

  claim changes_only(id, old self, self)

  if not are_valid(places, @queues) { fail Refusal.bad_places }
  edit family = @families.get(id) else fail Refusal.no_such_family
  if family.filing is not none and family.places != places { fail Refusal.already_filed }
  family.name = name
  family.places = places
  family.notes = notes
}

// This names a family that was saved without a name. `correct_family` could too, but it may change
// a date, and so app.stet claims that only the family's form calls it.
pub fn Office.rename_family(edit self, id: FamilyId, name: Str) {
  claim succeeds == (old @families).has(id)
  claim if (old @families).get(id) is some(family) {
    @families.get(id) == Family { ..family, name }
  }

  claim changes_only(id, old self, self)

  edit family = @families.get(id) else fail Refusal.no_such_family
  family.name = name
}

pub fn Office.remove_family(edit self, id: FamilyId) {
  claim not @families.has(id) and changes_only(id, old self, self)

  _ = @families.swap_remove(id) else fail Refusal.no_such_family
}

pub fn Office.set_started(edit self, id: FamilyId, is_started: Bool) {
  claim if @families.get(id) is some(family) { family.paperwork.is_started == is_started }
  claim changes_only(id, old self, self)

  edit family = @families.get(id) else fail Refusal.no_such_family
  family.paperwork.is_started = is_started
}

pub fn Office.tick_paper(edit self, id: FamilyId, paper: Str, is_gathered: Bool) {
  claim if @families.get(id) is some(family) { family.paperwork.papers.has(paper) == is_gathered }
  claim changes_only(id, old self, self)

  edit family = @families.get(id) else fail Refusal.no_such_family
  family.paperwork.tick(paper, is_gathered)
}

// A filing rests on the table of the month that it's dated in, whichever month is on the screen.
pub fn Office.record_filing(edit self, id: FamilyId, queue: QueueId, date: Date, today: Date) {
  claim succeeds
    == (old @families.get(id) is some(family)
      and family.filing is none
      and date <= today
      and @firm.lets_file(family.paperwork)
      and any place in family.places {
        place.queue == queue
          and place.date <= date
          and eligibility.is_through(place, @tables, date.year_month())
      })

  claim if succeeds {
    @families.get(id) is some(family)
      and family.filing is some(filing)
      and filing.date == date
      and filing.opening.place.queue == queue
      and family.places.has(filing.opening.place)
      and @tables.cutoff(date.year_month(), queue) == filing.opening.cutoff
      and @tables.row(date.year_month(), queue).governing == filing.opening.chart
  }

  claim if fails { self == old self }
  claim changes_only(id, old self, self)

  edit family = @families.get(id) else fail Refusal.no_such_family
  if family.filing is not none { fail Refusal.already_filed }
  if date > today { fail Refusal.in_the_future }
  openings = eligibility.openings(family, @tables, date.year_month())
  opening = openings.first_where(open => open.place.queue == queue) else fail Refusal.not_open
  if date < opening.place.date { fail Refusal.not_yet_in_line }
  if not @firm.lets_file(family.paperwork) { fail Refusal.papers_missing }
  family.filing = Filing { date, opening }
}

// This is for a filing that was recorded by mistake.
pub fn Office.withdraw_filing(edit self, id: FamilyId) {
  claim succeeds == (old @families).has(id)
  claim if (old @families).get(id) is some(family) {
    @families.get(id) == Family { ..family, filing: none }
  }

  claim changes_only(id, old self, self)

  edit family = @families.get(id) else fail Refusal.no_such_family
  family.filing = none
}
