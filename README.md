# Visa Queue Cutoff Board

A case board for immigration queues whose monthly cutoffs can move backward. It shows which families
may file, which are about to lose their opening, and whose paperwork to start now. It runs in the
browser with no server, and keeps its data there, unencrypted.

It's written in Stet, whose pages are experimental. It has been tried only in Chromium.

    stet run --watch    # serves it at http://127.0.0.1:8080
    stet test           # checks the code and runs its tests
    stet prove          # proves the claims
    stet release        # writes the site to site/dist

## Using it

The first visit opens an invented sample. **Start my own board** clears it.

- **Board** has this month's cutoffs, the two to-do lists and the four columns. Drag a card between
  Waiting and Preparing, or to Filed. Click a name for its dates, papers and notes. The arrows hold
  today's cases against another month's table. **Show** narrows it to one queue.
- **Waits** puts every family's estimated range on one timeline.
- **Cutoffs** graphs each queue and lists every month. Type a cutoff as `15MAR22`, `2022-03-15`,
  `C` (current) or `U` (unavailable), or paste many months from a spreadsheet, with a heading such as
  "Month" before the queues' names. A row's month can be `2026-10`, `Oct 2026` or `October 2026`. A
  column that's wholly blank is ignored, and a cutoff under a blank heading is refused. The form for a
  month takes both charts and which governs, for one queue or for all at once, and says whom it lets in
  or shuts out before you save it.
- **Rules** has the firm's lead time, margin and checklist, the queues, and backups.

Undo takes back the last 50 changes, until the page is reloaded or another tab saves.

If a save fails, a warning and **Download them** stay at the top of the window, and of any open sheet
or form, and the browser asks before a reload or leaving. A yes-or-no question leaves them in view
behind it. That lasts until a later change is saved, or Undo brings back the board that was last saved.
Freeing the storage doesn't save by itself. If another tab saves meanwhile, this one neither shows that
save nor writes over it, so download the changes and reload. A phone's browser may close a tab without
asking.

If a saved board can't be read, the page offers its text for download, through any change, reload,
restore or new board. Only **Discard it** and **Erase everything** remove that text, each after a yes,
and Undo doesn't bring it back. If a second board becomes unreadable, just the newer text is kept on
offer. The older can't be downloaded any more, and leaves the browser's storage when the newer does.

## The two charts

A month's table has two cutoffs for each queue, Final action and Dates for filing, and says which of
them governs. Elsewhere on this page, "the cutoff" is the governing one.

**A board or a backup from before there were two charts** loads with every cutoff and filing as Final
action, governing. Re-enter any cutoffs that were really Dates for filing: put them in that chart,
make it govern, and replace or clear the Final action cutoff. A filing that was really made under
Dates for filing has to be withdrawn and recorded again. The earlier version can't read what this one
saves, so reload any tab that still has it open.

- **Final action governs unless you choose otherwise,** for that queue in that month. A choice stays
  when its cutoffs are cleared, and never carries into another month.
- **A paste fills one chart.** For Dates for filing, "These govern filing" makes that chart govern in
  each cell that was pasted. Otherwise, and in a blank cell, a paste changes no choice.
- **Only the governing cutoff makes a family eligible or allows a filing,** and it alone decides
  "Opens in" and "Closes after". If it's blank, the other chart doesn't stand in.
- **A filing keeps its chart for good.** Changing either chart, or which governs, never alters a filing
  or a place-in-line date.
- **A filed card says how far off approval is,** by the shown month's Final action cutoff in the queue
  that it filed in. It stays in Filed.
- **No movement or pace mixes the charts.** A card that's pulled back says "switched to" in place of
  "retreated" if the queue that it blames has changed its governing chart since last month.
- **"A switch to final action would close it"** replaces "Not yet confirmed" if this month's Final
  action cutoff is entered, and shuts the family out, in each of its open queues whose governing cutoff
  for next month is blank. It's listed under "About to lose their opening", after the thin margins.
- **Each chart has its own pace and waits,** from its own cutoffs, whether or not they governed. A card
  and Waits go by the chart that last governed an entered cutoff in that queue, up to next month, or
  by Final action if none has. If next month's cutoff in that chart would let the family through but
  doesn't govern, the card says only that it "cleared the last one".
- **The list to start looks at the other chart too.** It takes a family whose date clears that chart's
  newest cutoff that isn't U, or whose wait by that chart is within the lead time. If there's no other
  reason, it says "If dates for filing govern" or "If final action governs". Its note about too little
  history counts only the chart that a card goes by.
- **A queue shows its second chart** once Dates for filing has a cutoff or governs in any month. Neither
  is marked as governing in a month for which nothing has been entered or chosen.

## One queue at a time

With a queue chosen under **Show**, the heading has only that queue's cutoffs, and the columns hold and
count only the families with a place in it, in their usual order. Everything else covers every queue.

- **Choosing a queue changes nothing that's saved,** and is no step for Undo.
- **It never moves a card to another column,** or takes anyone off a to-do list.
- **A card has only the chosen queue's row,** and in Waiting or Preparing gives that queue's own wait.
  Its warnings, "Pulled back" and a filing's two lines still go by all of the family's queues.
- **An eligible card always names a queue that makes it so.** That's the chosen queue alone, if it's
  open to the family. If it isn't, the card stays in Eligible and names the queues that are, since
  leaving them out would break the brief's rule.
- **On the Board, the filing form starts on the chosen queue,** whenever it offers that queue for the
  date. A queue that you pick comes first, on any date that offers it. Otherwise, and when it's opened
  from another tab, the form starts on the first that it offers.
- **The choice lasts until its queue goes,** or until a reload, a restored backup, the sample or a new
  board. It doesn't come back with its queue.
- **Undo, Redo or another tab may swap in a different board.** The choice then lasts only if its queue
  is still there under the same name, or was renamed while the families, cutoffs and other queues
  stayed as they were.

These two hold with or without a choice.

- **A to-do list's title gives its count,** unless it's empty.
- **"Still eligible in February" ends with ", in another queue"** if February's table lets the family
  through in none of the queues named after "Eligible through". A blank cutoff lets nobody through.

## What the brief left open

- **A date has to fall strictly before the cutoff.** A queue that's left blank lets nobody through.
- **Nobody drags a card into or out of Eligible.** The table puts it there, and a retreat sends it
  back to Preparing if its paperwork was started, or else to Waiting.
- **The calendar picks the month,** in the device's time zone. Next month's table only gives
  warnings until that month comes. A new month brings the board back from any other that it was
  left on.
- **A filing is judged by the table for its own date,** so one can be recorded late. It keeps a copy
  of that cutoff, and locks the family's dates. One that was a mistake can be withdrawn.
- **A filing can't be dated before the place-in-line date** in the queue that it names. The same day is
  fine. A saved board or a backup that already has such a filing loads, and keeps it.
- **"About to lose their opening"** means that next month's table shuts the family out. Until that's
  entered, it means that the family clears its cutoff by no more than the firm's thin margin, or that a
  switch to Final action would shut it out.
- **A row about a retreat or a switch** names only the open queues whose governing cutoff for next month
  is blank. If the family has other open queues, it goes on to say that they "will be closed".
- **"Closes after"** is shown once next month's cutoffs are entered for the family's open queues, even
  if a blank one might yet let it through. That's the safer warning.
- **"Pulled back"** means that last month's table let the family through, this month's doesn't, and
  the queue has an entered cutoff. It goes by last month's table and not by what the card did. So it's
  shown for a family that wasn't in line last month, and not for one that was let in this month and
  then shut out by a revision of this month's table.
- **"February's table then shuts out Ahn"** follows "Shuts out" and "Opens for" in January's preview. It
  names each unfiled family that the typed table lets through, and that saving would newly mark "Closes
  after" in that month or "Pulled back" in the next. "No card moves so far" appears only if none of the
  three lines does.
- **Families may be added to the sample.** They're judged by its invented cutoffs, and the form warns
  of that.
- **A name has to be visible,** whether it's a queue's, a family's or a paper's. A saved queue whose
  name has only invisible marks is loaded as "Unnamed queue" and its number, with "(2)" after it if that
  name is taken. A saved family with no visible name is loaded as "Unnamed family" and its number, with
  all else kept.
- **What counts as invisible is a fixed list.** The invisible marks are those that Unicode calls
  default-ignorable, and U+2800, the blank Braille cell. Spaces, control characters, and private or
  unassigned ones don't make a name visible either. Anything else does, even if a font draws it as
  nothing, as some do U+FFFC or U+1D159.
- **Names that differ only in capitals, spacing or invisible marks are the same,** for queues and
  papers. A saved board that has two queues which differ only in spacing or marks still loads.
- **A form may drop what's typed.** Escape, Cancel and a reload all do, without asking.
- **A question before a yes says what will go.**
- **A yes goes stale.** If another tab changes a family while you're being asked whether to withdraw
  its filing or remove it, nothing is done. The same goes for a queue that's renamed before it's
  removed, and for unreadable text that turns up while you're being asked to discard or erase.
- **An estimate** measures the pace over every stretch of 3 to 12 months in the firm's history
  window, retreats included, and carries the middle half of those paces forward from the newest dated
  cutoff. It needs three such stretches, and C and U give none. It's a guide, not a probability, and
  hasn't been checked against real bulletins.
- **If a chart's faster pace gains nothing, but its newest stretch gained,** that stretch's pace becomes
  the faster pace, on the cards, the list to start, Waits and Cutoffs. The newest stretch is the shortest
  one of 3 to 12 months, within the history window, that ends at the newest dated cutoff. The typical
  and slower paces stay, and so does the need for three stretches.
- **That rule looks at one stretch only.** A queue still "isn't gaining" if it moved and has then stood
  still for that stretch, or if no stretch ends at its newest cutoff. While it applies, a single leap
  sets the faster pace, and the range reads "or more". It puts nobody on the list to start at a firm
  that plans by the typical estimate.
- **A month of U never counts as progress.** Each one that's entered after the newest dated cutoff, up
  to next month, adds a month to the soonest, likely and latest wait, and the graph's estimate starts
  that much later. A month that's left blank is taken to have moved at the usual pace.

## The rules, and how they're kept

### Proved

These are proved in site/src/rules, which has no vars or views, for every input on which the call
returns.

**Eligibility comes only from an entered cutoff, in the chart that governs.**

- Every family gets one card. It's Filed if the family has filed, and otherwise Eligible exactly when
  that month's governing cutoff lets one of its places through. No other chart, month, estimate or rule
  of the firm's has a say. Any other card is Preparing if its paperwork was started, or else Waiting.
- Only entering a table puts a cutoff in or chooses a chart, and it changes no other month's. A paste
  sets the cells that were read from it, in its one chart, and no others. It changes a choice only if
  it's to govern, and then just in those cells.
- A new queue starts with no cutoffs or choices, and a removed one leaves none. Either leaves the other
  queues' alone, and nothing else touches the tables.
- An old board's cutoffs all become Final action, governing. Reading its text, and its filings' chart,
  are only tested.

**A retreat or a switch never erases a filing or changes a date.**

- Entering or pasting cutoffs, in either chart, or changing which governs, changes no family.
- Only withdrawing a filing or removing its family takes it away, and nothing alters one. Only
  correcting an unfiled family or removing one changes a place-in-line date. A change to one family
  leaves the others alone.
- Only recording a filing makes one. It's accepted exactly when all of these hold:
  - The family hasn't filed yet, and meets the firm's checklist rule.
  - Its date isn't in the future, or before the family's date in the queue that it names.
  - The governing cutoff for that date's month lets the family through in that queue.
- A filing keeps that cutoff and its chart, and is always in one of its family's own places.

**Each eligible card names its queue.**

- The names on an eligible card are those of the family's queues that the month's table opens. There's
  at least one, and none is blank. Each comes with the chart that governs it. All of them are named,
  unless one is chosen under Show, and then just that one is.
- No two queues have the same name, whatever its capitals or the spaces around it. A new name has to
  differ from the others by more than capitals, spacing or invisible marks. Look-alike characters, such
  as two kinds of hyphen, still count as different.

**Choosing a queue only leaves things out.**

- A column keeps exactly its cards that have a place in that queue, unchanged and in the same order. A
  card's row and wait are that queue's own. That the to-do lists ignore the choice is only tested.
- Show's handler saves nothing, and records no step for Undo.

**The right families are warned, and put on the to-do lists.**

- Each warning is given exactly when its rule above says, and never to a family that has filed. That
  covers "Closes after", "Still eligible", "Not yet confirmed", a thin margin with its number of days,
  "A switch to final action would close it" and "Pulled back".
- A warning is about the family, and not about one queue. So a queue that's known to close gets no
  "Closes after" while another of the family's open queues is blank for next month.
- "Pulled back" blames a switch exactly when that queue's governing chart changed. Otherwise the queue
  did retreat, within the one chart.
- ", in another queue" is added exactly when an eligible family gets through next month, but in none of
  the queues that its card names, whichever queue is chosen.
- A filed card's Final action line, with its number of days, is true of that month's Final action cutoff
  in the queue that it filed in.
- A queue is marked "Opens in" exactly when next month's governing cutoff for that same queue lets the
  place through.
- A table's preview names every unfiled family that saving it would make ineligible in that month, or
  newly mark "Closes after" in that month or the one before, or "Pulled back" in that month or the next.
- The preview's line about the next month's table names just those that its rule above says.
- The preview says "Shuts out" of nobody whom the table lets through. Whom it "Opens for" is only
  tested.
- "About to lose their opening" has exactly the cards that are closing, have a thin margin or are
  warned of a switch.
- Each open queue of a family on that list is found either to be blank next month, or to be closed to
  them by next month's table, whichever is so. Putting those two groups into a row's sentences is only
  tested.
- "Start paperwork now" has exactly the unfiled families with nothing started whose turn has come or is
  near. Near means that by either chart, one of their queues opens next month, is marked "cleared the
  last one", or is estimated to open within the firm's lead time. Who gets that mark or an estimate is
  only tested, and neither looks further back than the firm's history window.
- That list says "If … govern" exactly when the only reason comes from the chart that the card doesn't
  go by.

**An estimate keeps to one chart, and a month of U gains no ground.**

- Each chart's pace and waits come from its own cutoffs alone. A card goes by the chart that last
  governed an entered cutoff, up to next month. That the movements on the page and the graph's lines
  each keep to one chart is only tested.
- A range's soonest, likely and latest waits are in that order. None is sooner than next month, or than
  the month after if next month's cutoff is entered in that chart.
- Within that limit, each wait is how long the newest dated cutoff would take to pass the family's date,
  moving at that wait's pace and standing still in each month of U since. The paces, and which of the
  three waits are given at all, are only tested.

**For every handler on the page** (site/src/app.stet; such claims are experimental in Stet):

- Apart from the sample's, a table is entered only by the month's form or the paste form, a filing is
  recorded only by the filing form, and a date is corrected only by the family's form.
- Withdrawing a filing, removing a family or a queue, restoring a backup, loading the sample and
  starting over each come after a yes. Withdrawing a filing and removing a family also come after a
  check that the family hasn't changed. That the check goes back to when the question was asked is only
  tested.
- Discarding unreadable text, and erasing the copies that were put aside, come after a yes. That a
  save puts the text aside first is only tested.

### Where the proofs stop

- Undo, Redo, restoring a backup, loading the sample, starting over and another tab's save each swap
  the whole office, and so can change any filing, date or cutoff.
- The claims about what may change cover the methods of `Office`. A plain function in office.stet, or
  a handler that assigns a whole office, could go around them.
- No proof says what's drawn, which month and date the page passes to the rules, what a form passes
  on, or what the question before a yes said. A test reads each question word for word
  (site/src/questions.tests), and the compiler refuses a question that's asked from a new function.
- The claims take `is_same_name`, `looks_alike` and `is_legible` as they're written. Those three are
  only tested.

### Checked at run time

A saved board or a backup is checked each time that it's read. It's refused if a queue's name is
blank or repeated, a family has no place, has two in one queue or has one in a queue that doesn't
exist, a filing isn't in its family's own place or isn't let through by the cutoff that it keeps, or
a table's year or the next id is at the limit of what can be counted. The page then says so, and
offers the saved text for download or leaves the board as it was. A filing isn't checked against the
tables, since they may have been corrected since.

### Only tested

The queues' paces, the order of cards, reading typed and pasted cutoffs, stepping between months,
following the clock and the time zone, saving, Undo, backups, naming a saved queue or family that has
no visible name, offering unreadable text and leaving none of it behind, two tabs at once, how long a
choice under Show lasts, which queue the filing form starts on, and everything that's drawn, the graph's
estimate and the counts included.

One test compares the page with a plain model (site/src/model.tests) on 52 random boards, most with
both charts and many switches, and some with next month half entered. It reads the columns, the lines
that say why each card is where it is, and both to-do lists, with all queues shown and with each one
chosen. It then types next month's table and types or pastes over this month's, and reads them again
each time. It also checks the form's preview, and what was saved.

site/src/unsaved.tests scrolls each tab, sheet and form in three sizes of window, and finds the warning
about unsaved changes in view. It also checks that the warning and the browser's question come exactly
when a reload would lose something.

site/src/old_boards.tests opens and restores the very text that the one-chart version saved.

## For whoever changes it

In this version of Stet, a page can get `x == some(:a_case)` wrong, as it did for `Risk`, though
native tests and proofs get it right. Write `x is some(:a_case)`.

`Tables` is saved with a version number, which only a type marked `is_saved` writes. So a test builds
saved text by `scene.saved_text`, and not by encoding an `Office`.

site/src/unreadable.stet relies on the keys that Stet's store gives its copies, and the numbered ones
aren't documented. site/src/unreadable.tests fails if they change.

The page uses Stet's look, sortable, data_table, undo, dialog, toasts, tabs, tooltips, shortcuts,
uploads and icons. It leaves out combobox's MultiSelect for a family's queues, since each of those
needs a date beside it, its SearchableSelect for Show, since a plain select copes with some dozens of
queues, and menus, since every action fits on the screen as a button. Stet has no part for graphs, so
the graph and the timeline are drawn by hand.
