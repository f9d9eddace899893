# Visa Queue Cutoff Board

This is a board for a case manager whose clients wait in immigration queues. You enter each month's
cutoffs, and it shows which families may file, which are about to lose their opening, and whose
paperwork to start now. It's a web page with no server, and keeps its data in your browser, unencrypted.

## Running it

The page is written in Stet, whose pages are experimental, and it has been tried only in Chromium. Run
these commands in this folder.

    stet run --watch    # serves the page at http://127.0.0.1:8080
    stet test           # checks the code and runs its tests
    stet prove          # proves the claims
    stet release        # writes the site to site/dist

## How the queues work

A family has a **place-in-line date** in each queue that it qualifies for. That's the day when it joined
the line, so an earlier date is nearer the front.

Each month, a bulletin gives each queue a **cutoff**. A family may file, or is *eligible*, if its date
falls before the cutoff in any of its queues. In place of a date, a cutoff can be `C` (current), which
lets everyone through, or `U` (unavailable), which lets nobody through. Cutoffs usually move forward,
but one can *retreat*, and shut out a family that could have filed the month before.

The bulletin has **two charts** of cutoffs. *Final action* says whose case can be approved, and *Dates
for filing*, which usually runs ahead of it, lets families file earlier. In each month, one of the two
*governs* filing in each queue, and below, "the cutoff" is the one that governs. A month's *table* is all
that you enter for that month.

## An example

This takes one family from an empty board, through a warning, to a filing. It works in any month, so
where it says January and February, your page names this month and the next.

1. Open the page, which shows an invented sample on your first visit. Press **Start my own board**, and
   then **Start empty**.
2. Press **Add queues**, type `F2A Mexico` under Queues, and press **Add queue**.
3. Go back to **Board**, and press **Enter January**. Type `15MAR22`, which is March 15, 2022, under Final
   action, and press **Save cutoffs**.
4. Press **Add family**. Name it `Luna`, choose F2A Mexico, give March 1, 2022 as its date, and press
   **Save family**. Luna's card appears in the Eligible column. It reads "Eligible through F2A Mexico",
   and warns "Only 14 days clear".
5. Next month's bulletin brings a retreat. Press **Enter February**, and type `01FEB22` under Final action.
   The form's preview says "Shuts out Luna." Press **Save cutoffs**. Luna's card now reads "Closes after"
   and this month's last day, and Luna is listed under "About to lose their opening".
6. Press **Record filing** on Luna's card, and then **Mark as filed**. The card moves to Filed, where no
   retreat can reach it, and the heading says "Nothing entered for February shuts anyone out."

On the **Board**, you can also drag a card, click a name for its sheet of dates, papers and notes, hold
today's cases against another month's table with the arrows, or narrow the board to one queue with Show.
**Waits** puts every family's estimated wait on one timeline. **Cutoffs** graphs each queue, lists every
month, and takes a paste from a spreadsheet, which is the quickest way to give the estimates some
history. **Rules** has the firm's lead time, thin margin and checklist, the queues, and backups.

## What's proved, and what's only tested

These are proved in site/src/rules, for every input on which the call returns.

- The first four rules below hold, and each card is in the right column.
- A filing is accepted just when its rule says, and its card's line about approval is true.
- A table or a paste changes only its own cells, and an old board's cutoffs all become Final action.
- Each warning is given just when its rule says. A preview leaves out nobody whom the table would shut
  out, but whom it "Opens for" is only tested.
- Each to-do list has just the right families, given their estimates, and Show only leaves things out.
- An estimate keeps to one chart, and follows from its paces, with no progress in a month of U. Measuring
  the paces, and deciding who gets an estimate or "cleared the last one", are only tested.

The claims in site/src/app.stet, which are of an experimental kind, cover every handler on the page.
Apart from the sample's, a cutoff, a filing or a corrected date comes only from its own form. Each
step that the fifth rule covers comes after a yes. Show saves nothing, by a claim of its own.

The proofs about changes cover the methods of `Office`, and other code could go around those. They take
the tests for a visible or repeated name as they're written. No proof says what's drawn, or which month,
date and typed values the page passes to the rules.

All of that is only tested, as are the order of cards, reading typed and pasted cutoffs, the clock,
saving, Undo, backups, two tabs at once, and what each question says. One test compares the page with a
plain model (site/src/model.tests) on 52 random boards, and another follows the example above. A saved
board is checked each time that it's read.

## The rules

### Rules that must always hold

1. **Eligibility comes only from the cutoff that's entered for that month, in the chart that governs.**
   A date has to fall strictly before it, and a blank lets nobody through. The other chart, another
   month, an estimate and the firm's rules have no say.
2. **No change to a table alters a filing or a place-in-line date.** A filing keeps its own cutoff and
   chart for good, and goes only if it's withdrawn or its family is removed. A date changes only when you
   correct an unfiled family.
3. **Each eligible card names the queues that make it so,** each with its chart if that's Dates for
   filing. If one of them is chosen under Show, it names just that one.
4. **Every queue has a name of its own,** and every family has a place in at least one queue.
5. **No filing, family, queue or board goes without a yes** to a question that says what will go. Nor does
   saved text that can't be read.

Undo, Redo, a restored backup, the sample, a new board and another tab's save each swap the whole board,
and so can change any filing, date or cutoff.

### Entering cutoffs

- You can type a cutoff as `15MAR22`, `2022-03-15`, `C` or `U`.
- Final action governs unless you choose otherwise, for one queue or for all of them. A choice stays
  when its cutoffs are cleared, and never carries into another month.
- A queue shows its second chart once Dates for filing has a cutoff or governs in any month. Neither
  chart is marked as governing in a month for which nothing has been entered or chosen.
- A new queue starts with no cutoffs or choices, and a removed one takes its own with it.
- A month's form previews whom it "Opens for" and whom it "Shuts out". The second line names each
  unfiled family that saving would make ineligible, newly mark "Pulled back" in that month, or newly mark
  "Closes after" in the month before. It names nobody whom the table lets through.
- January's preview then says "February's table then shuts out" of each unfiled family that it lets
  through, but would newly mark "Closes after" in January or "Pulled back" in February. It says "No card
  moves so far" only if it has none of those three lines.
- A paste's top row has a heading such as "Month", and then the queues' names. Each other row starts
  with a month, such as `2026-10`, `Oct 2026` or `October 2026`. A wholly blank column is ignored, and a
  cutoff under a blank heading is refused.
- A paste fills one chart, and leaves a cell as it was if its own is blank. It changes no choice, unless
  "These govern filing" makes Dates for filing govern in the cells that it fills.

### Columns and filings

- The calendar picks the month, in the device's time zone, and until then next month's table moves no
  card. A new month brings the board back from any other that it was left on.
- A card that's neither Filed nor Eligible is in Preparing if its paperwork was started, or else in
  Waiting. You can drag a card between those two, or to Filed, but otherwise not into or out of Eligible.
- A filing is judged by the table for its own date, so one can be recorded late. That date can't be in
  the future, or before the family's date in that queue. The family has to be unfiled, and to have all of
  its papers if the firm asks for that.
- A filing locks its family's dates. One that was a mistake can be withdrawn.
- A filed card says how far off approval is, by the shown month's Final action cutoff in the queue that
  it filed in.

### Warnings

A warning is about an unfiled family, and goes by all of its queues. An eligible card gets the first of
these that applies. Here, an *undecided* queue is one that's open to the family now, and whose cutoff for
next month is blank.

1. "Still eligible in February" means that February's table lets the family through. It adds ", in
   another queue" if that's in none of the queues that the card names.
2. "Closes after" means that no queue is undecided. It's given even if a queue that's shut now is blank
   for next month, and so might yet let the family through.
3. "Only 14 days clear" means that a retreat of that many days, which is within the firm's thin margin,
   would shut every undecided queue.
4. "A switch to final action would close it" means that this month's Final action cutoff is entered, and
   shuts the family out, in every undecided queue.
5. "Not yet confirmed" is given otherwise.

A card that isn't eligible says "Pulled back" if last month's table let the family through a queue whose
cutoff for this month is entered. It says "switched to" if that queue's governing chart has changed, and
"retreated" if it hasn't. It goes by the tables and not by what the card did, so it's shown for a family
that wasn't in line last month, and not for one that was let in and then shut out within this month.

### The to-do lists

- "About to lose their opening" has the families with warnings 2, 3 and 4, in that order. A row about a
  retreat or a switch names the undecided queues, and says that any other open ones "will be closed".
- "Start paperwork now" has the unfiled families with nothing started whose turn has come or is near.
  It's near if, by either chart, a queue opens next month, is estimated to open within the firm's lead
  time, or has a newest cutoff other than U that the family clears.
- If only the chart that the card doesn't go by gives a reason, the row says "If dates for filing
  govern" or "If final action governs". The note about too little history ignores that chart.
- A list's title gives its count, unless it's empty.

### Estimates

- Each chart has its own movements, paces and waits, from its own cutoffs, whether or not they governed.
  A card and Waits go by the chart that last governed an entered cutoff in that queue, up to next month,
  or by Final action if none has.
- A queue "Opens in" February just when February's governing cutoff lets the family through. Otherwise, a
  family that clears the chart's newest cutoff other than U has only "cleared the last one", even if that
  cutoff is February's. Neither that nor an estimate looks further back than the firm's history window.
- An estimate measures the pace over every stretch of 3 to 12 months between dated cutoffs, retreats
  included, and needs three such stretches. It carries the middle half of those paces forward from the
  newest dated cutoff, which gives the soonest, likely and latest waits. None is sooner than next month,
  or than the month after if next month's cutoff is entered in that chart.
- If the faster pace gains nothing but the newest stretch gained, that stretch sets the faster pace
  alone. The range then reads "or more", and puts nobody on the list to start at a firm that plans by the
  typical estimate. The newest stretch is the shortest that ends at the newest dated cutoff. If there's
  none, or it gained nothing either, the queue "isn't gaining".
- Each month of U after the newest dated cutoff, up to next month, adds a month to every wait, and
  starts the graph's estimate a month later. A blank month is taken to have moved at the usual pace.

### Showing one queue

- With a queue chosen under Show, the heading has only its cutoffs. The columns hold and count only its
  families, each in its usual column and order. The to-do lists and the other tabs cover every queue.
- A card has only the chosen queue's row, and in Waiting or Preparing gives that queue's own wait.
- The filing form starts on the queue that you picked in it, or else on the chosen queue if it was opened
  from the Board, whenever the date offers that queue. Otherwise it starts on the first that it offers.
- The choice isn't saved, and is no step for Undo. It ends with a reload, a restored backup, the sample,
  a new board or the removal of its queue, and doesn't come back with that queue.
- When Undo, Redo or another tab swaps the board, the choice lasts only if its queue is still there under
  the same name, or was renamed while the families, cutoffs and other queues stayed as they were.

### Names

- The name of a queue, a family or a paper has to be visible. Spaces, control characters, private or
  unassigned ones, the marks that Unicode calls default-ignorable and the blank Braille cell (U+2800)
  don't count. Anything else does, even if a font draws it as nothing.
- Two queues' or papers' names are the same if they differ only in capitals, spacing or invisible marks.
  Look-alike characters, such as two kinds of hyphen, are different.

### Saving and Undo

- Undo takes back the last 50 changes, until the page is reloaded or another tab saves.
- Escape, Cancel and a reload drop what's typed in a form, without asking.
- A yes does nothing if, while you were being asked, another tab changed that family or renamed that
  queue, or new unreadable text turned up.
- You may add families to the sample, and the form warns that its cutoffs are invented.
- If a save fails, a warning and **Download them** stay at the top of the window, and of any sheet or
  form. They show behind a yes-or-no question. The browser asks before a reload or leaving, though a
  phone's may not.
- That lasts until a later change is saved, or Undo brings back the board that was last saved. Freeing
  the storage doesn't save by itself. If another tab saves meanwhile, this one neither shows that save nor
  writes over it, so download the changes and reload.

### Opening a saved board or a backup

- It's refused if a queue's name is blank or repeated, a family's places are missing, repeated or in an
  unknown queue, a filing isn't in its family's own place or isn't let through by the cutoff that it keeps,
  or a year or an id is at the limit of what can be counted. A refused backup changes nothing.
- It still loads with a filing that the tables no longer allow or that's dated before its place-in-line
  date, and with queues whose names differ only in inner spacing or marks.
- A family with no visible name loads as "Unnamed family" and its number. A queue whose name has only
  invisible marks loads as "Unnamed queue" and its number, followed by "(2)" if that name is taken.
- The text of a saved board that can't be read stays on offer for download, whatever else you do. Only
  **Discard it** and **Erase everything** remove it, and Undo doesn't bring it back. If a second board
  becomes unreadable, just the newer text is offered, and both are removed together.
- A board from before there were two charts loads with every cutoff and filing as Final action,
  governing. Enter again any cutoff that was really Dates for filing, and withdraw and record again any
  such filing. That version can't read what this one saves, so reload any tab that still has it open.

## Known limits

- An estimate is a guide and not a probability, and hasn't been checked against real bulletins.
- A paste doesn't preview whom it affects, and doesn't count a change of governing chart.
- A backup with a misspelled field, such as "filing", is restored without that data and with no warning.
- A card and Waits give only the queue with the soonest estimate, though another might open first.
- With many queues, Enter can save a month's form while its preview is out of sight.

## For whoever changes it

The rules and their claims are in site/src/rules, which has no vars or views, and what's drawn is in
site/src/views. The files in site/src itself hold the page's state, and desk.stet saves it. A file's
tests are beside it, and tests that span several files are named for their subject. Their shared helpers
are in scene.tests, steps.tests and rules/fixtures.tests.

In this version of Stet, a page can get `x == some(:a_case)` wrong, though native tests and proofs get
it right. Write `x is some(:a_case)`.

`Tables` is saved with a version number, which only a type marked `is_saved` writes. So a test builds
saved text by `scene.saved_text`, and not by encoding an `Office`.

The page uses Stet's look, sortable, data_table, undo, dialog, toasts, tabs, tooltips, shortcuts,
uploads and icons. It leaves out combobox's MultiSelect for a family's queues, since each of those
needs a date beside it, its SearchableSelect for Show, since a plain select copes with some dozens of
queues, and menus, since every action fits on the screen as a button. Stet has no part for graphs, so
the graph and the timeline are drawn by hand.
