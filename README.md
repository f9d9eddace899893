# Visa Queue Cutoff Board

A case board for immigration queues whose monthly cutoffs can move backward. It shows which families
may file, which are about to lose their opening, and whose paperwork to start now. It runs in the
browser with no server, and keeps its data there, unencrypted.

It's written in Stet, whose pages are experimental. It has been tried only in Chromium.

    stet run --watch    # serves it at http://127.0.0.1:8080
    stet test           # checks the code and runs its tests
    stet prove          # proves the claims
    stet release        # writes the site to site/dist

## Using it

The first visit opens an invented sample. **Start my own board** clears it.

- **Board** has this month's cutoffs, the two to-do lists and the four columns. Drag a card between
  Waiting and Preparing, or to Filed. Click a name for its dates, papers and notes. The arrows hold
  today's cases against another month's table.
- **Waits** puts every family's estimated range on one timeline.
- **Cutoffs** charts each queue and lists every month. Type a cutoff as `15MAR22`, `2022-03-15`,
  `C` (current) or `U` (unavailable), or paste many months from a spreadsheet. The form for a month
  says whom it lets in or shuts out before you save it.
- **Rules** has the firm's lead time, margin and checklist, the queues, and backups.

Undo takes back the last 50 changes, until the page is reloaded or another tab saves.

## What the brief left open

- **There's one table a month.** Where a bulletin has two charts, enter the one that governs filing.
- **A date has to fall strictly before the cutoff.** A queue that's left blank lets nobody through.
- **Nobody drags a card into or out of Eligible.** The table puts it there, and a retreat sends it
  back to Preparing if its paperwork was started, or else to Waiting.
- **The calendar picks the month,** in the device's time zone. Next month's table only gives
  warnings until that month comes.
- **A filing is judged by the table for its own date,** so one can be recorded late. It keeps a copy
  of that cutoff, and locks the family's dates. One that was a mistake can be withdrawn.
- **"About to lose their opening"** means that next month's table shuts the family out. Until that's
  entered, it means that the family clears its cutoff by no more than the firm's thin margin.
- **An estimate** measures the pace over every stretch of 3 to 12 months in the firm's history
  window, retreats included, and carries the middle half of those paces forward from the newest dated
  cutoff. It needs three such stretches, and C and U give none. It's a guide, not a probability, and
  hasn't been checked against real bulletins.

## The rules, and how they're kept

The rules are in site/src/rules, which has no vars or views. These are **proved** there, for every
input on which the call returns:

- A card is Eligible exactly when the family hasn't filed and that month's own table lets one of its
  places through. No other month, estimate or rule of the firm's has a say.
- Every family gets one card, which carries each of its queues by name and marks those that are
  open. An eligible card has at least one.
- Entering a table changes no family, and no other month's table.
- Nothing that's done to an office removes or alters a filing, except withdrawing it or removing its
  family. Nothing changes a place-in-line date, except correcting an unfiled family or removing one.
  Undo, restoring a backup and starting over swap the whole office, and are outside this proof.
- A filing is accepted exactly when the family has none yet, it isn't dated in the future, the
  firm's checklist rule is met, and the table for its date opens the queue that it names.
- Once next month's cutoffs for its queues are entered, an eligible card that they shut out is
  marked as closing, and a card that's marked so is on the at-risk list.
- An unfiled family with nothing started, whose card has a queue that's open now or marked as opening
  next month, is on the list to start. Nobody who has started or filed is.
- An estimated range is in order, and starts no sooner than next month, or the month after if next
  month's cutoff is entered.

These are **only tested:** the estimates' numbers, thin margins, the rest of the list to start,
reading typed and pasted cutoffs, stepping between months, following the clock, saving, Undo,
backups, two tabs at once, and everything that's drawn, including the queue names on a card. One
test compares the page with a plain model on random boards.

## For whoever changes it

In this version of Stet, a page can get `x == some(:a_case)` wrong, as it did for `Risk`, though
native tests and proofs get it right. Write `x is some(:a_case)`.

The page uses Stet's look, sortable, data_table, undo, dialog, toasts, tabs, tooltips, shortcuts,
uploads and icons. It leaves out combobox's MultiSelect for a family's queues, since each of those
needs a date beside it, and menus, since every action fits on the screen as a button. Stet has no
part for charts, so the chart and the timeline are drawn by hand.
