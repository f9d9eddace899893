# Reviews

Bugs 1 to 4 below have since been fixed, and the answer to question 1 is yes. For the other questions,
the owner has kept the behavior that's described.

## January 9, 2027, at 7d0f899

I drove the built site in Chromium with a real mouse and keys. I tried 150 random two-chart boards
against a model of my own, with each choice under Show, and all 6,271 cards had the right column,
queues and warning. I also tried double clicks, Undo, Ctrl+Z inside forms, changing Show during a drag,
impossible dates, odd names and pastes, damaged backups, full storage, a killed browser, two tabs,
midnight at a month's end, four languages and time zones, and 1,000 families in 75 queues with 10 years
of tables. I saw no panic, no wrong eligibility, and no saved filing or date lost in ordinary use. I
found two bugs, both in warnings about a half-entered month.

"The ticket's board" is the one under Cases in TICKET.md at that commit, and today is January 9, 2027.
On it, Ahn is dated June 1, 2021 in EB-2 and EB-3, whose January cutoffs are `01JAN22` and `01JAN23`.
Dar is dated December 15, 2022 in EB-3, and Bose July 1, 2022 in EB-2.

### Bugs

**1. A table's preview leaves out a family that saving marks "Closes after" or "Pulled back".**

- **Input:** On the ticket's board, enter February with `01JAN21` for EB-2 and the rest blank. Ahn reads
  "Not yet confirmed for February", and isn't on the at-risk list. Edit January, and type `01MAY21` for
  EB-3.
- **Right answer:** The preview names Ahn, whose last chance to file becomes January 31. README.md says
  that it names every unfiled family that saving would "newly mark as 'Closes after' or 'Pulled back'".
- **What it did:** It said just "Shuts out Dar." After the save, Ahn read "Closes after Jan 31", with
  "23 days left". With Ahn alone on a board and `U` for EB-3, it said "No card moves so far."
- **Likewise for "Pulled back":** One queue has `01JAN22` for November, nothing for December and
  `01JAN21` for January, and a family is dated June 1, 2021. Typing `01JAN22` for December previews "No
  card moves so far." After the save, the card gains "Pulled back: EB-2 retreated".

**2. The at-risk list says that a small retreat would close a queue that's already known to close.**

- **Input:** On the ticket's board, change January's EB-3 to `18JUN21`. Enter February with `01JAN21`
  for EB-2 and the rest blank.
- **Right answer:** The retreat of 17 days is said of EB-3 alone. Ahn is 214 days clear in EB-2, and
  February's table already closes it, with no further retreat.
- **What it did:** "About to lose their opening" said of Ahn, "A retreat of 17 days would close EB-2 and
  EB-3." That reads as if EB-2 stays open unless it retreats, so an EB-2 filing could be left until
  February.

### For the owner to decide

I saw each of these. They may be what you want, but each could hurt, and the likeliest come first.

1. **Should the filing form start on the queue that's chosen under Show?** On the ticket's board with
   EB-3 chosen, Ahn reads "Eligible through EB-3". Record filing opens with EB-2 picked, so pressing
   Mark as filed gives "Filed Jan 9, 2027 in EB-2".
2. **Should a card say when the chosen queue is known to close?** Enter February with only `01JAN21` for
   EB-2, and choose EB-2. Ahn reads "Eligible through EB-2" and "Not yet confirmed for February", since
   its EB-3 is blank. The heading says "Nothing entered for February shuts anyone out", though the
   preview had said "Shuts out Ahn". The ticket asked that warnings read as before.
3. **Should a paste say whom it affects?** It has no preview, and doesn't count a change of governing
   chart. Pasting `01JAN23` as January's Dates for filing in EB-2, with "These govern filing", says just
   "Found 1 cutoff in 1 month", and moves Bose to Eligible.
4. **Should the history window limit "cleared the last one"?** README.md's rule for the list to start
   has no such limit. With 6 months of history and 7 months of U, a family that cleared the last dated
   cutoff leaves the list, and reads "too little history". If that cutoff is in the chart that its card
   doesn't go by, it leaves with no note.
5. **Should this month's first table preview the cards that will move?** It's compared with last month.
   With January blank, typing December's cutoffs again says "No card moves so far", and saving moves Ahn
   from Waiting to Eligible.
6. **Should a backup with an unknown field be refused?** One that's mended by hand, with "filing" or
   "families" misspelled, is restored with no warning, and without that filing or any family.
7. **Should Download a backup give an unreadable board's text?** It does while the sample stands in,
   under a backup's usual file name, and Restore can't read that text.
8. **Should queues' names differ by more than look-alike characters?** "EB-2" can be added again with a
   non-breaking hyphen or Cyrillic letters, and a queue can be named "All queues".

These gaps, which README.md gives as rules, are just as it says:

- Revising January's EB-3 to `01DEC22` sends Dar from Eligible to Waiting with no "Pulled back".
- A real family that's added to the sample is called eligible by its invented cutoffs.
- Escape drops a half-typed month without asking.
- Of two unreadable boards, only the newer can be downloaded.

## January 9, 2027, at 242756b

I drove the built site in Chromium, and looked where the review above didn't. I compared the wait, best
queue and place on the list to start of 469 families, on 70 random two-chart boards with varied firm's
rules, with a model of my own, and all agreed. Each tab also redrew correctly when Undo and Redo swapped
those boards. I tried the graph, searching and sorting Waits, bad values under Rules, half-typed dates,
a held Enter, dragging by keys and by touch, a phone's width, pastes in spreadsheets' formats and one of
9,075 cutoffs, a frozen tab, the Back button, a clock that's set back, and storage that's blocked or
full. I saw no panic and no wrong eligibility.

I found two bugs, numbered on from those above, which are still open. The ticket's board and today's
date are as above.

### Bugs

**3. A failed save shows no warning on the screen if the page is scrolled down, and the filing is lost.**

- **Input:** Open the ticket's board in a window of 1366 by 650, with the site's storage full. I filled
  it with other keys, as another page on the same site could. Scroll down to Ahn, press Record filing
  and Mark as filed, and reload.
- **Right answer:** A warning that can be seen from where the filing was recorded. README.md says, "If a
  save fails, the page says so and offers the changes for download."
- **What it did:** Ahn moved to Filed and read "Filed Jan 9, 2027 in EB-2", with no message in view. The
  only warning was at the top of the page, 367 pixels above the window. The reload asked nothing, and
  Ahn's filing was gone. It was the same on a phone, and with 300 families in 30 queues, where the
  warning was three screens up.

**4. A card says "the queue isn't gaining" of a queue that has gained in each of the last four months.**

- **Input:** On the ticket's board, paste `01JAN04` for F4 in every month from January 2025 to September
  2026, and then `01MAR04`, `01MAY04`, `01JUL04` and `01SEP04` for October to January. Add Fox, dated
  September 5, 2004 in F4.
- **Right answer:** An estimate, or else a true reason for giving none. F4 has gained 244 days in four
  months and has never retreated, and Fox is 5 days short.
- **What it did:** Fox's card and Waits read "No estimate: the queue isn't gaining", while the heading
  read "Forward 62 days". Fox wasn't under "Start paperwork now", or in its note about who's left out.
  The pace of zero does follow README.md's rule, so whether Fox belongs on that list is for the owner.
  With 12 months of history in place of 24, Fox is on it.

### For the owner to decide

I saw each of these too, and the likeliest to hurt come first.

9. **Should a family's wait take in all of its queues?** Its card and Waits give the range of just the
   queue with the soonest estimate. On the ticket's board, give F4 `C` for December and `01JAN24` for
   January, and add a family dated January 3, 2024 in EB-2 and F4. It's 3 days short in F4, which has
   too little history, and reads "Estimate: 24–25 months". Another family read "4 months or more" by
   one queue, though its sheet gave "about 6 months" by the other.
10. **Should Waits say when the best queue is known to close?** In the ticket's case 5, Ahn's row reads
    "EB-2" and "Open now", with no hint that EB-2 closes after January. With just `U` entered for
    February's EB-2, it still calls EB-2 the best queue, though EB-3 is open and may stay so.
11. **Should Enter save a month whose preview is out of sight?** With 30 queues the preview is two
    screens below the first field. Typing `U` there and pressing Enter saved February, and "Shuts out",
    with its five names, was never on the screen.
12. **Should a paper's ticks outlast its removal from the checklist?** Remove "Medical exam" and add it
    again, and the old tick counts again. Add it as "Medical Exam", and the tick doesn't, though
    README.md calls those names the same.
13. **Should a refused drop be announced as a move?** Dropping Cruz in Eligible by the keys gives screen
    readers "Dropped Cruz, 1 of 3 in Eligible", as well as the refusal. Cruz stays in Waiting.
