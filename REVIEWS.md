# Reviews

## 2027-01-09, at 704a304

I found one wrong answer on the page, and two small faults in how a number is refused. I found no
wrong job, quantity, cost or status, and no panic.

### What I tried

All of it was on the built site, in headless Chromium. I didn't try a real printer or phone.

- About 280 generated roads, opened as files, against a meter-by-meter model that I wrote from
  README.md. They had overlaps, same-day ties, unknown road, all kinds of clause, folding, blank
  prices and key stretches. Every downloaded row matched, which tries the planner's proved rules too.
- 33 odd sheets (stray quotes, repeated headings, ragged rows, edge dates), a road file and a saved
  road that were cut short, numbers out of range, and two time zones.
- Undo and Redo, replacing a road and getting it back, two tabs, the Back button and double clicks.
- Scrolling and printing 600 jobs at desktop and phone widths, a 200 km road at the highest prices,
  and importing 30,000 readings.

### Bugs, worst first

1. **A clause says that it adds nothing, while it adds KSh 245,000 of work.**
   - Input: on the example, type `201` in "Fold in jobs shorter than". Read clause 11, which is heavy
     grading's minimum of 200 m, and then switch it off.
   - Right: the clause shouldn't say that it adds nothing. README.md has each clause say how much
     road it affects, and 1+750 to 1+800, 6+000 to 6+100 and 7+000 to 7+100 are in a job only because
     of this one. The ticket's "counts once" settles the jobs' notes, and doesn't make this true.
   - Seen: it says "Adds nothing on this road.", and outlines nothing in the diagram. Switching it
     off takes new gravel from 2,300 m to 2,050 m, and the plan from KSh 3,401,500 to 3,156,500. S2
     goes from funded to waiting, and S8 from waiting to funded. So a supervisor who wants a cheaper
     plan passes the clause over, and one who deletes it as idle changes what's bought.
2. **`1,000` is refused, by a message that asks for 1,000.**
   - Input: type `1,000` in "Fold in jobs shorter than", and press Tab.
   - Right: it's taken as 1000, as the Budget tab's fields take commas, or else the message says to
     leave the comma out. The ticket, README.md and the message all write the limit so.
   - Seen: the figure goes back to what it was, with "… has to be a whole number, from 0 to 1,000."
     A minimum clause refuses it too, with "… from 0 to 200,000."
3. **A gravel setting is refused with no word of what's allowed.**
   - Input: in "Road and gravel", give a width of `5.25` or `20`, or a tipper load of `7.5`, and save.
   - Right: a sentence that says what to type, as the other fields give. gravel.stet has some, such
     as "Give a width from 2 to 15 m."
   - Seen: only "This isn't valid." Neither the page nor README.md gives the ranges, or says that a
     width has one decimal and a load none.

### For the owner to decide

I saw each of these. They follow README.md, or it leaves them open, but each could hurt a user.

- **Should a long job fold into a much shorter one?** Since work only folds into heavier work, a
  patch can take over its neighbors. At 200, with the example's prices, 20 m of new gravel between
  two 190 m jobs of light grading becomes 400 m of new gravel: KSh 398,000 in place of 43,200. The
  ticket's order would have folded the 20 m first, which downgrades it. This goes with README.md's
  open question, as does 50 m of new gravel beside 300 m of light grading staying a job at 100.
- **Should new gravel be funded where nobody has seen the ditches?** It waits only for drainage
  *jobs*. 300 m of gravel with no ditch reading is "Funded" for KSh 463,500, with nothing in its
  notes. The stretch is listed as unknown drainage, below the jobs.
- **Should a job say "Waiting for drainage" once its drainage is funded?** Rank gravel first, with
  gravel at 134,000, its ditch at 6,000 and a budget of 135,000. The ditch is "Funded" and the gravel
  "Waiting for drainage", so a reader expects it to follow. It's really short of money.
- **Should old readings, or road that no clause tests, be called sound?** A survey from 2006 is
  "Sound", with nothing still to survey. With no clauses, so is 0 mm of gravel.
- **Should an import show what it read before adding it?** `11/3/2026` from a month-first sheet
  becomes 11 March, and from `1` to `2`, meant as kilometers, becomes one meter. Cells under blank
  headings, such as a second table beside the first, are left out. None of these gets a warning.
- **Should the page keep a replaced road?** After "Start a new road" and a reload, Undo is off and
  the old road is gone, as the dialog warns. A saved road that can't be read gives a notice and the
  example, with no way to get it back. Escape drops a pasted sheet without asking.
- **Should a double click on a clause's bin delete two clauses?** It does, since the next one moves
  under the pointer. Each takes an Undo.
- **Do close names matter on paper?** Three 20 m jobs in a row, on a 5 km strip, have their names
  printed over one another, and none can be read.
- **How large do surveys get?** The road is planned again at each key. Typing `201` took 0.2 s with
  1,200 readings, 1.2 s with 9,000 and 10 s with 30,000, which also took 5 s to open.

## 2027-01-09, second review, at 0eb1b6f

I looked where the review above didn't, and found four more bugs. The first can change a saved
figure. The program hasn't changed, so that review's bugs and questions are all still open. I found
no panic, and didn't check the planner against a model again.

### What I tried

All of it was on the built site, in headless Chromium on Linux, with its key and mouse events.

- 27 runs of 350 random clicks, keys and resizes. Each was then undone to its start, redone and
  reloaded. Two didn't come back to the start. One led me to bug 1, and I had no log of the other.
  The nine runs that had no Ctrl+Z in a dialog all came back.
- Ctrl+Z in fields, on buttons and in dialogs, the zoom's limits, and dragging the ranking.
- Sorting the three tables, an empty filter, and deleting a page's last row.
- 29 sheets as files: byte order marks, UTF-16, other separators and line ends, blank rows, doubled
  columns, units and long remarks. None was misread. Choosing a mended file again reads it again.
- Full and blocked storage, which both give a notice, and a screen 320 px wide.
- Landmarks, on the screen and in PDFs. Printing from the Readings and Clauses tabs. Printing a
  200 km road with 6,000 readings, which took 14 s.

### Bugs, worst first

1. **After Ctrl+Z in a dialog, the last number typed on the page goes wrong.**
   - Input: on the example, type `70` over clause 1's 50. Open "Road and gravel", press Ctrl+Z, and
     cancel. Click the page's Undo button.
   - Right: the clause reads "under 50 mm", as it does without the Ctrl+Z. A field has to show the
     figure that the plan uses.
   - Seen: it still reads "under 70 mm", beside the plan for 50, which costs KSh 2,888,500. The plan
     for 70 costs 3,113,000. It stays so until the field is entered and left. The folding figure,
     gravel's price and the budget do the same: the field says 3,000,000 while 1,800,000 is used.
     One Ctrl+Z too many in "Add a reading" sets it off too.
   - In place of Undo, delete clause 1. The next clause then reads "Rut depth at least 70 mm", though
     it's 50. The 70 also outlasts "Open the example".
   - It can change what's saved. Type `150` in clause 7's gap, open the dialog, press Ctrl+Z, cancel,
     and press Ctrl+Y. The gap should still be 150. It's saved as **15050**, and the plan goes from
     KSh 2,888,500 to 4,358,000.
2. **A landmark near the end of a strip hides those before it, and seems to be at their place.**
   - Input: in the example's landmarks, add `8+400 Kalembwa market`, in a window 1,440 px wide. Then
     add `8+100 Church`, and print.
   - Right: each landmark keeps its mark, and a name with no room is cut short, as elsewhere on the
     strip. A crew finds its job by these.
   - Seen: "Dispensary" is gone from the screen, and its mark at 7+300 is followed by "Kalembwa
     market", which is 1,100 m further on. The church has no mark or name, on the screen or on paper.
     Every printed strip has such an end: with `4+150 Culvert`, the first one loses the mark of the
     river drift at 4+050, and reads "River Culvert".
3. **A width of `5.50` or `6.00` is refused.**
   - Input: type either as the width, in "Road and gravel" or "Start a new road", and save.
   - Right: it's taken, since it's the same width as 5.5 or 6, which are. The earlier bug 3 is about
     the message for a width that isn't allowed, and a range in the message wouldn't help here.
   - Seen: "This isn't valid."
4. **A landmark that's pasted from a spreadsheet is refused, by a message that asks for the same.**
   - Input: paste `5+400`, a tab and `Market` into the landmarks, as two copied cells give, and save.
   - Right: it's taken, as pasted readings are, or else the message says what to change.
   - Seen: "Write “5+400 Market” as a chainage and then a name, as in 5+400 Market."

### For the owner to decide

I saw each of these too.

- **Should Ctrl+Z in a number's field be the page's Undo?** There it's the browser's own. Type `70`
  in clause 1, delete a reading, click clause 9's gap and press Ctrl+Z. The reading stays deleted,
  and clause 1 is saved as "under 7 mm", which takes the plan to KSh 703,000. In the budget's field,
  after Enter, Ctrl+Z does nothing.
- **Should Enter refuse a clause's number, as it does a price?** Type `5000x` as a gap and press
  Enter. It stays in the field with no message, beside the plan for the old gap, until the field is left.
- **Should the printed plan say what its jobs and priorities rest on?** It has the rates and gravel
  settings, but not the clauses, the folding figure or the ranking, so two printouts that differ
  don't say why. The browser's own Print gives whichever tab is open. From Readings that's 25 of the
  example's 55, and from Clauses the cards overlap where a sheet ends.
- **Should an import take more of what a spreadsheet saves?** A blockage of `40%` is refused with
  "… from 0 to 100%", and so are `40 mm` and `40.0`. A UTF-16 file with the right headings is told
  that its first row has to name the columns. A rightly quoted remark that lists several chainages
  over two lines is told to take out a `"`, which a spreadsheet doesn't show.
- **Should one reading dated tomorrow keep a whole road file from opening?** It does, so a road from
  a device whose date is ahead has to wait, or be edited by hand.
