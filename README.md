# Gravel Road Treatment Rules

This web page is for the supervisor of a rural gravel road in Kenya. Surveys record gravel depth,
ruts and blocked ditches, each over different stretches. The supervisor builds clauses that turn
those readings into jobs of grading, new gravel and drainage work. The page draws and prices the
jobs, and shows which the budget buys.

It has no server, and keeps one road at a time in the browser. It's written in Stet, whose pages are
experimental, and was tried only in Chromium.

## Running it and planning a road

    stet run --watch     # serves it at http://127.0.0.1:8080, and needs Node 22.15 or later
    stet test --scripts  # runs the tests, of which the page's and those in test/ need Chromium
    stet prove           # proves the claims
    stet release         # writes the site to site/dist

The page opens on an example, whose figures are made up and aren't a standard. These steps plan a
new road with its clauses and prices.

1. Choose **Project › Start a new road**. Name it `Ridge road`, make it `2 km` long, and press
   **Start the road**.
2. Under **Readings**, press **Import**, paste these rows, and press **Add the readings**.

   ```
   measure,from,to,reading,date
   gravel,0+000,2+000,100,2026-10-12
   gravel,0+400,0+600,30,2026-10-12
   gravel,0+650,0+800,40,2026-10-12
   ruts,0+000,1+800,10,2026-10-14
   ruts,1+200,1+300,60,2026-10-14
   ditches,0+000,2+000,10,2026-10-20
   ditches,0+500,0+900,80,2026-10-20
   ```

3. Under **Budget**, type `600,000` as the budget to spend.

The **Work list** then has these jobs, and says that the surface is unknown from 1+800 to 2+000.

| Job | Work | Cost (KSh) | Status |
|-|-|-|-|
| S1 | New gravel, 0+400 to 0+800, with 305 m³ | 537,500 | Waiting |
| D1 | Ditch recutting, 0+500 to 0+900 | 100,000 | Funded |
| S2 | Heavy grading, 1+150 to 1+350 | 24,000 | Funded |

Change a clause, and the plan follows as you type. Point at the diagram, or use the arrow keys on
it, to see why a place gets its work. You can download the work list, and **Project** prints the
plan, and saves or opens a road.

## The rules

### Readings

- Where readings overlap, the later counts, even if it's better, and on the same day the worse does.
  Readings don't expire.
- A reading or a key stretch has to end after it starts and lie on the road. The road can't be
  shortened into either.
- A date in the future is refused. So is one before 1900, unless it's in a saved road. `03/04/2026`
  is read day first, and a date that can't be read, such as `14/10/26`, is quoted back.
- Sheets are imported one at a time. One with any mistake adds nothing, and that includes ditto
  marks (`"`) that would hide a row.

### Choosing a treatment

- The road has two layers, which are planned apart. From lightest to heaviest, the surface gets
  light grading, heavy grading or new gravel, and the drainage gets ditch cleaning or recutting.
- Where several clauses match, the heaviest treatment wins, so their order doesn't matter.
- A surface with gravel and rut readings, or drainage with a ditch reading, is **sound** if no
  clause asks for work or could once a missing reading came in.
- One bad reading is enough to get work, which is marked as partly surveyed if another is missing.
  Road that's neither sound nor known to need work is **unknown**.

### Joining

Heavier work is joined first. For each treatment, gaps are bridged, jobs share their minimum, short
jobs grow, and gaps are bridged again. All of these take only sound road or lighter work, and never
cross unknown road. Of two bridging or minimum clauses for one treatment, the longer counts.

- **A gap is bridged** if it's within the clause's length, and has the treatment on one side and the
  same or heavier work on the other.
- **Two jobs of one treatment share their minimum** by filling the gap between them, if it's no
  longer than what they lack, added together. The shortest gap goes first, or of equal ones the
  nearest to the road's start, and later gaps go by the joined job's length. The filled meters count
  as lengthened.
- **A job that's still short grows** evenly at both ends, or at one if the other is blocked or at
  the road's end. With no room it stays, and is marked.

Each clause says how much road it affects, and outlines that in the diagram. It counts the meters
that it added even if they were folded afterwards.

### Folding

Folding comes after all other joining, and needs no clause. Its figure, "Fold in jobs shorter than",
folds nothing at 0, as in the example.

- A job that's shorter than the figure, and meets a heavier job of its layer end to end, becomes
  part of that job. It never folds into lighter work, even if a later fold would make up for it.
- Between two heavier jobs it goes to the longer, or of equal ones to the one nearer the road's
  start.
- The shortest job that can be folded goes first, or of equal ones the nearest to the start. Jobs of
  one treatment that then meet become one, and later folds go by the new lengths and neighbors.
- A folded meter counts once in a job's notes, and no longer as bridged or lengthened. The diagram
  marks it as added to join. Names, warnings, gravel, costs, priorities and funding follow the
  folded jobs.

### Gravel and costs

- New gravel tops each piece up to the full depth, in a layer no thinner than the thinnest allowed.
  An unmeasured depth counts as none. Each job is rounded up to whole loose cubic meters and whole
  loads, and the totals add up those figures.
- A job costs its length times its rate, and new gravel adds its listed m³ times gravel's price.
- A blank figure isn't zero. A job that needs one has no cost, and the totals that leave it out say
  so.

### Priority and funding

Prices and the budget never change the jobs themselves.

- Priority goes first to jobs that share a meter with a key stretch, then by the ranking of
  treatments, then by the worst reading that counts anywhere under the job, and then to the nearest
  to the road's start. The worst is the thinnest gravel for new gravel, the deepest ruts for grading
  and the most blockage for drainage. A job with no such reading follows the others.
- Key stretches may overlap, and one that's entered twice is kept once.
- Jobs are funded whole, by priority. One that the money left doesn't cover waits, and the next is
  tried.
- New gravel is funded only along with every drainage job that shares a meter with it. Those not yet
  funded are paid for at its turn, all or nothing, or else keep their own turns.
- With a budget, each job is "Funded", "Not priced" or "Waiting", and the diagram marks all that
  aren't funded. Gravel is "Waiting for drainage" if the money covered it alone at its turn, even if
  that drainage is funded later. With a blank budget there are no statuses.

### Typing numbers

A distance is written as `2+350`, `2350` or `2.35 km`, and a road is from 100 m to 200 km long.
Other numbers are whole, apart from the width. One that's refused is told its limits, and isn't
saved.

- A reading or a clause's test goes up to 500 mm or 100%, a gap or minimum to 200,000 m, and the
  folding figure to 1,000 m. A rate or gravel's price goes up to KSh 100,000, and the budget to KSh
  2,000,000,000. None can be negative.
- In the clauses and the Budget tab, commas may be left out but not misplaced, so `1,80,000` is
  refused. A clause's number or the folding figure may have a plus sign if it has no comma.
- The full gravel depth is 50 to 300 mm, the thinnest layer 10 to 200 mm, the extra for compaction 0
  to 100%, and a tipper load 1 to 30 m³. The width is 2 to 15 m with one decimal at most, and takes
  the browser's decimal mark as well as a point. These five take spare zeros, as in `5.50`, and are
  never rounded.

### Saving and Undo

- Every change is saved at once and can be undone. Undo keeps 100 steps, until the page is left or
  another tab saves.
- All tabs share the one road. If another tab changes it while a form is open, the form warns once
  before it saves.
- A form with a mistake stays open and saves nothing. What's typed in it is lost at Escape or a
  reload.
- Outside a dialog, Ctrl+Z is the page's Undo, even in a number's field, and Ctrl+Shift+Z and Ctrl+Y
  are its Redo. In a dialog, these keys reach only what was typed there.
- A typed number is one step of Undo. A field shows the saved figure unless it's being typed in, and
  Undo, Redo or another tab's change ends the typing.
- A new road keeps the clauses, the folding figure, the prices and the ranking, but not the budget
  or key stretches.
- A road from before there was folding opens with that figure at 0. One from before budgets has
  blank figures, the default ranking and no key stretches.
- A saved road's figures and ranking are checked as it's read, but not its name or landmarks.

### The diagram

- It's printed in strips of about equal length, and of at most 5 km. A job's name that has no room
  in its job hangs below it, and two such names can overlap if they're within about 60 m.
- Every landmark keeps its mark. Its name follows the mark, or near a strip's far end may come
  before it. A name is cut short before it reaches another mark or name, even to nothing, so of two
  at one place only one is named.

## What's proved

The proofs stop at the lists that the page is given. They don't cover how a sheet is read, how the
page calls the rules, or anything that it draws, prints or downloads.

These hold for every road, survey, set of clauses and folding figure. The bold ones are in
[promises.stet](site/src/rules/promises.stet), with their words defined apart from the planner in
[terms.stet](site/src/rules/terms.stet).

- **No meter is in two jobs of one layer.**
- **A meter always gets the treatment that a clause asks for there, or a heavier one.**
- **Unsurveyed road is unknown.** A meter with no readings is in no job, and is in an unknown
  stretch of each layer. One that lacks any of a layer's readings is never sound on that layer.
- **What the list leaves out is sound.** On each layer, every other meter is in a job or an unknown
  stretch. Those stretches have no sound road, and none that's known to need work.
- **A treatment with no bridging or minimum clause goes only where a clause asks for it,** and on
  jobs that were short enough to fold. A clause asks for it somewhere in each of its jobs.
- **Folding never changes which meters are in a job,** and leaves no job that's shorter than the
  figure end to end with a heavier one of its layer.
- **A job's gravel is enough.** It's over by less than one cubic meter, and its loads by less than
  one load. The total adds up the jobs' orders.
- Folding at 0 changes nothing. No figure changes the stretches that a clause is found to affect, or
  the meters that it loses to heavier work.
- Once jobs have shared their minimum, lengthening never makes them meet, as each gap exceeds what
  they lack. That's proved within one stretch between unknown road, heavier work and the road's
  ends.
- A reading gives way only to a later one, or to one of the same day that's at least as bad.
- A sound piece stays sound when its missing readings come in, if the others don't change.
- The printed strips follow one another from the road's start to its end, and none is over 5 km.
- Every landmark in view has a place. Its name's room starts or ends at its mark, and never leaves
  the strip, passes another mark or overlaps another name's.
- Planning the road and listing its jobs always end, and never panic. That isn't proved of pricing,
  ranking or funding.
- A typed or imported reading can't pass if it's dated in the future or before 1900, or runs off the
  road.
- A key stretch can't pass if it runs off the road, nor a road's length if it cuts into one.

These hold for any jobs and budget, and take each job's cost as given, in
[funding.stet](site/src/rules/funding.stet).

- The funded jobs' costs and the money left add up to the budget exactly, and never overspend it.
- New gravel is never funded while a drainage job that shares a meter with it isn't. Ditches that
  nobody has surveyed may have no job, and then don't hold the gravel back.
- No priced job is left waiting that the money left could fund, with any drainage that it needs.
- Ranking and funding never drop, repeat or change a job.
- With a budget, a job is "Not priced" just if it has no cost. Without one, no job has a status.

## What's only tested

- Slow models check, on generated roads, that joining and folding go just as the rules say, in the
  right order, over all of a stretch's jobs and no further. The proofs alone would allow a planner
  that joined nothing, or that filled any gap for a treatment with a bridging or minimum clause.
- They also check each job's name, notes, cost, priority and status, the order of funding, the
  download's rows and the meters that each clause adds.
- Other tests check that good entries are read as they were meant, what each refusal says, and that
  a sheet with stray quotes loses no row.
- Page tests read back the diagram, totals, lists, explanations and clauses' meters on roads that
  were planned by hand. They cover forms, files, saving, two tabs, touch, the phone and print
  layouts, and generated mixes of typing, Undo keys and dialogs.
- The scripts in [test/](test) check the built site. Unknown road is hatched and never green in
  light, dark, high-contrast and print styles, and one meter of it shows on 60 km. An unfunded job
  is marked and keeps its color. A landmark's name is drawn if it has room, and covers no other name
  or mark. The example's notes keep each number on one line with its unit.
- On paper, they check that no strip is split between sheets, that each job of two sample roads is
  named, and that a list of 150 jobs is whole. Stet prints up to 10,000 rows.
- They also check that a survey takes under twice as long on 200 km as on 2 km, and that a change
  outlasts a browser that's killed three seconds later.

## Known faults

- A tab after a landmark's chainage is refused, so type a space there.
- A double click on a clause's bin deletes two clauses.
- Enter doesn't refuse a clause's bad number, though leaving the field does.
- Printing from the Readings tab leaves out rows.

## Speed

Planning time grows with the square of the number of readings. These are the seconds that a change
to clause 1's number took on the released site, with the example's clauses, in headless Chromium.
Folding helps, since it leaves fewer jobs. A change to the budget doesn't plan the road again.

| Road | Readings | Folding at 0 | At 201 | At 1,000 |
|-|-|-|-|-|
| 60 km | 3,000 | 0.15 | 0.12 | 0.11 |
| 200 km | 9,800 | 0.8 | 0.7 | 0.5 |
| 200 km | 29,000 | 6.5 | 3.1 | 2.9 |

## The code

The program is in site/src.

- **rules/** has the planner, with no vars or views. Start at plan.stet. The `entry` files read
  what's typed. folding_terms.stet says what folding promises, and folding_proof.stet proves it.
- **state/** has what the page remembers. Every change goes through desk.stet, which saves it by
  saving.stet and records it in history.stet. results.stet works out the plan, jobs and funding.
- **diagram/** and **panels/** have the views. The number fields share panels/typing.stet.
- **forms/** has the dialogs. A new form should use `submission` and `FormDialog`, from
  form_dialog.stet, which warn of another tab's change and show its mistakes.

Page tests share page_steps.tests and test_road.tests, and the slow models are the `slow_` files in
rules/. The scripts in test/ are in JavaScript, since page tests can't read pixels, see line breaks,
print a PDF, time the site or kill the browser.

The page uses Stet's look, data tables, dialogs, tabs, menus, toasts, tooltips, shortcuts, range
slider, uploads, icons and undo, and its sortable list for the ranking. It leaves these parts:

- extra/zoomable enlarges a picture both ways, labels and all. The diagram stretches only along the
  road, and draws its scale again.
- extra/sortable isn't needed for the clauses, since their order has no effect.
- extra/data_table/grid keeps each cell's edit by itself, but a reading's start and end have to be
  checked together. So a reading is corrected in a dialog.
- extra/panes would resize the clauses' column, but a clause needs just the width that it has.
- filters reads typed conditions, and treats a missing value as false. Here that has to be unknown.
