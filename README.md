# Gravel Road Treatment Rules

A web page that turns overlapping survey readings of a rural gravel road into stretches of grading,
new gravel and drainage work. It draws a strip diagram, and lists the jobs with their distances and
gravel quantities. It prices them, and shows which the budget buys. It has no server, and keeps one
road at a time in the browser.

It's written in Stet, whose pages are experimental. It has been tried only in Chromium.

    stet run --watch     # serves it at http://127.0.0.1:8080, and needs Node 22.15 or later
    stet test --scripts  # runs the tests, of which the page's and those in test/ need Chromium
    stet prove           # proves the claims
    stet release         # writes the site to site/dist

## Using it

It opens on an example, whose road, readings, limits and prices are made up and aren't a standard.

1. Choose **Project › Start a new road**, and give its length (up to 200 km), width and gravel depth.
2. Under **Readings**, type them in or import them from a spreadsheet. Write a distance as `2+350`,
   `2350` or `2.35 km`.
3. Build **clauses** that choose a treatment, bridge short gaps or set a minimum job. The plan
   follows as you type, and each clause says how much road it affects. Below them, say how short a
   job has to be to **fold** into the one beside it.
4. Point at the diagram, or use the arrow keys on it, to see why a place gets its work.
5. Under **Budget**, give the rates, gravel's price and the budget, rank the treatments, and add any
   key stretches. Each job gets a priority, a cost and a status.
6. Download or print the **work list**. **Project** also saves the road to a file, and opens one.
   The diagram is printed in strips of about equal length, and of at most 5 km.

## Questions that the brief left open

- **Which of two overlapping readings counts?** The later one, even if it's better. On the same day,
  the worse one. Readings don't expire. A date in the future is refused, and so is one before 1900,
  unless it's in a saved road. A spreadsheet's `03/04/2026` is read day first, and a date that can't
  be read, such as `14/10/26`, is quoted back. Sheets are imported one at a time. One with any
  mistake adds nothing, and that includes ditto marks (`"`) that would hide a row.
- **Which of two clauses wins?** The heavier treatment, so their order doesn't matter. The surface
  goes light grading, heavy grading, new gravel. Drainage is planned apart, and goes cleaning,
  recutting. Of two bridging or minimum clauses for one treatment, the longer counts.
- **What is sound?** A surface with both a gravel and a rut reading, or drainage with a ditch
  reading, where no clause asks for work or could once a missing reading came in. One bad reading is
  enough to get work, which is then marked as partly surveyed.
- **What is bridged?** A gap of sound road or lighter work, with the treatment on one side and the
  same or heavier work on the other. A gap with any unknown road in it is left open.
- **When do jobs share a minimum?** A gap of sound road or lighter work between two jobs of one
  treatment is filled if it's no longer than what they lack of their minimum, added together. The
  shortest gap goes first, or of equal ones the nearest to the road's start, and later gaps go by
  the joined job's length. The filled meters count as lengthened. So no job grows into another of
  its own treatment.
- **What happens to a job that's still short?** It grows evenly at both ends, or at one if the other
  meets unknown road, heavier work or the road's end. With no room it stays, and is marked.
- **In what order?** Heavier work is joined first. For each treatment, gaps are bridged, jobs share
  their minimum, short jobs grow, and gaps are bridged again. Folding comes after all of that.
- **How much gravel?** Each piece is topped up to the full depth, in a layer no thinner than the
  thinnest allowed. An unmeasured depth counts as none. Each job is rounded up to whole loose cubic
  meters and whole loads, and the totals add up those figures.
- **What if landmarks are close together?** Each keeps its mark, on the screen and on paper. A name
  follows its mark, or near a strip's far end may come before it. It's cut short before it reaches
  another mark or name, even to nothing, so of two at one place only one is named.
- **What is kept?** Every change is saved at once, and all tabs share the one road. If another tab
  changes it while a form is open, the form warns once before it saves. What's typed in a form is
  lost at Escape or a reload. Undo keeps 100 steps, until the page is left or another tab saves.
- **What does Ctrl+Z undo?** Outside a dialog it's the page's Undo, even in a number's field, and
  Ctrl+Shift+Z and Ctrl+Y are its Redo. A number that's typed is one step. In a dialog, these keys
  reach only what was typed there. A field shows the saved figure unless it's being typed in, and
  Undo, Redo or another tab's change ends the typing.

## Typing numbers

A clause's number is whole, from 0 to 500 mm, 100% or 200,000 m. Like the folding figure, it takes
commas just as the Budget tab does, so `1,000` is taken and `1,00` is refused.

The gravel's settings take spare zeros after the point, as in `5.50` or `7.0`, and nothing is
rounded. One that's refused is told its limits, and the dialog stays open with nothing saved.

| Setting | Limits |
|-|-|
| Width | 2 to 15 m, with one decimal at most |
| Full gravel depth | a whole number from 50 to 300 mm |
| Thinnest layer | a whole number from 10 to 200 mm |
| Extra for compaction | a whole number from 0 to 100% |
| Tipper load | a whole number from 1 to 30 m³ |

## Folding short jobs

A job never folds into lighter work, since joining never downgrades. That's so even if a later fold
would have made up for it.

- **The figure,** "Fold in jobs shorter than … m", is a whole number from 0 to 1,000, and at 0
  nothing is folded. It's saved and undone with the road, and a new road keeps it. The example, and
  a road that was saved before there was folding, have 0.
- **A job that's shorter** than the figure, and meets a heavier job of its layer end to end, becomes
  part of that job and takes its treatment, which needs no bridging or minimum clause. One that
  meets no job, or only lighter ones, stays. Folding never changes which meters are in a job.
- **Between two heavier jobs** it goes to the longer, or of equal ones to the one nearer the road's
  start. Between a heavier and a lighter one it goes to the heavier, even if that's the shorter.
- **The shortest job that can be folded goes first,** or of equal ones the nearest to the start. Jobs
  of one treatment that then meet become one, and later folds go by the new lengths and neighbors.
  So a job that had to stay is folded after all if heavier work comes to meet it.
- **A folded meter** counts once in a job's notes, and no longer as bridged or lengthened. The diagram
  marks it as added to join. Names, warnings, gravel, costs, priorities and funding all follow the
  folded jobs.
- **A bridging or minimum clause** counts and outlines the meters that it added, even if they were
  folded afterwards.

## Costs and the budget

Pricing never changes the jobs themselves.

- **Figures** are whole shillings: up to 100,000 for a rate or gravel's price, and 2,000,000,000 for
  the budget. Commas may be left out, but not misplaced, so `1,80,000` is refused. A blank isn't zero.
- **A job costs** its length times its rate, and new gravel adds its listed m³ times the price. A
  job that needs a blank figure has no cost, and the totals that leave it out say so.
- **Priority** goes first to jobs that share a meter with a key stretch, then by the ranking, then
  by the worst reading that counts under the job, and then to the nearest to the road's start. The
  worst is the thinnest gravel for new gravel, the deepest ruts for grading and the most blockage
  for drainage, on bridged, lengthened and folded meters too. A job with no such reading follows
  the others.
- **Jobs are funded** whole, by priority. One that the money left doesn't cover waits, and the next
  is tried. New gravel is funded only along with every drainage job that shares a meter with it.
  Those not yet funded are paid for at its turn, all or nothing, or else keep their own turns.
- **A status** is "Funded", "Not priced" or "Waiting". It's "Waiting for drainage" if the money
  covered the gravel alone at its turn, even if that drainage is funded later. With a blank budget
  there are no statuses. With one, the diagram marks every job that isn't funded, priced or not.
- **Key stretches** are checked like a reading's start and end, and may overlap. One that's entered
  twice is kept once. The road can't be shortened into one.
- **All of this is saved** and undone with the road. One that was saved before there were budgets
  opens with blank figures, the default ranking and no key stretches. A new road keeps the rates,
  price and ranking, but not the budget or the key stretches.

## What's proved

The proofs are about the rules, and stop at the lists that the page is given. They don't cover how a
sheet is read, how the page calls the rules, or anything that it draws, prints or downloads.

These hold for every road, survey, set of clauses and figure for folding. The ones in bold go from
the readings to the work list and the unknown stretches, in
[promises.stet](site/src/rules/promises.stet). What their words mean, such as "heavier", "under" and
"sound", is written out apart from the planner, in [terms.stet](site/src/rules/terms.stet). A layer
is the surface or the drainage.

- **No meter is in two surface jobs,** or in two drainage jobs.
- **Joining never downgrades.** Wherever a clause asks for a treatment, the work list gives that
  meter the same or a heavier one, folded or not.
- **Unsurveyed road is unknown.** A meter with no readings is in no job, and is in an unknown stretch
  of each layer. One that lacks any of a layer's readings is never sound on that layer.
- **What the list leaves out is sound,** which means that it has its readings, however old, and no
  clause that's switched on could ask for work there. On each layer, a meter that isn't sound is in a
  job or an unknown stretch. Those stretches have no sound road, and none that's known to need work.
- **A treatment with no bridging or minimum clause goes only where a clause asks for it,** and on
  jobs that were short enough to fold. A clause asks for it somewhere in each of its jobs. For a
  treatment that does have a bridging or minimum clause, as four of the example's five do, it's only
  tested that it goes no further than it should.
- **Folding never changes which meters are in a job,** on either layer.
- **No job that's shorter than the figure is left end to end with a heavier one** of its layer.
- **A job's gravel is enough** to top up every meter as described above. It's over by less than one
  cubic meter, and its loads by less than one load. The total adds up the jobs' orders.
- With the figure at 0, folding leaves the plan exactly as the other joining made it.
- The folding figure never changes the stretches that a clause is found to affect, or the meters
  that it loses to heavier work. That they're the right ones is only tested.
- Once jobs of one treatment have shared their minimum, each gap that's left is longer than its two
  jobs lack together. So lengthening never makes them meet, though bridging or folding may join them
  later. That's proved for the jobs of any one stretch between unknown road, heavier work and the
  road's ends, in [joining.stet](site/src/rules/joining.stet). It's only tested that a stretch's jobs
  are all taken together, and that no more of them share than should.
- A reading gives way only to a later one, or to one of the same day that's at least as bad.
- A piece that's sound stays sound when its missing readings come in, if the others don't change.
- The printed strips follow one another from the road's start to its end, and none is over 5 km.
- Every landmark in view is given a place on its strip. The room for its name starts or ends at its
  mark, and never leaves the strip, passes another mark or overlaps another name's. It's only tested
  that a name gets any room, and that it's drawn within it.
- Planning the road and listing its jobs always end, and never panic. That isn't proved of pricing,
  ranking or funding them.

These hold for the checks on what's entered. It's only tested that the checks accept good entries,
and read their distances, amounts and dates as they were meant.

- A typed or imported reading can't pass if it's dated in the future or before 1900, or runs off the
  road.
- A key stretch can't pass if it runs off the road, nor a road's length if it cuts into one.

These hold for any jobs, prices and budget, in [funding.stet](site/src/rules/funding.stet). They
take each job's cost as given, and working that out is only tested.

- Funded jobs never cost more than the budget. Their costs and the money left add up to it exactly.
- New gravel is never funded while a drainage job that shares a meter with it isn't. Ditches that
  nobody has surveyed may have no job, and then don't hold the gravel back.
- No priced job is left waiting that the money left could fund, with any drainage that it needs.
- Ranking and funding the jobs never drops, repeats or changes one.
- With a budget, a job is "Not priced" if it has no cost, and only then. So no such job is funded.
  Without a budget, no job has a status.

## What's only tested

- That gaps are bridged, minimums shared and jobs lengthened as described above, and no more. That's
  compared with a slow model, meter by meter, on generated roads of both layers, with partly
  surveyed stretches. The proofs alone would allow a planner that joined nothing, that bridged or
  filled gaps of any length, or that took the gaps in another order.
- Which short job is folded first, which of two neighbors takes it, and how many meters count as
  folded. They're compared with the slow model too, and the owner's cases are page tests. The proofs
  alone would allow another order, or the other neighbor.
- A job's name and notes, the rows of the download, and the meters that a bridging or minimum clause
  adds. They're compared with a slow model of the whole plan, on generated surveys.
- Each job's cost and priority, that jobs are funded in that order, and which of the two kinds of
  waiting a job gets. They're compared with a slow model too, and the owner's cases are page tests.
  The proofs alone would allow wrong costs, or funding in another order.
- All that the page shows: the diagram, the totals, the lists and the explanations. Page tests read
  them back against roads that were planned by hand, and the work list against the model too.
- That unknown road is hatched and never green, and that one meter of it shows on a 60 km road.
  [test/paint.mjs](test/paint.mjs) reads the pixels in light, dark, high-contrast and print styles.
  It also checks that an unfunded job has its checkered edge, and keeps its color.
- That no printed strip is split between sheets, and that each job is named, on the example and a
  20 km road, in [test/strips.mjs](test/strips.mjs). A name with no room in its job hangs below it.
  Two such names can overlap if their jobs' middles are under about 60 m apart.
- That no landmark's name covers another's name or mark. [test/landmarks.mjs](test/landmarks.mjs)
  measures generated roads at three widths, at four zooms and in print styles.
- That one survey takes under twice as long on 200 km, folded or not, as it does on 2 km, in
  [test/speed.mjs](test/speed.mjs).
- That the fields show what's saved, after generated mixes of typing, the Undo keys and dialogs.
- Which ways of writing a number are taken, and what a refusal says.
- That a list of 150 jobs is whole on paper, though the screen draws only the rows in view.
  [test/paper.mjs](test/paper.mjs) prints it to a PDF. Stet prints up to 10,000 rows of a list.
- That a number stays on one line with its unit, in the jobs' and the clauses' notes.
  [test/wrapping.mjs](test/wrapping.mjs) measures the example's at seven widths.
- That a change outlasts a killed browser. [test/crash.mjs](test/crash.mjs) kills Chromium three
  seconds after one.
- That a sheet gives a reading for every row or is refused, on generated sheets with stray quotes.
- Forms, imports, files, Undo, saving, two tabs at once, touch, and the phone and print layouts.

The limits on readings and gravel, such as a depth of at most 500 mm, are checked as a saved road is
read, and so are its prices, budget and ranking. Its name and landmarks aren't.

## Speed

Planning time grows with the square of the number of readings. These are the seconds that a change
to clause 1's number took on the released site, with the example's clauses, in headless Chromium.
Folding can make it quicker, since it leaves fewer jobs. A change to the budget doesn't plan
the road again.

| Road | Readings | Folding at 0 | At 201 | At 1,000 |
|-|-|-|-|-|
| 60 km | 3,000 | 0.15 | 0.12 | 0.11 |
| 200 km | 9,800 | 0.8 | 0.7 | 0.5 |
| 200 km | 29,000 | 6.5 | 3.1 | 2.9 |

## The code

In site/src, rules/ has the planner and the readers, with no vars or views. Start at plan.stet.
state/ has what the page remembers, and diagram/, panels/ and forms/ have the views. The
scripts in test/ are in JavaScript, since Stet's page tests can't read an element's pixels, see
where a line breaks, print a PDF, time the built site or kill the browser.

The page uses Stet's look, data tables, dialogs, tabs, menus, toasts, tooltips, shortcuts, range
slider, uploads, icons and undo, and its sortable list for the ranking. It leaves these parts:

- extra/zoomable enlarges a picture both ways, labels and all. The diagram stretches only along the
  road, and draws its scale again.
- extra/sortable isn't needed for the clauses, since their order has no effect.
- extra/data_table/grid keeps each cell's edit by itself, but a reading's start and end have to be
  checked together. So a reading is corrected in a dialog.
- extra/panes would resize the clauses' column, but a clause needs just the width that it has.
- filters reads typed conditions, and treats a missing value as false. Here that has to be unknown.
