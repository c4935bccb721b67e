# moldtrace

When mold turns up in your mushroom bags, moldtrace helps you find where it came from and what else
to pull. It reads your records of transfers, sterilizer runs and inspections. It then ranks the likely
sources, gives the evidence for each, and lists the batches that each would have exposed. A batch
is a culture, a lot of grain or a set of bags. It's exposed if contamination could have reached it,
directly or through whatever seeded it.

The program weighs healthy bags as well as spoiled ones, and takes bags that nobody inspected as
unknown. When the records can't tell two sources apart, it says so. It can still be wrong, so read its
[known limits](#known-limits) before you rely on it.

## Tracing a farm
A farm's records are three CSV files in one folder. The folder [example/](example) has a small farm,
and these are a few of its rows.

transfers.csv says what seeded what. Here the culture Oyster was bought in and seeded the dish
Oyster-3. That seeded the grain G3, which seeded B4, a batch of 20 bags.

    date,from,to,kind,count,notes
    2026-01-05,,Oyster,culture,,bought in
    2026-02-02,Oyster,Oyster-3,culture,,
    2026-02-16,Oyster-3,G3,grain,,
    2026-03-09,G3,B4,bags,20,

runs.csv says what went through each sterilizer run. G3 went through R2, and B4 through R4.

    date,run,batch
    2026-02-15,R2,G3
    2026-03-08,R4,B4

inspections.csv says how the bags stood on each day that you looked. By March 23, B4 had lost 13.

    date,batch,healthy,spoiled
    2026-03-16,B4,17,3
    2026-03-23,B4,7,13

To build the program and trace that farm, run these commands from the top of this project. You need
the Stet toolchain, and the first command takes a few minutes, since it also runs the proofs and tests.

    stet release -o out/moldtrace
    out/moldtrace trace example

## Reading the report
The second command prints [this report](test/example.out). Here are its parts, in order.

**The summary** counts all the farm's bags, and says how many outbreaks they point to.

    180 bags: 23 spoiled, 112 healthy, 45 unknown. The spoiled bags point to 1 outbreak.

**Each outbreak** has a heading, which says how strong the evidence is and where the spoiled bags are,
and a ranking of the sources that could have caused it. If the evidence is so weak that it could be
chance, the heading says LEAD instead.

    OUTBREAK 1 (strong evidence): 22 spoiled bags in B4 and B5

      Rank  Source                          Verdict      Score  Spoiled  Healthy  Unknown  Compared with the first
         1  sterilizer run R2               suspect       3222       22       13       29
         1  culture Oyster-3                suspect       3222       22       13       21  the same inspected bags
         1  culture Oyster from 2026-02-02  suspect       3222       22       13       21  the same inspected bags
         4  culture Oyster                  less likely   2866       23       72       21  adds 1 spoiled, 59 healthy
         5  grain G3                        less likely   1938       13        7        0  misses 9 spoiled, 6 healthy
         5  bag batch B4                    less likely   1938       13        7        0  misses 9 spoiled, 6 healthy
         7  sterilizer run R4               less likely   1707       13       37        0  adds 30 healthy; misses 9 spoiled, 6 healthy
         8  grain G4                        less likely   1284        9        6        5  misses 13 spoiled, 7 healthy
         8  bag batch B5                    less likely   1284        9        6        5  misses 13 spoiled, 7 healthy

The higher a source's score, the better it fits the inspections, and 100 points more is ten times as
likely. Spoiled, Healthy and Unknown count all the bags that it exposed. "Oyster from 2026-02-02" means
that Oyster went bad on that day, so that its earlier work is sound. There are three verdicts:
- A **suspect** is the best source, or is too close to the best to be ruled out.
- A **partial suspect** can't be ruled out as one of several causes. The example has none.
- A **less likely** source fits worse. Oyster as a whole is one, since it also exposed 59 more healthy
  bags.

**A notice** follows if the records leave a question open. Here three suspects tie. If B7 turns out to
be spoiled, that points to the run, and if B8 does, it points to the culture.

    The records can't tell sterilizer run R2, culture Oyster-3 and culture Oyster from 2026-02-02 apart:
    they exposed exactly the same inspected bags. Inspecting these would help:
      B7  24 unknown bags  exposed only by sterilizer run R2
      B8  16 unknown bags  exposed only by culture Oyster-3 and culture Oyster from 2026-02-02

**An exposure list** follows for each suspect and partial suspect. It has everything downstream of
that source, and its last column says how each batch was reached. This is the first of three.

    Exposed by sterilizer run R2: 6 batches, with 64 bags
      Batch  Kind   Date        Spoiled  Healthy  Unknown  Reached
      G3     grain  2026-02-16                             in the run
      G4     grain  2026-02-16                             in the run
      G5     grain  2026-02-16                             in the run
      B4     bags   2026-03-09       13        7        0  from G3
      B5     bags   2026-03-10        9        6        5  from G4
      B7     bags   2026-03-16        0        0       24  from G5

**TO PULL OR CHECK** puts all those lists together, and is the one to take to the shelves. It has B7
and B8 although nobody has inspected them, since a suspect exposed each.

    TO PULL OR CHECK: all that any suspect exposed
      culture: Oyster and Oyster-3
      grain: G3, G4, G5 and G6
      bags: B4, B5, B7 and B8

The report ends by accounting for the other bags, so that no spoiled one is forgotten.

## Other commands
If you've already dealt with everything that was made and seeded before some day, give that day. Each
[old outbreak](#old-outbreaks) is then cut down to a paragraph, and adds nothing to pull.

    out/moldtrace trace example --since 2026-04-01

To see all that any one batch or run would have exposed, such as a less likely source, give its name.
For a culture or grain, you can add the day on which it went bad.

    out/moldtrace exposed example R3
    out/moldtrace exposed example Oyster --from 2026-02-02

The exit code is 0 for a report, 1 for broken records, 2 for a wrong command or a file that can't be
read, and 3 if the output was lost.

## Keeping your own records
Keep the three files in one folder, and start each with its column names. Dates look like 2026-03-31.
Names ignore case, rows and columns can be in any order, and other columns, such as notes, are ignored.
A row may leave off its last cells. Write counts without a thousands separator, since `1,200` is read as
two cells.

| File | Columns | A row says |
|-|-|-|
| transfers.csv | `date,from,to,kind,count` | Batch `from` seeded batch `to`, whose `kind` is `culture`, `grain` or `bags`. For bags, `count` is how many the whole batch has. Leave `from` empty if the batch was bought in, or isn't seeded yet. A batch with two parents has two rows. |
| runs.csv | `date,run,batch` | The batch went through this sterilizer run. Each run needs a name of its own. |
| inspections.csv | `date,batch,healthy,spoiled` | How a batch of bags stood that day. Only bags are inspected, so a row for a culture or grain is refused. `spoiled` is a running total, which includes bags that were thrown out. The latest row stands, and the bags that it doesn't count are unknown. |

**Keep each row on one line.** A cell that holds a line break is a broken record, in any column and
in the header too, since a note of two lines can't be told from a row that stray quotes have hidden.

**Broken records stop the trace,** since skipping one could leave bags off a list. They're reported
by file and line: bad cells first, and once those are mended, unknown names, lineages that loop and
counts that can't be right. Dates in an impossible order, and batches with no recorded run or parent,
only get a warning on standard error.

## Known limits
**Slips in the records can go unnoticed.**
- A slip in a run's name makes a new run, with no warning. The batch on that row is then missing from
  the real run's list.
- Using a batch's name again can join two batches into one, if they have the same kind and count.

**Healthy bags can clear a run that really failed,** and its uninspected bags then aren't listed.
- Bags that were counted healthy before mold could show count as healthy all the same.
- One large healthy batch can outweigh several spoiled ones from the same run.
- A batch that was split over two runs counts as wholly exposed to both, so its healthy bags can clear
  the run that they were never in.

**Some sources can be missed.**
- A source whose inspected bags all lie within another outbreak is hidden by it, and isn't listed to
  be checked.
- There are no leads beside an outbreak, so even an old outbreak still hides later leads.
- A source that spoils only about a tenth of its bags can pass for ordinary losses.
- Heavy losses raise what counts as ordinary, so equally bad cultures may not all be listed.
- Recording each bag as a batch of its own can hide a mild source that larger batches would show.
- The search doesn't try every set of sources, so now and then it misses the best set, or one that
  fits nearly as well.

**Some ties aren't fully reported.** Where every batch has one culture and one run, a tie between
several runs and as many cultures is reported whatever its size, but these limits remain.
- A tie goes by the scores. A side isn't named if fewer sources explain the same bags, if other sources
  beat it by more than 100 points, or if one of its own has too little evidence to be blamed. That's
  likelier on a farm with few healthy bags. Leads have no separate causes.
- A side can be named without one of its sources, if others fit that one's spoiled bags better, as
  when it also exposed healthy batches.
- If batches have several cultures or runs upstream, a large tie can still be missed.
- Parts of a farm can mirror each other, bag for bag and day for day. If such parts also share runs or
  cultures, their names can change a verdict, and so what's to be pulled. No notice says so.

**A wide tie makes a very long report.**
- Each suspect gets its own exposure list, so a tie among hundreds of dishes can run to tens of
  megabytes.
- Each outbreak in a tie lists every separate cause, so the report grows with the square of their number.

**The rule for [runs that stand out](#runs-that-stand-out) is a rough one.**
- It misses a failed run that lost half of its inspected bags or fewer, or that has fewer than five of
  the heading's spoiled bags. That run's losses then count among the other bags.
- It adds no run if fewer than ten other bags were inspected, or more than a quarter of them are
  spoiled. One bag can make that difference.
- It only starts from runs, so it doesn't find several bad lots of grain under one ancestor.
- It can add sound runs, if a bad culture spoiled some of its batches and spared the rest.
- The ancestor is still ranked first, and all that it exposed is still to be pulled or checked.

## What's proved, and what's tested
The proofs cover the steps below, whenever the program finishes. **They don't show that the right
source is blamed,** or that an outbreak is found at all. They also leave out both ends: reading the
command line and the values in a row's cells, and turning the results into printed text.

### Proved
- **Reading.** No row is skipped. If the files are accepted, they're valid CSV, no cell holds a line
  break, and there are as many records as rows below the headers that aren't blank. That each row is
  one line of its file, and which rows count as blank, is only tested.
- **Linking.** If the records are accepted, no two batches share a name, and no two runs do. What
  seeded what on which day, each batch's last transfer, and what went through each run, are exactly as
  the records say.
- **Bags.** If the records are accepted, each batch has the counts of its latest inspection, its other
  bags are unknown, and no earlier inspection found more spoiled. A batch's inspections fail their
  check exactly if they count more bags than it has, disagree on one day, or have fewer spoiled than
  before. That this then stops the trace is only tested.
- **Exposure.** A source's list has the source, or all that went through the run, and everything
  seeded from anything on the list. It has nothing else, and nothing twice. Its bags are added up
  exactly.
- **Dates.** A dated source's list is the same, except that it doesn't follow its own batch's
  transfers from before the date. An earlier date never lists less than a later one, and the whole
  batch lists all that any date does. `trace` starts from exactly the days described
  [below](#dated-sources). Of all the dates that expose the same inspected batches, the one that it
  tries lists the most.
- **Unknown bags** don't change a batch's points, or the loss rate that's estimated from a set of
  bags. A batch with no inspected bags has no points. That they change nothing in a whole ranking is
  only tested.
- **Ties.** Of the sources that were scored for an outbreak, the suspects are exactly those within
  100 points of the best. Any run, batch or tried date that exposed the same inspected batches as a
  suspect is a suspect too, with the same score. One that matches a partial suspect in that way is a
  partial suspect too. That every close source gets scored isn't proved.
- **Runs that stand out.** Adding them changes no score, suspect or separate cause, and takes no batch
  off TO PULL OR CHECK, with or without `--since`. Which runs stand out is only tested.
- **The report.** Each outbreak or lead that isn't old gets its ranking, an exposure list for every
  suspect and partial suspect, and a notice of any tie, separate causes or runs that stand out. An
  exposure list has one row for each exposed batch. The batches for TO PULL OR CHECK are exactly those
  on these lists.
- **Old outbreaks.** An outbreak or lead is old exactly if all that its suspects and partial suspects
  exposed had its last transfer before the `--since` date. With no date, nothing is old. A batch made or
  seeded on or after the date is never taken off TO PULL OR CHECK. Each old one gets a paragraph, and
  the same outbreaks give the same summary and closing paragraphs whatever the date. That `--since`
  changes no score or anything else in the report is only tested.

### Only tested
- **Input and errors.** Tests cover reading the command line and each cell, the warnings, the exit
  codes, and the wording and line of a problem. They check that sound records are accepted, and that
  loops and clashing run dates are refused.
- **All that's printed** is only tested, including the order and numbering, the "Reached" column and
  the line on earlier work. The reports of 600 made-up farms are read back against their records, half
  of them with transfers on different days. `--since` is tried on 300 farms with six dates each, and in
  a few whole reports.
- **Healthy bags** count against a source. It's proved that what a source would add to the blamed
  ones is the sum of its unexplained batches' points, but not that healthy bags give negative points,
  or how those sums become scores. On 300 made-up farms, a source that adds only healthy bags to
  another's never ranks above it, and ranks below it unless another outbreak exposed those bags.
- **The runs that stand out** are worked out again from the rows of 1,000 made-up farms. On 300 where
  every other run failed, all that those runs held was to be pulled.
- **Blame** is tested on made-up farms. On 200 with one planted source, it ranked first, alone or tied,
  on 198. On 200 with none, 2 raised an alarm. On 50 with a dish that went bad late, the dish and all
  its later work were to be pulled on every one.
- **The search for the best set of sources** is compared with trying every set. It found the best on
  all of 1,000 made-up farms, and in 496 of 500 cases where sources overlap at random. With transfers
  on different days, it found the best on all of another 500 farms.
- **The search for separate causes** is compared in the same way, and left a source unsuspected on 1 of
  those 1,500 farms. On 480 farms where 2 to 31 runs tie with as many cultures, both sides' uninspected
  bags were always to be pulled.
- **The counts of spoiled bags, and the bags that a tie lists,** are read back from the reports of 2,000
  made-up farms, half of them with transfers on different days. Each spoiled bag was counted exactly
  once.
- **Names** didn't decide what was suspected on 600 made-up farms that were each named in three ways.
- **Speed.** With no dated sources, a farm of 62,000 batches and 2 million bags takes 1 to 15 seconds, or
  about a minute if it has many thousands of outbreaks. slow/outbreaks.sh tries those. If each of its
  cultures and lots of grain seeded on about five days, it takes up to three times as long, as timed
  by hand. A farm of 10,000 batches whose three cultures each seeded grain on 500 days takes 1 to 12
  seconds, and test/many_dates.sh tries one. If a fifth or more of its batches went bad by
  themselves, it can take half a minute. One of 9,810 batches with ten such cultures, where 20% to
  45% of the batches of bags went bad, takes about 10 to 40 seconds. slow/bad_batches.sh tries those.

## The rules in full
### How sources are ranked
- Every culture, lot of grain, batch of bags and sterilizer run is a possible source. So is a culture
  or grain from a date, as [below](#dated-sources).
- Each inspected batch gets points for looking contaminated, and loses them for looking clean, when
  it's set against the farm's ordinary losses. 100 points is ten times the likelihood. A source's
  **score** adds up the batches that it exposed, so an old culture pays for its healthy descendants.
- Several sources can be at fault at once. Each is an **outbreak**, and is scored on the batches that
  the others don't explain. A source that could replace two outbreaks gets a bonus for that.
- A source within 100 points of the best is a **suspect** too: the records can't tell them apart.
  A **partial suspect** is one of several separate causes that together fit as closely, in place of
  one outbreak's source or of several, as two cultures can in place of the two runs that they shared.
- A tie lists the uninspected bags that could settle it. It leaves out a batch that all the suspects
  of another outbreak exposed, since that's likely to spoil either way. Partial suspects don't count
  for this, and leads remove nothing.
- If no source has enough evidence to rule out chance, the best are given as **leads**. Each is
  scored on all that it exposed.
- The search tries sources in an order that comes from their dates and inspected bags. Names only
  order those that these can't tell apart.

Each spoiled bag is counted once below the summary. A heading counts those that only its outbreak or
lead explains. "Other spoiled bags that a suspect exposed" has the rest of those that any suspect
exposed, such as in a batch that two outbreaks share. The last paragraph has those that no suspect
exposed.

### Runs that stand out
One ancestor can outscore several failed runs, and the records can't always settle which is at fault.
So a simple rule adds such runs as partial suspects. It changes no score, and isn't used for leads.
- In an outbreak, a run **stands out** if its verdict there isn't "suspect", it exposed at least five of
  the heading's spoiled bags, and more than half of all its inspected bags are spoiled.
- Take the inspected bags that any source with the verdict "suspect" there exposed, and that no run that
  stands out did. If there are at least ten, and at most a quarter are spoiled, each run that stands out
  becomes a partial suspect. So does every source that exposed the same inspected bags as one.

Those that weren't already partial suspects get a last notice, and the last exposure lists:

    The records can't rule these out, since the outbreak's other bags mostly stayed healthy:
      sterilizer run R1 or bag batch B1
      sterilizer run R3 or bag batch B3

### Dated sources
A culture or a lot of grain can go bad partway through its life. "culture Oyster from 2026-02-02"
exposes Oyster itself, each batch that it seeded on or after that day, going by the date on that
transfer's own row, and everything downstream of those, whatever the dates. Its earlier transfers
expose nothing, though a batch that they seeded may be reached another way. A line under its exposure
list adds up what the whole batch exposes and it doesn't, if there's any:

    Left off as earlier work: 4 batches, with 1 spoiled, 59 healthy, 0 unknown.

`trace` tries the days on which the batch seeded anything. The first stands for the whole batch. Each
later day is a source, unless it exposes the same inspected batches as the previous one, so work that
nobody has inspected stays on the list. A dated source is scored like any other, and can tie with its
whole batch or another of its dates. Among equal scores, and among the candidates for a separate
cause, dated sources come last, in their batches' order and then by date.

`exposed FOLDER NAME --from DATE` takes any date. After the batch's last transfer, it lists the batch
alone. Runs and batches of bags have no dated sources, so it never lists one as the source, and exits
with 2 if the name is nothing else.

### Old outbreaks
`trace FOLDER --since DATE` says that you've dealt with everything made and seeded before that day. An
outbreak or lead is **old** if every transfer into every batch that it would put under TO PULL OR CHECK
is dated before DATE. (An exposure list's Date column shows only a batch's first transfer.) It then puts
nothing on that list, and gets only a short paragraph, which follows the list, or takes its place if
it's empty:

    Old outbreak: 26 spoiled bags in B1 and B2, pointing to sterilizer run R1.

A lead's begins "Old lead:". If the records can't tell several suspects or separate causes apart, the
paragraph names them all and says so:

    Old outbreak: 22 spoiled bags in B4 and B5, pointing to sterilizer run R2 or culture Oyster-3 or
    culture Oyster from 2026-02-02. The records can't tell them apart.

It ends with the notice of any runs that stand out.

The others are printed in full, with all their batches, however old, and are numbered from 1. Old and
new each keep their order. All the records are still read and scored, so the summary and the closing
paragraphs are the same as without the option, and still count the old outbreaks and their bags.
