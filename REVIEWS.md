# Reviews

## 2027-01-06, at 5e80bff
Two bugs, neither of them in `--since`.

### Bug 1: a culture is blamed for being everyone's ancestor when several small runs fail
One of a farm's two cookers is broken, so every other run fails. Each run holds one batch of ten bags,
all seeded from Oyster on one day. R1 also held L1, from another culture, which nobody has inspected.

    echo date,from,to,kind,count > transfers.csv
    echo date,run,batch > runs.csv
    echo date,batch,healthy,spoiled > inspections.csv
    echo 2026-01-01,,Oyster,culture, >> transfers.csv
    for i in 1 2 3 4 5 6 7 8; do
      echo 2026-02-01,Oyster,B$i,bags,10 >> transfers.csv
      echo 2026-02-01,R$i,B$i >> runs.csv
      echo 2026-03-01,B$i,$((i % 2 ? 0 : 10)),$((i % 2 ? 10 : 0)) >> inspections.csv
    done
    printf '2026-01-01,,Lion,culture,\n2026-02-01,Lion,L1,bags,10\n' >> transfers.csv
    echo 2026-02-01,R1,L1 >> runs.csv
    moldtrace trace .

**The right answer** suspects R1, R3, R5 and R7, at least as separate causes, and has L1 under TO PULL
OR CHECK. All 40 inspected bags from those runs are spoiled, and all 40 of Oyster's other bags are
healthy. SPEC.md says that a culture mustn't "take the blame just for being everyone's ancestor", and
so does rule 4 of NOTES.md. The spec leaves scoring to the builder, but only within that rule.

**The program** reports "strong evidence", with Oyster as the only suspect:

    1  culture Oyster     suspect       5792       40       40        0
    2  sterilizer run R1  less likely   1574       10        0       10  misses 30 spoiled, 40 healthy

It names no separate causes, and L1 is nowhere in the report. With only the first six runs, it does
name R1, R3 and R5, and lists L1. The culture is also the only suspect when every other run fails out
of 12 runs of 20 bags, or out of 40 runs that each hold two batches of five.

### Bug 2: a farm of under 10,000 batches takes more than nine minutes
Ten cultures each seed one lot of grain on 490 days, and each lot seeds one batch of 20 bags. A fifth
of the bags' runs fail, so 12% of the farm's bags are spoiled. That's 9,810 batches.

    awk -v percent=20 'BEGIN {
      T = "transfers.csv"; R = "runs.csv"; I = "inspections.csv"; x = 1
      print "date,from,to,kind,count" > T; print "date,run,batch" > R
      print "date,batch,healthy,spoiled" > I
      for (c = 0; c < 10; c++) print "2025-01-01,,C" c ",culture," > T
      for (b = 0; b < 4900; b++) {
        n = int(b / 10); d = sprintf("%d-%02d-%02d", 2025 + n / 336, 1 + n % 336 / 28, 1 + n % 28)
        print d ",C" b % 10 ",G" b ",grain,\n" d ",G" b ",B" b ",bags,20" > T
        print d ",RG" n ",G" b "\n" d ",R" b ",B" b > R
        x = x * 16807 % 2147483647
        print "2026-12-01,B" b (x % 100 < percent ? ",8,12" : ",20,0") > I
      }
    }'
    moldtrace trace .

**The right answer** is a report within a minute or so. README.md gives half a minute for a farm of
this size with three such cultures and "a fifth or more" of its batches bad. These same records take
about a second if every transfer and run is given the same date.

**The program** had printed no report when I stopped it after 570 s. Nor had it with `percent` at 35
or 40. At 45 it finished in 437 s, and at 5 or 10 in 1 s. These times are for `stet build`'s program,
with up to four traces at once on four cores.

### For the owner to decide
These look deliberate, and most are in README.md or NOTES.md. I saw each, and each could hurt a user.
- **An old outbreak hides every later lead,** since there are no leads beside an outbreak. An April
  batch with 4 of 20 bags spoiled is a lead, and the other batch in its run is listed to check. Add a
  January outbreak in another run, and `--since 2026-04-01` gives no lead and nothing to pull. The
  four bags are only in the last paragraph. Should leads return when every outbreak is old?
- **Bags that were seeded and spoiled after DATE can be old.** A batch was sterilized in a failed run
  and entered with an empty `from` in January, seeded on April 11, and found with 15 of 20 spoiled in
  May. `--since 2026-04-01` calls its outbreak old, and lists nothing to pull.
- **A slip in a run's name silently makes a new run.** In example/runs.csv, change `R2,G5` to `R 2,G5`,
  or put a zero-width space after that `R2`. G5 and B7 leave TO PULL OR CHECK, with no warning.
- **Many bad batches raise what counts as ordinary.** Where a fifth of 1,440 runs of ten bags failed,
  1,824 of the 2,225 spoiled bags had no suspect, including batches with 8 of 10 spoiled. The last
  paragraph does warn, but README.md only says that a source that spoils about a tenth can be missed.
- **Equally bad cultures aren't all leads.** Three cultures each lost about 40% of 10,000 bags. The
  report says that no source stands out, and lists just one of them to pull. It does warn at the end.
- **A count of `1,200` is read as 1 bag,** with no warning, if a notes column follows it.
- **A wide tie makes a report that nobody can read.** With five years of weekly dishes, and only the
  last two weeks' bags inspected, 256 sources each got an exposure list. The report was 62 MB.
- **"No bags outside that list were inspected"** is printed when `--since` has left no list, as
  NOTES.md says.

### What I tried that held
- 20,000 small made-up farms, with batches that have two parents or two runs, read back by a separate
  script: exposure lists, the ranking's counts, the total of spoiled bags, TO PULL OR CHECK, and
  `--since` on an outbreak's last day and the day after. Shuffling the rows changed no report, and
  renaming everything or adding uninspected bags changed none of the other batches to pull.
- Twenty good and bad values for `--since`, including leap days and the years 0000 and 9999.
- Each separator, notes that hold the others, stray quotes, a byte-order mark, UTF-16, CR line ends,
  repeated rows and headers, files cut short, loops, and batches of 4,294,967,295 bags.
- 28 farms of 1,000 to 33,000 batches, with long chains of dishes, single bags and heavy losses. All
  took under 40 s, apart from one that led to bug 2.

### What README.md calls proved
I read each item against its claims, their helpers and their callers, and found none that's false. But
"The proofs follow a record from its file to the report" said too much: no claim covers reading a
cell, choosing whom to blame or printing. The section now opens with those gaps, and its rules are in
plainer words. It also says that no claim covers the ranking being the same with `--since`.
