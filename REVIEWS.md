# Reviews

## 2027-01-06, at 5e80bff
Two bugs, neither of them in `--since`.

### Bug 1: a culture is blamed for being everyone's ancestor when several small runs fail
One of a farm's two cookers is broken, so every other run fails. Each run holds one batch of ten bags,
all seeded from Oyster on one day. R1 also held L1, from another culture, which nobody has inspected.

    echo date,from,to,kind,count > transfers.csv
    echo date,run,batch > runs.csv
    echo date,batch,healthy,spoiled > inspections.csv
    echo 2026-01-01,,Oyster,culture, >> transfers.csv
    for i in 1 2 3 4 5 6 7 8; do
      echo 2026-02-01,Oyster,B$i,bags,10 >> transfers.csv
      echo 2026-02-01,R$i,B$i >> runs.csv
      echo 2026-03-01,B$i,$((i % 2 ? 0 : 10)),$((i % 2 ? 10 : 0)) >> inspections.csv
    done
    printf '2026-01-01,,Lion,culture,\n2026-02-01,Lion,L1,bags,10\n' >> transfers.csv
    echo 2026-02-01,R1,L1 >> runs.csv
    moldtrace trace .

**The right answer** suspects R1, R3, R5 and R7, at least as separate causes, and has L1 under TO PULL
OR CHECK. All 40 inspected bags from those runs are spoiled, and all 40 of Oyster's other bags are
healthy. SPEC.md says that a culture mustn't "take the blame just for being everyone's ancestor", and
so does rule 4 of NOTES.md. The spec leaves scoring to the builder, but only within that rule.

**The program** reports "strong evidence", with Oyster as the only suspect:

    1  culture Oyster     suspect       5792       40       40        0
    2  sterilizer run R1  less likely   1574       10        0       10  misses 30 spoiled, 40 healthy

It names no separate causes, and L1 is nowhere in the report. With only the first six runs, it does
name R1, R3 and R5, and lists L1. The culture is also the only suspect when every other run fails out
of 12 runs of 20 bags, or out of 40 runs that each hold two batches of five.

### Bug 2: a farm of under 10,000 batches takes more than nine minutes
Ten cultures each seed one lot of grain on 490 days, and each lot seeds one batch of 20 bags. A fifth
of the bags' runs fail, so 12% of the farm's bags are spoiled. That's 9,810 batches.

    awk -v percent=20 'BEGIN {
      T = "transfers.csv"; R = "runs.csv"; I = "inspections.csv"; x = 1
      print "date,from,to,kind,count" > T; print "date,run,batch" > R
      print "date,batch,healthy,spoiled" > I
      for (c = 0; c < 10; c++) print "2025-01-01,,C" c ",culture," > T
      for (b = 0; b < 4900; b++) {
        n = int(b / 10); d = sprintf("%d-%02d-%02d", 2025 + n / 336, 1 + n % 336 / 28, 1 + n % 28)
        print d ",C" b % 10 ",G" b ",grain,\n" d ",G" b ",B" b ",bags,20" > T
        print d ",RG" n ",G" b "\n" d ",R" b ",B" b > R
        x = x * 16807 % 2147483647
        print "2026-12-01,B" b (x % 100 < percent ? ",8,12" : ",20,0") > I
      }
    }'
    moldtrace trace .

**The right answer** is a report within a minute or so. README.md gives half a minute for a farm of
this size with three such cultures and "a fifth or more" of its batches bad. These same records take
about a second if every transfer and run is given the same date.

**The program** had printed no report when I stopped it after 570 s. Nor had it with `percent` at 35
or 40. At 45 it finished in 437 s, and at 5 or 10 in 1 s. These times are for `stet build`'s program,
with up to four traces at once on four cores.

### For the owner to decide
These look deliberate, and most are in README.md or NOTES.md. I saw each, and each could hurt a user.
- **An old outbreak hides every later lead,** since there are no leads beside an outbreak. An April
  batch with 4 of 20 bags spoiled is a lead, and the other batch in its run is listed to check. Add a
  January outbreak in another run, and `--since 2026-04-01` gives no lead and nothing to pull. The
  four bags are only in the last paragraph. Should leads return when every outbreak is old?
- **Bags that were seeded and spoiled after DATE can be old.** A batch was sterilized in a failed run
  and entered with an empty `from` in January, seeded on April 11, and found with 15 of 20 spoiled in
  May. `--since 2026-04-01` calls its outbreak old, and lists nothing to pull.
- **A slip in a run's name silently makes a new run.** In example/runs.csv, change `R2,G5` to `R 2,G5`,
  or put a zero-width space after that `R2`. G5 and B7 leave TO PULL OR CHECK, with no warning.
- **Many bad batches raise what counts as ordinary.** Where a fifth of 1,440 runs of ten bags failed,
  1,824 of the 2,225 spoiled bags had no suspect, including batches with 8 of 10 spoiled. The last
  paragraph does warn, but README.md only says that a source that spoils about a tenth can be missed.
- **Equally bad cultures aren't all leads.** Three cultures each lost about 40% of 10,000 bags. The
  report says that no source stands out, and lists just one of them to pull. It does warn at the end.
- **A count of `1,200` is read as 1 bag,** with no warning, if a notes column follows it.
- **A wide tie makes a report that nobody can read.** With five years of weekly dishes, and only the
  last two weeks' bags inspected, 256 sources each got an exposure list. The report was 62 MB.
- **"No bags outside that list were inspected"** is printed when `--since` has left no list, as
  NOTES.md says.

### What I tried that held
- 20,000 small made-up farms, with batches that have two parents or two runs, read back by a separate
  script: exposure lists, the ranking's counts, the total of spoiled bags, TO PULL OR CHECK, and
  `--since` on an outbreak's last day and the day after. Shuffling the rows changed no report, and
  renaming everything or adding uninspected bags changed none of the other batches to pull.
- Twenty good and bad values for `--since`, including leap days and the years 0000 and 9999.
- Each separator, notes that hold the others, stray quotes, a byte-order mark, UTF-16, CR line ends,
  repeated rows and headers, files cut short, loops, and batches of 4,294,967,295 bags.
- 28 farms of 1,000 to 33,000 batches, with long chains of dishes, single bags and heavy losses. All
  took under 40 s, apart from one that led to bug 2.

### What README.md calls proved
I read each item against its claims, their helpers and their callers, and found none that's false. But
"The proofs follow a record from its file to the report" said too much: no claim covers reading a
cell, choosing whom to blame or printing. The section now opens with those gaps, and its rules are in
plainer words. It also says that no claim covers the ranking being the same with `--since`.

## 2027-01-06, a second review, at cb41998
Two more bugs, numbered on from those above. The code hasn't changed since that review.

### Bug 3: four runs are blamed, with no word that four cultures fit exactly as well
Four cultures each seed two spoiled batches, and four runs each hold two of those eight. Each culture
also seeded a batch that nobody has inspected, U1 to U4. Lion's bags are all healthy.

    echo date,from,to,kind,count > transfers.csv
    echo date,run,batch > runs.csv
    echo date,batch,healthy,spoiled > inspections.csv
    bags() {  # name, culture, run, and if it was inspected, "healthy,spoiled"
      echo 2026-02-01,$2,$1,bags,20 >> transfers.csv
      echo 2026-02-01,$3,$1 >> runs.csv
      [ -z "$4" ] || echo 2026-03-01,$1,$4 >> inspections.csv
    }
    for c in C1 C2 C3 C4 Lion; do echo 2026-01-01,,$c,culture, >> transfers.csv; done
    for i in 1 2 3 4; do
      bags A$i C$i R$i 8,12
      bags B$i C$i R$((i % 4 + 1)) 8,12
      bags U$i C$i R5
      bags L$i Lion R5 20,0
    done
    moldtrace trace .

**The right answer** says that the records can't tell R1 to R4 from C1 to C4, and has the four cultures
and U1 to U4 under TO PULL OR CHECK. Each side is four sources, and they exposed exactly the same
inspected bags. SPEC.md says of shared ancestors and shared runs that "when the records can't tell them
apart, the report says so", and README.md makes such causes partial suspects. README.md does admit that
the search can miss one, but this is an exact tie, among 12 inspected batches.

**The program** reports four outbreaks on "strong evidence", each with a run as its only suspect. It
calls the cultures "less likely", and never says "can't tell". It leaves all four cultures, and their 80
uninspected bags, off the list, with no warning:

    TO PULL OR CHECK: all that any suspect exposed
      bags: A1, A2, A3, A4, B1, B2, B3 and B4

With three cultures and three runs, it lists them all. I also made farms with such a tie at random, 100
of each size. It left off some culture's or run's uninspected bags on 65 with four cultures in two runs
each, on 44 with six in three runs each, and on 99 with eight in three runs each.

### Bug 4: uneven everyday losses move the blame from one failed run to everyone's ancestor
Ten runs each hold three batches of 100 bags from Oyster. R1 fails, and loses 90 of each batch. In every
other run, the batches lose 10, 20 and 30. R1 also held L1, from another culture, which is uninspected.

    echo date,from,to,kind,count > transfers.csv
    echo date,run,batch > runs.csv
    echo date,batch,healthy,spoiled > inspections.csv
    printf '2026-01-01,,%s,culture,\n' Oyster Lion >> transfers.csv
    for r in $(seq 10); do for b in 1 2 3; do
      spoiled=$((r == 1 ? 90 : 10 * b))
      echo 2026-02-01,Oyster,B$r-$b,bags,100 >> transfers.csv
      echo 2026-02-01,R$r,B$r-$b >> runs.csv
      echo 2026-03-01,B$r-$b,$((100 - spoiled)),$spoiled >> inspections.csv
    done; done
    echo 2026-02-01,Lion,L1,bags,100 >> transfers.csv
    echo 2026-02-01,R1,L1 >> runs.csv
    moldtrace trace .

**The right answer** suspects R1, and has L1 under TO PULL OR CHECK. R1 lost 90% of its inspected bags,
and Oyster's others lost 20%, which is within what NOTES.md allows for ordinary losses. All that singles
Oyster out is that it's the ancestor of every inspected bag, which SPEC.md and rule 4 of NOTES.md say
isn't enough. Bug 1 breaks the same rule, but this takes only one failed run, and a large one.

**The program** reports "strong evidence", with Oyster as the only suspect, and L1 is nowhere in the
report. The last paragraph does say that there are no other bags to compare with.

    1  culture Oyster      suspect      76320      810     2190        0
    2  sterilizer run R1   less likely  41382      270       30      100  misses 540 spoiled, 2160 healthy

If the other batches lose 20 each, every run and culture has the same totals as before, but R1 is the
only suspect, and L1 is listed. On 50 random farms with no source at all, whose 40 batches of 100 bags
each lost about 10% to 40%, the ancestor was the only suspect, on "strong evidence", on 31.

### For the owner to decide
I saw each of these, and each could hurt a user. None gets a warning.
- **Bug 3's answer also comes with three cultures and three runs,** once each has more than 250
  inspected batches. The tie is reported with 250 each, and not with 252. NOTES.md gives a limit of
  500 between outbreaks, but the report doesn't say that it was reached.
- **A look on the day of seeding can clear a run,** though mold has had no time to show. Add
  `2026-03-16,B7,24,0` to example/inspections.csv. R2 is then "less likely", and G5 and B7 leave
  TO PULL OR CHECK.
- **A mild outbreak hides a severe one,** as README.md says. A culture loses a fifth of its bags, but all
  40 that went through one run. That run is "less likely", and another culture's 40 uninspected bags
  from it aren't listed.
- **One large healthy batch clears a run that spoiled seven.** Of a run's ten lots of grain, each from
  its own culture and each seeding 500 bags, seven lost every bag, one lost none and two are uninspected.
  Nothing else on the farm is spoiled. The report gives seven separate outbreaks, and doesn't list the
  run's 1,000 uninspected bags.
- **A batch that's split over two runs can clear the failed one.** A run's two batches each lost 15 of
  20, and its third, uninspected, is listed. Add to the run part of a batch of 100, of which 90 were
  found healthy. The third batch leaves the list, though all 90 may have been in the other run.
- **Recording each bag as a batch hides more than README.md's "about a tenth".** One run lost 80 of 400
  bags, nine others lost 20 of 400 each, and there's a small outbreak elsewhere. The bad run is never
  named. With the same bags in batches of 20, it's to be pulled.
- **A batch's name can be used again,** months later, if its count is the same. The two become one
  batch, with the first one's date, so `--since` calls the new outbreak old and lists nothing to pull.

### What I tried that held
- Ties in which each of 2 to 12 cultures went through every one of as many runs, directly or by way of
  grain, with up to 19,000 batches. Both sides' uninspected bags were always listed.
- 10,000 made-up farms of 3 to 14 weeks, with up to five planted sources, cultures cloned from bags,
  grain seeded from grain, and two parents. None crashed, the spoiled bags always added up, and every
  batch in a heading was listed to pull.
- A folder reached through a link or `..`, or with an odd name, linked files, and a closed standard
  output. Runs named `-80`, `help` and `--help`, a terminal's escape code in a name, blank rows around
  the header, and other ways to write dates and counts.

I didn't check README.md's list of what's proved again, since the issue said to skip that.
