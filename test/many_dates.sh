#!/bin/sh
# Traces a farm of 10,000 batches, whose three cultures each seeded grain on 500 days. C0 goes bad
# halfway. C1 goes bad so late that its outbreak is small enough to be regrouped, which is slower.
set -eu

awk 'function day(n) { return sprintf("%d-%02d-%02d", 2025 + int(n / 336), 1 + int(n % 336 / 28), 1 + n % 28) }
BEGIN {
  srand(1)
  print "date,from,to,kind,count" > "transfers.csv"
  print "date,run,batch" > "runs.csv"
  print "date,batch,healthy,spoiled" > "inspections.csv"
  for (c = 0; c < 3; c++) print day(0) ",,C" c ",culture," > "transfers.csv"
  for (g = 0; g < 1500; g++) {
    print day(int(g / 3)) ",C" g % 3 ",G" g ",grain," > "transfers.csv"
    print day(int(g / 3)) ",GrainRun" int(g / 3) ",G" g > "runs.csv"
  }
  for (b = 0; b < 8497; b++) {
    g = b % 1500
    n = int(g / 3)
    seeded = n + 14 + int(b / 1500)
    print day(seeded) ",G" g ",B" b ",bags,20" > "transfers.csv"
    print day(seeded) ",R" seeded ",B" b > "runs.csv"
    is_bad = (g % 3 == 0 && n >= 250) || (g % 3 == 1 && n >= 420)
    spoiled = 0
    for (bag = 0; bag < 20; bag++) spoiled += rand() < (is_bad ? 0.6 : 0.03)
    print day(600) ",B" b "," 20 - spoiled "," spoiled > "inspections.csv"
  }
}'

timeout 60 "$PROGRAM" trace . > out || { echo "no report in time"; exit 1; }
for source in 'C0 from 2025-09-27' 'C1 from 2026-04-01'; do
  grep -qE "^ +1  culture $source +suspect" out || { echo "$source isn't ranked first"; exit 1; }
done
grep -qxF '  culture: C0 and C1' out

"$PROGRAM" exposed . C2 --from 2025-09-27 > out
tail -1 out | grep -qF 'Left off as earlier work: 1,750 batches, with '
