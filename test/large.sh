#!/bin/sh
# Traces ten years of a large farm: 62,000 batches with 2 million bags, cultures that are hundreds of
# transfers deep, and 100 failed runs, each of which has to be found.
set -eu

awk -v runs=10000 'BEGIN {
  srand(1)
  print "date,from,to,kind,count" > "transfers.csv"
  print "date,run,batch" > "runs.csv"
  print "date,batch,healthy,spoiled" > "inspections.csv"
  cultures = runs / 5
  for (c = 0; c < cultures; c++)
    print "2026-01-01," (c == 0 ? "" : "C" (c < 8 ? 0 : c - 8)) ",C" c ",culture," > "transfers.csv"
  for (g = 0; g < runs; g++) {
    print "2026-01-01,C" int(g / 5) ",G" g ",grain," > "transfers.csv"
    print "2026-01-01,GrainRun" int(g / 7) ",G" g > "runs.csv"
  }
  for (b = 0; b < 5 * runs; b++) {
    run = int(b / 5)
    print "2026-01-01,G" int(rand() * runs) ",B" b ",bags,40" > "transfers.csv"
    print "2026-01-01,R" run ",B" b > "runs.csv"
    spoiled = 0
    for (bag = 0; bag < 40; bag++) spoiled += rand() < (run % 100 == 0 ? 0.6 : 0.03)
    print "2026-02-01,B" b "," 40 - spoiled "," spoiled > "inspections.csv"
  }
}'

"$PROGRAM" trace . > out
found=$(grep -cE '^ +1  sterilizer run R(0|[0-9]+00) +suspect' out)
[ "$found" = 100 ] || { echo "found $found of the 100 failed runs"; exit 1; }
if grep -q '^Exposed by culture' out; then echo "a culture was blamed"; exit 1; fi

# Everything was made on one day, so on the next every outbreak is old.
"$PROGRAM" trace . --since 2026-01-02 > since
[ "$(grep -c '^Old outbreak' since)" = "$(grep -c '^OUTBREAK' out)" ] || { echo "an outbreak was lost"; exit 1; }
if grep -qE '^(OUTBREAK|TO PULL)' since; then echo "an old outbreak is in full"; exit 1; fi

"$PROGRAM" exposed . C0 > out
head -1 out | grep -qF '62,000 batches, with 2,000,000 bags'
