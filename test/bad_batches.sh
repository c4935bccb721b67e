#!/bin/sh
# Traces a farm of 9,810 batches, whose ten cultures each seeded grain on 490 days. Each lot seeds one
# batch of bags, and a fifth of those go bad at random. Arguments can give another percent and seed.
set -eu

awk -v percent="${1:-20}" -v x="${2:-1}" 'BEGIN {
  print "date,from,to,kind,count" > "transfers.csv"
  print "date,run,batch" > "runs.csv"
  print "date,batch,healthy,spoiled" > "inspections.csv"
  for (c = 0; c < 10; c++) print "2025-01-01,,C" c ",culture," > "transfers.csv"
  for (b = 0; b < 4900; b++) {
    n = int(b / 10)
    day = sprintf("%d-%02d-%02d", 2025 + n / 336, 1 + n % 336 / 28, 1 + n % 28)
    print day ",C" b % 10 ",G" b ",grain,\n" day ",G" b ",B" b ",bags,20" > "transfers.csv"
    print day ",GrainRun" n ",G" b "\n" day ",R" b ",B" b > "runs.csv"
    x = x * 16807 % 2147483647
    print "2026-12-01,B" b (x % 100 < percent ? ",8,12" : ",20,0") > "inspections.csv"
  }
}'

timeout 75 "$PROGRAM" trace . > out || { echo "no report in time"; exit 1; }
grep -qE '^(Bags that no suspect exposed: 0 spoiled|The suspects exposed every inspected bag)' out ||
  { echo "a bad batch has no suspect"; exit 1; }
