#!/bin/sh
# Traces a farm of 62,000 batches with more and more outbreaks, up to several thousand. Each has to
# take under two minutes. The gate doesn't run this: `stet build && slow/outbreaks.sh tmp/main`.
set -eu

program=$(realpath "$1")
folder=$(mktemp -d)
trap 'rm -r "$folder"' EXIT
cd "$folder"

# This share of the runs fail, and twice that share of the batches go bad by themselves.
for share in 0.01 0.03 0.1; do
  awk -v runs=10000 -v share=$share 'BEGIN {
    srand(1)
    print "date,from,to,kind,count" > "transfers.csv"
    print "date,run,batch" > "runs.csv"
    print "date,batch,healthy,spoiled" > "inspections.csv"
    for (c = 0; c < runs / 5; c++)
      print "2026-01-01," (c == 0 ? "" : "C" (c < 8 ? 0 : c - 8)) ",C" c ",culture," > "transfers.csv"
    for (g = 0; g < runs; g++) {
      print "2026-01-01,C" int(g / 5) ",G" g ",grain," > "transfers.csv"
      print "2026-01-01,GrainRun" int(g / 7) ",G" g > "runs.csv"
    }
    for (b = 0; b < 5 * runs; b++) {
      run = int(b / 5)
      if (b % 5 == 0) has_failed = rand() < share
      print "2026-01-01,G" (run + int(rand() * 11)) % runs ",B" b ",bags,40" > "transfers.csv"
      print "2026-01-01,R" run ",B" b > "runs.csv"
      chance = has_failed || rand() < 2 * share ? 0.6 : 0.03
      spoiled = 0
      for (bag = 0; bag < 40; bag++) spoiled += rand() < chance
      print "2026-02-01,B" b "," 40 - spoiled "," spoiled > "inspections.csv"
    }
  }'

  start=$(date +%s)
  timeout 120 "$program" trace . > out || { echo "share $share: no report in time"; exit 1; }
  echo "share $share: $(grep -c '^OUTBREAK' out) outbreaks in $(($(date +%s) - start)) s"
done
