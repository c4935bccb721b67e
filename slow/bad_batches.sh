#!/bin/sh
# Runs test/bad_batches.sh with 5% to 45% of the batches bad. The search is slowest near 30%, where
# many cultures' dates nearly fit. The gate doesn't run this: `stet build && slow/bad_batches.sh tmp/main`.
set -eu

PROGRAM=$(realpath "$1")
export PROGRAM
script=$(realpath "$(dirname "$0")/../test/bad_batches.sh")
folder=$(mktemp -d)
trap 'rm -r "$folder"' EXIT
cd "$folder"

for percent in 30 25 35 20 40 15 45 10 5; do
  for seed in 1 222; do
    start=$(date +%s)
    printf '%s%% bad, with seed %s: ' $percent $seed
    "$script" $percent $seed
    echo "$(grep -c '^OUTBREAK' out) outbreaks in $(($(date +%s) - start)) s"
  done
done
