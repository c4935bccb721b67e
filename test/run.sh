#!/bin/sh
# Tests the output and exit codes of the built program, $PROGRAM. It runs in an empty folder.
set -eu

# Runs a command, saves what it prints in the files out and err, and checks its exit code.
expect_exit() {
  expected_code=$1
  shift
  code=0
  "$@" > out 2> err || code=$?
  if [ "$code" != "$expected_code" ]; then
    echo "$*: expected exit code $expected_code, but got $code: $(cat err)"
    exit 1
  fi
}

expect_text() {
  grep -qF -- "$2" "$1" || { echo "expected '$2' in $1, but got: $(cat "$1")"; exit 1; }
}

mkdir farm
cat > farm/transfers.csv <<END
date,from,to,kind,count
2026-03-01,,Dish,culture,
2026-03-08,Dish,Rye,grain,
2026-03-20,Rye,Shelf,bags,10
END
printf 'date,run,batch\n2026-03-07,R1,Rye\n' > farm/runs.csv
printf 'date,batch,healthy,spoiled\n2026-04-01,Shelf,2,8\n' > farm/inspections.csv

expect_exit 0 "$PROGRAM" trace farm
expect_text out "The records can't tell sterilizer run R1, culture Dish"

expect_exit 0 "$PROGRAM" exposed farm R1
expect_text out 'from Rye'

# A list that was cut short mustn't pass for a whole one.
if [ -w /dev/full ]; then
  expect_exit 3 sh -c '"$PROGRAM" trace farm > /dev/full'
  expect_text err 'the output is incomplete'
fi

echo '2026-03-07,R1,Oats' >> farm/runs.csv
expect_exit 1 "$PROGRAM" exposed farm R1
expect_text err 'runs.csv:3'

expect_exit 2 "$PROGRAM" exposed missing R1
expect_text err 'no such file or folder'

expect_exit 0 "$PROGRAM" --help
expect_text out usage
expect_text out '--from DATE'
expect_text out '--since DATE'
