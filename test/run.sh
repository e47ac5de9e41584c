#!/bin/sh
# Runs the built program, $PROGRAM, on the example. Scripts start in the project's folder.
set -e

out=$(mktemp)
trap 'rm -f "$out"' EXIT
"$PROGRAM" example/tables.json example/sale.json example/cruise.json > "$out"
diff example/report.txt "$out"

# README.md shows, indented, the two tables that --error adds.
"$PROGRAM" --error example/tables.json example/sale.json example/cruise.json > "$out"
{
  cat example/report.txt
  echo
  sed -n '/^    Sampling error/,/^    4 /p' README.md | sed 's/^    //'
} | diff - "$out"
