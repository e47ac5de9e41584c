#!/bin/sh
# Runs the built program, $PROGRAM, on the example. Scripts start in the project's folder.
set -e

out=$(mktemp)
trap 'rm -f "$out"' EXIT
"$PROGRAM" example/tables.json example/sale.json example/cruise.json > "$out"
diff example/report.txt "$out"

# Prints the indented lines of README.md, from one that starts with $1 to one that starts with $2.
shown() { sed -n "/^    $1/,/^    $2/p" README.md | sed 's/^    //'; }

shown 'Stand of' 'Total' | diff - "$out"

"$PROGRAM" --logs example/tables.json example/sale.json example/cruise.json > "$out"
test "$(sed -n '/^    Plot  Tree  /,/^$/s/^    //p' README.md)" = "$(head -n 4 "$out")"

# README.md shows only the two tables that --error adds.
"$PROGRAM" --error example/tables.json example/sale.json example/cruise.json > "$out"
{
  cat example/report.txt
  echo
  shown 'Sampling error' '4 '
} | diff - "$out"
