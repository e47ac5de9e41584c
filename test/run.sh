#!/bin/sh
# Runs the built program, $PROGRAM, on the example. Scripts start in the project's folder.
set -e

out=$(mktemp)
trap 'rm -f "$out"' EXIT
"$PROGRAM" example/tables.json example/sale.json example/cruise.json > "$out"
diff example/report.txt "$out"
