#!/bin/sh
# Runs the built program, $PROGRAM, on the example.
set -e

example=$(dirname "$0")/../example
"$PROGRAM" "$example/tables.json" "$example/sale.json" "$example/cruise.json" > out
diff "$example/report.txt" out
