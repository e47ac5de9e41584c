#!/bin/sh
# Appraises 10,000 trees on 5,000 plots. They're the example's four plots over and over, so the
# averages, and with them all of the report but its count of plots, have to come out the same.
set -e

with_5000_plots() { sed '1s/from 4 plots/from 5,000 plots/'; }

work=$(mktemp -d)
trap 'rm -rf "$work"' EXIT
python3 - example/cruise.json > "$work/cruise.json" <<'PYTHON'
import json, sys

cruise = json.load(open(sys.argv[1]))
cruise["plots"] = {
    f"{copy}-{name}": trees for copy in range(1250) for name, trees in cruise["plots"].items()
}
json.dump(cruise, sys.stdout)
PYTHON

"$PROGRAM" example/tables.json example/sale.json "$work/cruise.json" > "$work/out"
with_5000_plots < example/report.txt > "$work/report"
diff "$work/report" "$work/out"

# The plots vary as much as the example's, so its error of 63,744.47 shrinks by 1.645 / 2.353 for t,
# and by the root of 3 / 4,999 for their number.
"$PROGRAM" --error example/tables.json example/sale.json "$work/cruise.json" > "$work/out"
head -n "$(wc -l < "$work/report")" "$work/out" | diff "$work/report" -
tr -s ' ' < "$work/out" | grep -qx 'Standing value 55,412.58 1,091.71 2.0 54,320.87 56,504.29 196'
test "$(sed '1,/^Plot  /d' "$work/out" | wc -l)" -eq 5000

# These logs overfill a pipe, so the command is still writing when head closes it.
{
  status=0
  "$PROGRAM" --logs example/tables.json example/sale.json "$work/cruise.json" 2> "$work/err" || status=$?
  echo "$status" > "$work/status"
} | head -1 > "$work/out"
test "$(cat "$work/status")" -eq 141
test ! -s "$work/err"

# With every mill scaling to the nearest inch, they still come out as the example's four plots do.
sed 's/"lengths"/"scaling": "nearest", &/' example/sale.json > "$work/sale.json"
"$PROGRAM" example/tables.json "$work/sale.json" example/cruise.json > "$work/expected"
"$PROGRAM" example/tables.json "$work/sale.json" "$work/cruise.json" > "$work/out"
with_5000_plots < "$work/expected" | diff - "$work/out"
if cmp -s "$work/report" "$work/out"; then
  echo "the scaling changed nothing" >&2
  exit 1
fi
