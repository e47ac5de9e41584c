#!/bin/sh
# Appraises 10,000 trees on 5,000 plots. They're the example's four plots over and over, so the
# averages, and with them the whole report, have to come out the same.
set -e

work=$(mktemp -d)
trap 'rm -rf "$work"' EXIT
python3 - example/cruise.json > "$work/cruise.json" <<'PYTHON'
import json, sys

cruise = json.load(open(sys.argv[1]))
cruise["plots"] = {
    f"{copy}-{name}": trees for copy in range(1250) for name, trees in cruise["plots"].items()
}
json.dump(cruise, sys.stdout)
PYTHON

"$PROGRAM" example/tables.json example/sale.json "$work/cruise.json" > "$work/out"
diff example/report.txt "$work/out"
