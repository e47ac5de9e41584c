#!/bin/sh
# A report that can't be written mustn't pass for a whole one.
set -e

if [ ! -c /dev/full ]; then
  echo "there's no /dev/full" > "$SKIP_FILE"
  exit 0
fi

err=$(mktemp)
trap 'rm -f "$err"' EXIT
status=0
"$PROGRAM" example/tables.json example/sale.json example/cruise.json > /dev/full 2> "$err" || status=$?
test "$status" -eq 3
test "$(wc -l < "$err")" -eq 1
grep -q '^timber: the output is incomplete' "$err"
