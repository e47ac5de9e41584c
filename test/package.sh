#!/bin/sh
# Adds the library to a new project, as its users would, and appraises the example there.
set -e

project=$PWD
work=$(mktemp -d)
trap 'rm -rf "$work"' EXIT
cd "$work"

stet new user tool empty
cd user
stet add "$project" woodlot/timber
cp "$project"/example/*.json src/

# README.md's program prints what that page says.
sed -n '/^    import json/,/^    }/p' "$project"/README.md | sed 's/^    //' > src/main.stet
stet run src/main.stet > out
sed -n '/^    red oak: /,/^    white pine: /s/^    //p' "$project"/README.md | diff - out

cat > src/main.stet <<'STET'
import json
import woodlot/timber { Cruise, Goal, Sale, Scaling, Tables }

const tables: Str = embed "tables.json"
const sale: Str = embed "sale.json"
const plots: Str = embed "cruise.json"

fn main() {
  found = timber.appraise(
    json.decode_strict<Tables>(tables),
    json.decode_strict<Sale>(sale),
    json.decode_strict<Cruise>(plots),
  )
  for species in found.species { Console.print("{species.name}: {species.money.value()}") }

  sampled = timber.appraise_with_error(
    json.decode_strict<Tables>(tables),
    json.decode_strict<Sale>(sale),
    json.decode_strict<Cruise>(plots),
    Goal { target: 20 },
  )
  Console.print("give or take {sampled.standing_value.error}")

  var terms = json.decode_strict<Sale>(sale)
  terms.products["sawlog"].scaling = Scaling.nearest
  scaled = timber.appraise(json.decode_strict<Tables>(tables), terms, json.decode_strict<Cruise>(plots))
  Console.print("to the nearest inch: {scaled.total.value()}")

  read_back = timber.appraise(
    json.decode_strict<Tables>(json.encode(json.decode_strict<Tables>(tables))),
    json.decode_strict<Sale>(json.encode(json.decode_strict<Sale>(sale))),
    json.decode_strict<Cruise>(json.encode(json.decode_strict<Cruise>(plots))),
  )
  Console.print("written and read back: {read_back.total.value()}")

  misspelled = plots.replace("defects", "defect")
  lenient = timber.appraise(
    json.decode_strict<Tables>(tables),
    json.decode_strict<Sale>(sale),
    json.decode<Cruise>(misspelled),
  )
  Console.print("misspelled, by decode: {lenient.total.value()}")
  _ = json.decode_strict<Cruise>(misspelled) catch e {
    Console.print("misspelled, by decode_strict: refused at {e.path}")
  }
}
STET

stet run src/main.stet > out
diff - out <<'EXPECTED'
red oak: 21029.06
sugar maple: 28274.60
white pine: 6108.92
give or take 63744.47
to the nearest inch: 57935.70
written and read back: 55412.58
misspelled, by decode: 64286.41
misspelled, by decode_strict: refused at plots.1[0].defect
EXPECTED
