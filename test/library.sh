#!/bin/sh
# Adds the library to a new project, as a user would, and runs README.md's sample there.
set -eu

library=$(cd "$(dirname "$0")/.." && pwd)

stet new shop tool empty > /dev/null
cd shop
stet add "$library" market/customs
cp -R "$library/examples" .
awk '/^```/ { is_sample = $0 == "```stet"; next } is_sample' "$library/README.md" > src/main.stet
stet needs src/main.stet --fix > /dev/null
stet run src/main.stet > out

grep -qxF 'duck in Northland: 95 "Toys"' out
grep -qxF '95' out

# Checks a program that reads Northland's tariff as `tariff`, and then runs the line $1.
check_caller() {
  cat > src/main.stet <<END
import io
import market/customs

fn main() {
  var tariff = customs.read_tariff(io.read("examples/northland.json"))
  toys = tariff.level(none)[6]
  scope = customs.Scope { articles: none, sets: none }
  terms = customs.Terms { code: "39", title: "Other toys", scope, is_other: true }
  $1
  Console.print("{tariff.terms(toys).code} {terms.code}")
}
END
  stet check src/main.stet > out 2>&1
}

# The line $1 doesn't compile, for the reason $2.
expect_refused() {
  if check_caller "$1"; then echo "a caller can write: $1"; exit 1; fi
  grep -q "^src/main.stet:9:.*$2" out || { echo "expected '$2' for $1, but got: $(cat out)"; exit 1; }
}

# A caller gets a tariff only by reading one, so it can't give two headings the same code.
check_caller 'tariff = customs.read_tariff(io.read("examples/northland.json"))'
expect_refused '_ = tariff.add(terms, toys)' internal
expect_refused 'tariff = customs.Tariff.new("XA", [])' internal
expect_refused 'tariff.add_note(toys, tariff.headings[0].notes[0])' internal
expect_refused 'tariff = customs.Tariff { ..tariff, headings: [] }' private-field
expect_refused 'tariff.headings[toys].terms = terms' private-field
expect_refused 'tariff.terms(toys).code = "39"' immutable
