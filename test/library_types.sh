#!/bin/sh
# Checks what the compiler lets another project do with the library's types.
. "$(dirname "$0")/checks.sh"

# So it can use them as keys, and search for them. Only a tariff and its families are closed.
trial "a caller can compare values of each type that it's offered"
new_shop
{
  echo 'import market/customs'
  echo 'fn main() {}'
  awk '$1 == "pub" && $2 == "type" && $3 != "Tariff" && $3 != "Families" {
    printf "pub fn same_%d(a: customs.%s, b: customs.%s) -> Bool { a == b }\n", NR, $3, $3
  }' "$project/customs.stet"
} > src/main.stet

expect_text src/main.stet 'customs.Product'
expect_exit 0 stet check src/main.stet

# Writes a program that reads Northland's tariff as `tariff`, and then runs the line $1.
write_caller() {
  cat > src/main.stet <<END
import io
import market/customs

fn main() {
  var tariff = customs.read_tariff(io.read("examples/northland.json"))
  toys = tariff.level(none)[6]
  scope = customs.Scope { articles: none, sets: none }
  terms = customs.Terms { code: "39", title: "Other toys", scope, is_other: true }
  $1
  Console.print("{tariff.terms(toys).code} {terms.code}")
}
END
}

# The line $1 doesn't compile, for the reason $2.
expect_refused() {
  write_caller "$1"
  if stet check src/main.stet > out 2>&1; then fail "a caller can write: $1"; fi
  grep -q "^src/main.stet:9:.*$2" out || fail "expected '$2' for $1, but got: $(cat out)"
}

# So it can't give two headings the same code.
trial "a caller gets a tariff only by reading one"
new_shop
write_caller 'tariff = customs.read_tariff(io.read("examples/northland.json"))'
expect_exit 0 stet needs src/main.stet --fix
expect_exit 0 stet check src/main.stet

expect_refused '_ = tariff.add(terms, toys)' internal
expect_refused 'tariff = customs.Tariff.new("XA", [])' internal
expect_refused 'tariff.add_note(toys, tariff.headings[0].notes[0])' internal
expect_refused 'tariff = customs.Tariff { ..tariff, headings: [] }' private-field
expect_refused 'tariff.headings[toys].terms = terms' private-field
expect_refused 'tariff.terms(toys).code = "39"' immutable
