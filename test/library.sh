#!/bin/sh
# Adds the library to a new project, as a user would, and runs README.md's sample there.
set -eu

library=$(cd "$(dirname "$0")/.." && pwd)

stet new shop tool empty > /dev/null
cd shop
stet add "$library" market/customs
cp -R "$library/examples" .
awk '/^```/ { is_sample = $0 == "```stet"; next } is_sample' "$library/README.md" > src/main.stet
stet needs src/main.stet --fix > /dev/null
stet run src/main.stet > out

grep -qxF 'duck in Northland: 95 "Toys"' out
grep -qxF '95' out
grep -qxF '62 "Clothing, not knitted"' out

# A caller answers a question by changing the product, and finds what it put there.
cat > src/main.stet <<'END'
import io
import market/customs { Name }

fn main() {
  tariff = customs.read_tariff(io.read("examples/northland.json"))
  var shirt = customs.read_product(
    `{"name": "shirt", "materials": {"cotton": 100}, "functions": ["clothing"]}`
  )
  Console.print(customs.answer(tariff, shirt).summary)

  shirt.facts[Name("Knitted")] = :flag(true)
  Console.print("{shirt.facts.get(Name("knitted")) == :flag(true)}")
  Console.print(customs.answer(tariff, shirt).summary)

  shirt.materials = Map.of_pairs([(Name("wool"), 100)])
  Console.print("{shirt.materials is some(all) and all.has(Name("WOOL"))}")
  Console.print(customs.answer(tariff, shirt).summary)

  shirt.start_at[Name("Northland")] = "62"
  Console.print(shirt.start_at.get(Name("northland")) else "no start")
  Console.print(customs.answer(tariff, shirt).summary)

  shirt.rulings.get_or_insert(Name("Northland"), []).push("6110.11")
  Console.print("{shirt.rulings.get(Name("northland")) else []}")
}
END

stet run src/main.stet > out
diff - out <<'END'
Is "knitted" true or false of shirt?
true
6110.20 "Of cotton"
true
6110.11 "Of wool"
62
62 "Clothing, not knitted"
["6110.11"]
END

# A change that would be refused in JSON stops the caller. Change 0 is none at all.
cat > src/main.stet <<'END'
import market/customs { Name }

fn main() {
  var hat = customs.read_product(`{"name": "hat", "materials": {"wool": 100}, "essential": ["wool"]}`)
  var box = customs.read_product(`{"name": "box", "set": true, "components": [{"name": "a"}, {"name": "b"}]}`)
  match Env.args()[0].to_int() else 0 {
    1 => hat.materials = Map.of_pairs([(Name("wool"), 90)])
    2 => if edit hat.materials is some(all) { all[Name("silk")] = 10 }
    3 => hat.materials = Map.of_pairs([(Name("silk"), 100)])
    4 => if edit box.components is some(items) { items[0].name = "B" }
    5 => hat.facts[Name("style")] = :choice(Name(""))
    6 => if edit box.components is some(items) { items[0].facts.put(Name(" "), :flag(true)) }
    else => {}
  }

  Console.print("{hat.name} {box.name}")
}
END

stet needs src/main.stet --fix > /dev/null
stet build src/main.stet --dev -o change > /dev/null
./change 0 > /dev/null
for change in 1 2 3 4 5 6; do
  if ./change $change > out 2>&1; then echo "a caller can make change $change"; exit 1; fi
  grep -qF '`where` clause' out
done

# A caller can compare values of each type that it's offered, and so use them as keys and search for
# them. Only a tariff and its families are closed.
{
  echo 'import market/customs'
  echo 'fn main() {}'
  awk '$1 == "pub" && $2 == "type" && $3 != "Tariff" && $3 != "Families" {
    printf "pub fn same_%d(a: customs.%s, b: customs.%s) -> Bool { a == b }\n", NR, $3, $3
  }' "$library/customs.stet"
} > src/main.stet

grep -qF 'customs.Product' src/main.stet
stet check src/main.stet

# Checks a program that reads Northland's tariff as `tariff`, and then runs the line $1.
check_caller() {
  cat > src/main.stet <<END
import io
import market/customs

fn main() {
  var tariff = customs.read_tariff(io.read("examples/northland.json"))
  toys = tariff.level(none)[6]
  scope = customs.Scope { articles: none, sets: none }
  terms = customs.Terms { code: "39", title: "Other toys", scope, is_other: true }
  $1
  Console.print("{tariff.terms(toys).code} {terms.code}")
}
END
  stet check src/main.stet > out 2>&1
}

# The line $1 doesn't compile, for the reason $2.
expect_refused() {
  if check_caller "$1"; then echo "a caller can write: $1"; exit 1; fi
  grep -q "^src/main.stet:9:.*$2" out || { echo "expected '$2' for $1, but got: $(cat out)"; exit 1; }
}

# A caller gets a tariff only by reading one, so it can't give two headings the same code.
check_caller 'tariff = customs.read_tariff(io.read("examples/northland.json"))'
expect_refused '_ = tariff.add(terms, toys)' internal
expect_refused 'tariff = customs.Tariff.new("XA", [])' internal
expect_refused 'tariff.add_note(toys, tariff.headings[0].notes[0])' internal
expect_refused 'tariff = customs.Tariff { ..tariff, headings: [] }' private-field
expect_refused 'tariff.headings[toys].terms = terms' private-field
expect_refused 'tariff.terms(toys).code = "39"' immutable
