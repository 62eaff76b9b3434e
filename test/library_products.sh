#!/bin/sh
# Changes a product from another project, which has added the library.
. "$(dirname "$0")/checks.sh"

trial "a caller answers a question by changing the product, and finds what it put there"
new_shop
cat > src/main.stet <<'END'
import io
import market/customs { Name }

fn main() {
  tariff = customs.read_tariff(io.read("examples/northland.json"))
  var shirt = customs.read_product(
    `{"name": "shirt", "materials": {"cotton": 100}, "functions": ["clothing"]}`
  )
  Console.print(customs.answer(tariff, shirt).summary)

  shirt.facts[Name("Knitted")] = :flag(true)
  Console.print("{shirt.facts.get(Name("knitted")) == :flag(true)}")
  Console.print(customs.answer(tariff, shirt).summary)

  shirt.materials = Map.of_pairs([(Name("wool"), 100)])
  Console.print("{shirt.materials is some(all) and all.has(Name("WOOL"))}")
  Console.print(customs.answer(tariff, shirt).summary)

  shirt.start_at[Name("Northland")] = "62"
  Console.print(shirt.start_at.get(Name("northland")) else "no start")
  Console.print(customs.answer(tariff, shirt).summary)

  shirt.rulings.get_or_insert(Name("Northland"), []).push("6110.11")
  Console.print("{shirt.rulings.get(Name("northland")) else []}")
}
END

run_shop
diff - out <<'END'
Is "knitted" true or false of shirt?
true
6110.20 "Of cotton"
true
6110.11 "Of wool"
62
62 "Clothing, not knitted"
["6110.11"]
END

trial "a change that would be refused in JSON stops the caller"
new_shop
cat > src/main.stet <<'END'
import market/customs { Name }

fn main() {
  var hat = customs.read_product(`{"name": "hat", "materials": {"wool": 100}, "essential": ["wool"]}`)
  var box = customs.read_product(`{"name": "box", "set": true, "components": [{"name": "a"}, {"name": "b"}]}`)
  match Env.args()[0].to_int() else 0 {
    1 => hat.materials = Map.of_pairs([(Name("wool"), 90)])
    2 => if edit hat.materials is some(all) { all[Name("silk")] = 10 }
    3 => hat.materials = Map.of_pairs([(Name("silk"), 100)])
    4 => if edit box.components is some(items) { items[0].name = "B" }
    5 => hat.facts[Name("style")] = :choice(Name(""))
    6 => if edit box.components is some(items) { items[0].facts.put(Name(" "), :flag(true)) }
    else => {}
  }

  Console.print("{hat.name} {box.name}")
}
END

expect_exit 0 stet needs src/main.stet --fix
expect_exit 0 stet build src/main.stet --dev -o change

# Change 0 is none at all.
expect_exit 0 ./change 0
for change in 1 2 3 4 5 6; do
  if ./change $change > out 2>&1; then fail "a caller can make change $change"; fi
  grep -qF '`where` clause' out || fail "change $change failed for another reason: $(cat out)"
done
