// What a box says that it's a part of counts as if it had been written on its items.
import random { Rng }
import server/scenarios { CommandResult }
import ./command { headlines, run_on }
import ./product { Product, read_product }
import ./report { Report }
import ./samples { hardware, northland, spares }
import ./tariff { Tariff }
import ./trials { Trial, new_trial }

// Copies each box's `part_of` onto its items that have none, wherever the box is.
fn written_on_items(take product: Product) -> Product {
  if product.part_of is some(host) { product.part_of = Box.of(written_on_items(host)) }
  product.components = product.components.map(all => all.map(each => {
    part_of = if product.is_set { each.part_of else product.part_of } else { each.part_of }
    written_on_items(Product { ..each, part_of })
  }))

  product
}

// The field is left out, since it follows where things were written. questions.tests checks it.
fn reported(tree: Tariff, product: Product) -> Report {
  var answer = report.answer(tree, product)
  if edit answer.question is some(asked) { asked.field = "" }
  answer
}

// Returns how many of the products have an item whose reasoning cites its box's `part_of`.
fn compare_ten(edit rng: Rng) -> Int {
  hiding = List.filled_by(10, at => F64(at) / 30)
  Trial { tree, samples, .. } = new_trial(edit rng, hiding, nesting: 0.8)
  var cited = 0
  for sample in samples {
    source = sample.json()
    product = read_product(source)
    found = reported(tree, product)
    expect (found, source) == (reported(tree, written_on_items(product)), source)

    heirs =
      sample.thing.components.filter(item => item.host is none).map(item => "Item {item.name}: ")
    lines = found.reasoning.filter(line => line.contains("a part of"))
    if heirs.any(heir => lines.any(line => line.starts_with(heir))) { cited += 1 }
  }

  cited
}

test "part_of on a box gives the same answer and reasoning as on the box and its items" {
  set_time_limit(120s)

  var rng = random.new(5), cited = 0
  for _ in 0..750 { cited += compare_ten(edit rng) }
  expect cited >= 100
}

test "it does for any seed" (seed: u64) {
  var rng = random.new(seed)
  _ = compare_ten(edit rng)
}

test "the items of a box of spares are parts" with scenarios {
  box = spares(`
    {"name": "spares", "set": true, PUMP, "components": [
      {"name": "impeller", STEEL}, {"name": "shaft", STEEL}]}
    `)

  result = run_on([box], hardware)
  expect result.exit_code == 0
  expect result.stdout.lines() == [
    `spares in Northland: 8413.91 "Parts of pumps"`,
    `  - Item impeller: Tie-breaker most_specific prefers 84 to 73`,
    `  - Item impeller: 84 "Machinery" describes it: it's a part of pump (it's for pumping)`,
    `  - Item impeller: 8413.91 "Parts of pumps" takes it, as no heading beside it does`,
    `  - Item impeller by itself: 8413.91 "Parts of pumps"`,
    `  - Item shaft: Tie-breaker most_specific prefers 84 to 73`,
    `  - Item shaft: 84 "Machinery" describes it: it's a part of pump (it's for pumping)`,
    `  - Item shaft: 8413.91 "Parts of pumps" takes it, as no heading beside it does`,
    `  - Item shaft by itself: 8413.91 "Parts of pumps"`,
    `  - 84 "Machinery" holds impeller and shaft`,
    `  - 8413.91 "Parts of pumps" holds impeller and shaft`,
  ]

  expect headlines(run_on([box], northland.utf8_lossy()).stdout)
    == [`spares in Northland: 8413.91 "Parts of pumps"`]
}

test "an item's own part_of wins, and a note still excludes a part" with scenarios {
  box = spares(`
    {"name": "spares", "set": true, PUMP, "essential": ["bolt"], "components": [
      {"name": "axle", STEEL, CART},
      {"name": "bolt", "materials": {"steel": 100}, "functions": ["fastening"]}]}
    `)

  result = run_on([box], hardware)
  expect result.exit_code == 0
  expect result.stdout.lines() == [
    `spares in Northland: 7318 "Bolts"`,
    `  - Item axle: 73 "Steel" describes it: it contains steel`,
    `  - Item axle: 7326 "Other steel" takes it, as no heading beside it does`,
    `  - Item axle by itself: 7326 "Other steel"`,
    `  - Item bolt: Note XVI.1 excludes it from 84 "Machinery": it's for fastening`,
    `  - Item bolt: Note XVI.1 sends it to 7318 "Bolts"`,
    `  - Item bolt: 73 "Steel" takes it by that note`,
    `  - Item bolt: 7318 "Bolts" takes it by that note`,
    `  - Item bolt by itself: 7318 "Bolts"`,
    `  - 73 "Steel" holds axle and bolt`,
    `  - Tie-breaker most_specific doesn't separate 7318 and 7326`,
    `  - Tie-breaker essential_character prefers 7318 to 7326`,
    `  - 7318 "Bolts" holds bolt`,
  ]
}

test "part_of reaches through boxes within boxes, and the nearest box's wins" with scenarios {
  crate = spares(`
    {"name": "crate", "set": true, PUMP, "essential": ["bag"], "components": [
      {"name": "bag", "set": true, "components": [{"name": "impeller", STEEL}]},
      {"name": "tin", "set": true, CART, "components": [{"name": "axle", STEEL}]}]}
    `)

  result = run_on([crate], hardware)
  expect result.exit_code == 0
  expect result.stdout.lines() == [
    `crate in Northland: 8413.91 "Parts of pumps"`,
    `  - Item bag: Item impeller: Tie-breaker most_specific prefers 84 to 73`,
    `  - Item bag: Item impeller: 84 "Machinery" describes it: it's a part of pump (it's for pumping)`,
    `  - Item bag: Item impeller: 8413.91 "Parts of pumps" takes it, as no heading beside it does`,
    `  - Item bag: Item impeller by itself: 8413.91 "Parts of pumps"`,
    `  - Item bag: 84 "Machinery" holds impeller`,
    `  - Item bag: 8413.91 "Parts of pumps" holds impeller`,
    `  - Item bag by itself: 8413.91 "Parts of pumps"`,
    `  - Item tin: Item axle: 73 "Steel" describes it: it contains steel`,
    `  - Item tin: Item axle: 7326 "Other steel" takes it, as no heading beside it does`,
    `  - Item tin: Item axle by itself: 7326 "Other steel"`,
    `  - Item tin: 73 "Steel" holds axle`,
    `  - Item tin: 7326 "Other steel" holds axle`,
    `  - Item tin by itself: 7326 "Other steel"`,
    `  - Tie-breaker most_specific doesn't separate 73 and 84`,
    `  - Tie-breaker essential_character prefers 84 to 73`,
    `  - 84 "Machinery" holds bag`,
    `  - 8413.91 "Parts of pumps" holds bag`,
  ]
}

test "a question about the machine names the field where it was written" with scenarios {
  box = spares(`
    {"name": "spares", "set": true, "part_of": {"name": "machine"},
     "components": [{"name": "impeller", STEEL}]}
    `)

  stdout = `{"product":"spares","country":"Northland","status":"question",`
    + `"summary":"What is machine for?","question":{"field":"part_of.functions","candidates":`
    + `[{"code":"73","title":"Steel"},{"code":"84","title":"Machinery"}]},`
    + `"reasoning":["Item impeller by itself: What is machine for?"]}`
    + "\n"

  expect run_on([box], hardware, "--json") == CommandResult { exit_code: 1, stdout }

  crate = spares(`{"name": "crate", "set": true, PUMP, "components": [`) + box + "]}"
  expect run_on([crate], hardware).stdout
    .lines()
    .has("  Answer in: components[0].part_of.functions")
}

test "the components of an article inherit nothing, and may share a name" with scenarios {
  tariff = `
    {"country": "Northland", "tie_breakers": [], "headings": [
      {"code": "A", "title": "With a part inside", "when": {"component": {"part_of": {"all": []}}}},
      {"code": "B", "title": "Other", "other": true}]}
    `

  valve = spares(`{"name": "valve", PUMP, "components": [{"name": "seal"}, {"name": "seal"}]}`)
  result = run_on([valve], tariff)
  expect result.exit_code == 0
  expect result.stdout.lines()
    == [`valve in Northland: B "Other"`, `  - B "Other" takes it, as no heading beside it does`]
}
