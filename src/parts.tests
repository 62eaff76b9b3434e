// What a box says that it's a part of counts as if it had been written on its items.
import random { Rng }
import ./product { Product, read_product }
import ./report { Report }
import ./tariff { Tariff }
import ./tariff_file { read_tariff }
import ./worlds { new_thing, new_world }

// Copies each box's `part_of` onto its items that have none, wherever the box is.
fn written_on_items(take product: Product) -> Product {
  if product.part_of is some(host) { product.part_of = Box.of(written_on_items(host)) }
  product.components = product.components.map(all => all.map(each => {
    part_of = if product.is_set { each.part_of else product.part_of } else { each.part_of }
    written_on_items(Product { ..each, part_of })
  }))

  product
}

// The field is left out, since it follows where things were written. questions.tests checks it.
fn reported(tree: Tariff, product: Product) -> Report {
  var answer = report.answer(tree, product)
  if edit answer.question is some(asked) { asked.field = "" }
  answer
}

// Returns how many of the products have an item whose reasoning cites its box's `part_of`.
fn compare_ten(edit rng: Rng) -> Int {
  world = new_world(edit rng)
  tree = read_tariff(world.json())
  var cited = 0
  for round in 0..10 {
    thing = new_thing(edit rng, world, nesting: 0.8)
    var hidden = Set<Text>()
    thing.hide(edit rng, F64(round) / 30, edit hidden)
    source = thing.json(hidden)

    product = read_product(source)
    found = reported(tree, product)
    expect (found, source) == (reported(tree, written_on_items(product)), source)

    heirs = thing.components.filter(item => item.host is none).map(item => "Item {item.name}: ")
    lines = found.reasoning.filter(line => line.contains("a part of"))
    if heirs.any(heir => lines.any(line => line.starts_with(heir))) { cited += 1 }
  }

  cited
}

test "part_of on a box gives the same answer and reasoning as on the box and its items" {
  set_time_limit(120s)

  var rng = random.new(5), cited = 0
  for _ in 0..750 { cited += compare_ten(edit rng) }
  expect cited >= 100
}

test "it does for any seed" (seed: u64) {
  var rng = random.new(seed)
  _ = compare_ten(edit rng)
}
