// What `start_at` mustn't change.
import random { Rng }
import ./classification { Classification }
import ./classify { classify }
import ./goods { Goods }
import ./helpers { answer, tariff_of }
import ./names { Name }
import ./product { Product, read_product }
import ./report
import ./tariff { HeadingId, Tariff }
import ./tariff_file { read_tariff }
import ./worlds { World, new_thing, new_world }

// Some of its facts may be left out.
fn new_product(edit rng: Rng, world: World) -> Product {
  thing = new_thing(edit rng, world)
  var hidden = Set<Text>()
  thing.hide(edit rng, if rng.chance(0.5) { 0.0 } else { 0.1 }, edit hidden)
  read_product(thing.json(hidden))
}

fn started_at(tree: Tariff, take product: Product, id: HeadingId) -> Product {
  product.start_at[Name(tree.country)] = tree.terms(id).code
  product
}

// The heading neither holds an item of the set that was classified, nor speaks of sets.
fn is_astray(tree: Tariff, found: Classification, id: HeadingId) -> Bool {
  holds_item = found.steps.any(step => {
    step is :item(_, placed) and placed.outcome is :code(leaf) and tree.lineage(leaf).has(id)
  })

  not holds_item and tree.terms(id).scope.sets is none
}

// The headings that won their levels, and those that notes sent the goods to. A start that doesn't
// count leads to the top, so it can't stand in for one that did.
fn gone_through(tree: Tariff, product: Product, found: Classification) -> List<HeadingId> {
  way = found.steps.filter_map(step => match step {
    :entered(id, :described | :holds(_) | :other) => some(id)
    :sent(note) => tree.note(note).send_to
    else => none
  })

  is_started_set = product.is_set and found.steps.any(step => step is :started(_))
  way.filter(id => not (is_started_set and is_astray(tree, found, id)))
}

// Starts each product, and each item of a set, at every heading on its way. Returns how many of
// those starts led to a code.
fn restart_ten(edit rng: Rng) -> Int {
  world = new_world(edit rng)
  tree = read_tariff(world.json())
  var coded = 0
  for _ in 0..10 {
    product = new_product(edit rng, world)
    found = classify(tree, Goods(product))
    var restarts = gone_through(tree, product, found).map(id => started_at(tree, product, id))
    for step in found.steps {
      :item(position, placed) = step else continue
      for id in gone_through(tree, product.items()[position], placed) {
        var items = copy product.items()
        items[position] = started_at(tree, items[position], id)
        restarts.push(Product { ..product, components: items })
      }
    }

    for restarted in restarts {
      outcome = classify(tree, Goods(restarted)).outcome
      if outcome is :code(_) { coded += 1 }

      // A circle's notes are listed from where the goods came into it.
      if found.outcome is :circular(notes) {
        expect outcome is :circular(again) and Set.of(again) == Set.of(notes)
      } else {
        expect (outcome, restarted) == (found.outcome, restarted)
      }
    }
  }

  coded
}

test "starting at a heading that it would have gone down through changes no outcome" {
  set_time_limit(120s)

  var rng = random.new(6), coded = 0
  for _ in 0..500 { coded += restart_ten(edit rng) }
  expect coded >= 1000
}

test "it changes none for any seed" (seed: u64) {
  var rng = random.new(seed)
  _ = restart_ten(edit rng)
}

// Starts the set at each heading that has nothing to do with it, and returns how many there are.
fn start_astray(tree: Tariff, set: Product) -> Int {
  unstarted = classify(tree, Goods(Product { ..set, start_at: Map() }))
  var count = 0
  for at in 0..tree.headings.size {
    id = HeadingId.at(tree.headings, at)
    if not is_astray(tree, unstarted, id) { continue }

    started = started_at(tree, set, id)
    expect (classify(tree, Goods(started)).outcome, started) == (unstarted.outcome, started)
    count += 1
  }

  count
}

test "a set whose start doesn't count gets the outcome that it gets with no start" {
  set_time_limit(120s)

  var rng = random.new(7), starts = 0
  for _ in 0..300 {
    world = new_world(edit rng)
    tree = read_tariff(world.json())
    for _ in 0..10 {
      product = new_product(edit rng, world)
      if product.is_set { starts += start_astray(tree, product) }
    }
  }

  expect starts >= 1000
}

test "goods don't go down through the headings above the one that a note sends them to" {
  tree = tariff_of(`
    {"code": "39", "title": "", "when": {"material": ["plastic"]},
     "notes": [{"label": "39a", "when": {"is": "toy"}, "send_to": "9503"}]},
    {"code": "95", "title": "", "other": true, "children": [
      {"code": "9503", "title": "", "other": true},
      {"code": "9506", "title": "", "when": {"function": ["sport"]}}]}
    `)

  bat = `"materials": {"plastic": 100}, "functions": ["sport"], "facts": {"toy": true}`
  expect answer(tree, bat) == "9503"
  expect answer(tree, bat + `, "start_at": {"XA": "` + each("39", "9503") + `"}`) == "9503"
  expect answer(tree, bat + `, "start_at": {"XA": "95"}`) == "9506"
}

// Writes `start_at` wherever it mustn't count: for another country on everything, and for XA on
// what isn't classified by itself.
fn with_idle_starts(take product: Product, code: Str, is_classified: Bool) -> Product {
  product.start_at[Name("XB")] = code
  if not is_classified { product.start_at[Name("XA")] = code }
  if product.part_of is some(host) {
    product.part_of = Box.of(with_idle_starts(host, code, false))
  }

  product.components = product.components.map(all => {
    all.map(each => with_idle_starts(each, code, is_classified and product.is_set))
  })

  product
}

test "a start has no effect in another country, on a machine or on a mere component" (seed: u64) {
  var rng = random.new(seed)
  world = new_world(edit rng)
  tree = read_tariff(world.json())
  for _ in 0..10 {
    product = new_product(edit rng, world)
    code = "{rng.below(world.nodes.size + 3)}"
    expect report.answer(tree, with_idle_starts(product, code, true))
      == report.answer(tree, product)
  }
}
