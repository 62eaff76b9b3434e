// Where `start_at` takes a product, and what it mustn't change.
import random { Rng }
import server/scenarios
import ./classification { Classification }
import ./classify { classify }
import ./command { run_in_both, run_on }
import ./goods { Goods }
import ./helpers { answer, tariff_of }
import ./names { Name }
import ./product { Product }
import ./report
import ./samples { article, starting }
import ./tariff { HeadingId, Tariff }
import ./trials { Trial, new_trial }

const chapters = `
  {"country": "Northland", "tie_breakers": ["greatest_weight", "last_in_order"], "headings": [
    {"code": "39", "title": "Plastics", "when": {"material": ["plastic"]}, "children": [
      {"code": "3924", "title": "Tableware", "when": {"function": ["serving"]}},
      {"code": "3926", "title": "Other plastics", "other": true}]},
    {"code": "49", "title": "Printed matter", "when": {"function": ["reading"]}},
    {"code": "61", "title": "Clothing, knitted",
     "when": {"all": [{"function": ["clothing"]}, {"is": "knitted"}]}, "children": [
      {"code": "6109", "title": "T-shirts",
       "when": {"choice": {"of": "style", "among": ["t-shirt"]}}, "children": [
        {"code": "6109.10", "title": "Of cotton", "when": {"heaviest": "cotton"}},
        {"code": "6109.90", "title": "Of other fibres", "other": true}]},
      {"code": "6110", "title": "Jumpers",
       "when": {"choice": {"of": "style", "among": ["jumper"]}}, "children": [
        {"code": "6110.11", "title": "Of wool", "when": {"heaviest": "wool"}},
        {"code": "6110.20", "title": "Of cotton", "when": {"heaviest": "cotton"}}]}]},
    {"code": "62", "title": "Clothing, not knitted",
     "when": {"all": [{"function": ["clothing"]}, {"not": {"is": "knitted"}}]}},
    {"code": "82", "title": "Cutlery", "when": {"material": ["steel"]}, "children": [
      {"code": "8211", "title": "Knives", "when": {"function": ["cutting"]}},
      {"code": "8215", "title": "Spoons and forks", "when": {"function": ["eating"]}}]}]}
  `

// Here 61 is something else.
const toyland = `
  {"country": "Southland", "tie_breakers": [], "headings": [
    {"code": "61", "title": "Toys", "when": {"function": ["play"]}},
    {"code": "C", "title": "Clothing", "when": {"function": ["clothing"]}}]}
  `

test "a product starts at the heading that it names, on any level" with scenarios {
  shirt = starting("shirt", "61", `, "materials": {"cotton": 100}, "facts": {"style": "t-shirt"}`)
  jumper = starting("jumper", "6110", `, "materials": {"wool": 50, "cotton": 50}`)

  result = run_on([shirt, jumper, starting("vest", "6109.90")], chapters)
  expect result.exit_code == 0
  expect result.stdout.lines() == [
    `shirt in Northland: 6109.10 "Of cotton"`,
    `  - Starts at 61 "Clothing, knitted", as the product says`,
    `  - 6109 "T-shirts" describes it: style is t-shirt`,
    `  - 6109.10 "Of cotton" describes it: cotton weighs the most`,
    `jumper in Northland: 6110.20 "Of cotton"`,
    `  - Starts at 6110 "Jumpers", as the product says`,
    `  - Tie-breaker greatest_weight doesn't separate 6110.11 and 6110.20`,
    `  - Tie-breaker last_in_order prefers 6110.20 to 6110.11`,
    `  - 6110.20 "Of cotton" describes it: cotton weighs the most`,
    `vest in Northland: 6109.90 "Of other fibres"`,
    `  - Starts at 6109.90 "Of other fibres", as the product says`,
  ]
}

test "a starting heading has no rivals, and needn't describe the product" with scenarios {
  start = `, "start_at": {"Northland": "82"}`
  knife = article("knife", `"plastic": 70, "steel": 30`, "cutting")
  started = article("knife", `"plastic": 70, "steel": 30`, "cutting", start)
  spoon = article("spoon", `"wood": 100`, "eating", start)

  result = run_on([knife, started, spoon], chapters)
  expect result.exit_code == 0
  expect result.stdout.lines() == [
    `knife in Northland: 3926 "Other plastics"`,
    `  - Tie-breaker greatest_weight prefers 39 (70) to 82 (30)`,
    `  - 39 "Plastics" describes it: it contains plastic`,
    `  - 3926 "Other plastics" takes it, as no heading beside it does`,
    `knife in Northland: 8211 "Knives"`,
    `  - Starts at 82 "Cutlery", as the product says`,
    `  - 8211 "Knives" describes it: it's for cutting`,
    `spoon in Northland: 8215 "Spoons and forks"`,
    `  - Starts at 82 "Cutlery", as the product says`,
    `  - 8215 "Spoons and forks" describes it: it's for eating`,
  ]
}

test "below its start, a product may meet a question or a dead end" with scenarios {
  tray = article("tray", `"plastic": 100`, "serving", `, "start_at": {"Northland": "82"}`)

  result = run_on([starting("jumper", "6110"), tray], chapters)
  expect result.exit_code == 1
  expect result.stdout.lines() == [
    `jumper in Northland: What is jumper made of?`,
    `  Candidate: 6110.11 "Of wool"`,
    `  Candidate: 6110.20 "Of cotton"`,
    `  Answer in: materials`,
    `  - Starts at 6110 "Jumpers", as the product says`,
    `tray in Northland: no heading under 82 "Cutlery" takes it`,
    `  - Starts at 82 "Cutlery", as the product says`,
  ]
}

test "a note above the start is asked about, and then followed" with scenarios {
  tariff = `
    {"country": "Northland", "tie_breakers": [], "headings": [
      {"code": "39", "title": "Plastics", "when": {"material": ["plastic"]},
       "notes": [{"label": "39.2", "when": {"is": "toy"}, "send_to": "9503"}],
       "children": [{"code": "3926", "title": "Other plastics", "other": true}]},
      {"code": "95", "title": "Toys and games", "when": {"function": ["play"]},
       "children": [{"code": "9503", "title": "Toys", "other": true}]}]}
    `

  toy = starting("duck", "3926", `, "facts": {"toy": true}`)

  result = run_on([starting("duck", "3926"), toy], tariff)
  expect result.exit_code == 1
  expect result.stdout.lines() == [
    `duck in Northland: Is "toy" true or false of duck?`,
    `  Needed for note 39.2`,
    `  Candidate: 39 "Plastics"`,
    `  Answer in: facts.toy`,
    `  - Starts at 3926 "Other plastics", as the product says`,
    `duck in Northland: 9503 "Toys"`,
    `  - Starts at 3926 "Other plastics", as the product says`,
    `  - Note 39.2 excludes it from 39 "Plastics": toy is true`,
    `  - Note 39.2 sends it to 9503 "Toys"`,
    `  - 95 "Toys and games" takes it by that note`,
    `  - 9503 "Toys" takes it by that note`,
  ]
}

test "a start counts only in its own country, however that's spelled" with scenarios {
  more = `, "facts": {"style": "t-shirt"}, "start_at": {" NORTHLAND": "61", "Eastland": "9"}`

  result = run_in_both(article("shirt", `"linen": 100`, "clothing", more), chapters, toyland)
  expect result.exit_code == 0
  expect result.stdout.lines() == [
    `shirt in Northland: 6109.90 "Of other fibres"`,
    `  - Starts at 61 "Clothing, knitted", as the product says`,
    `  - 6109 "T-shirts" describes it: style is t-shirt`,
    `  - 6109.90 "Of other fibres" takes it, as no heading beside it does`,
    `shirt in Southland: C "Clothing"`,
    `  - C "Clothing" describes it: it's for clothing`,
  ]
}

test "a start that the tariff doesn't have is a question" with scenarios {
  result = run_in_both(
    `{"name": "shirt", "functions": ["clothing"], "start_at": {"northland": "6X", "Southland": "C"}}`,
    chapters,
    toyland,
  )

  expect result.exit_code == 1
  expect result.stdout.lines() == [
    `shirt in Northland: Where does shirt start? The tariff has no heading "6X".`,
    `  Answer in: start_at.Northland`,
    `shirt in Southland: C "Clothing"`,
    `  - Starts at C "Clothing", as the product says`,
  ]
}

test "a set and each of its items have their own starts" with scenarios {
  items = [
    article("knife", `"steel": 100`, "cutting", `, "weight": 60`),
    article("fork", `"steel": 100`, "eating", `, "weight": 45`),
    article("tray", `"plastic": 100`, "serving", `, "weight": 300`),
    starting("leaflet", "49", `, "weight": 5`),
  ]

  set = starting("picnic set", "82", `, "set": true, "components": [` + items.join(", ") + "]")
  result = run_on([set], chapters)
  expect result.exit_code == 0
  expect result.stdout.lines() == [
    `picnic set in Northland: 8211 "Knives"`,
    `  - Item knife: 82 "Cutlery" describes it: it contains steel`,
    `  - Item knife: 8211 "Knives" describes it: it's for cutting`,
    `  - Item knife by itself: 8211 "Knives"`,
    `  - Item fork: 82 "Cutlery" describes it: it contains steel`,
    `  - Item fork: 8215 "Spoons and forks" describes it: it's for eating`,
    `  - Item fork by itself: 8215 "Spoons and forks"`,
    `  - Item tray: 39 "Plastics" describes it: it contains plastic`,
    `  - Item tray: 3924 "Tableware" describes it: it's for serving`,
    `  - Item tray by itself: 3924 "Tableware"`,
    `  - Item leaflet: Starts at 49 "Printed matter", as the product says`,
    `  - Item leaflet by itself: 49 "Printed matter"`,
    `  - Starts at 82 "Cutlery", as the product says`,
    `  - Tie-breaker greatest_weight prefers 8211 (60) to 8215 (45)`,
    `  - 8211 "Knives" holds knife`,
  ]
}

test "a start and its question are written as JSON" with scenarios {
  result = run_on([starting("vest", "6109.90"), starting("shirt", "6109.1")], chapters, "--json")
  expect result.exit_code == 1
  expect result.stdout.lines() == [
    `{"product":"vest","country":"Northland","status":"classified",`
      + `"summary":"6109.90 \"Of other fibres\"","code":"6109.90",`
      + `"reasoning":["Starts at 6109.90 \"Of other fibres\", as the product says"]}`,
    `{"product":"shirt","country":"Northland","status":"question",`
      + `"summary":"Where does shirt start? The tariff has no heading \"6109.1\".",`
      + `"question":{"field":"start_at.Northland","candidates":[]},"reasoning":[]}`,
  ]
}

test "two starts in one country make a bad line" with scenarios {
  shirt = `{"name": "shirt", "start_at": {"Northland": ["61", "62"]}}`

  result = run_on([shirt, starting("coat", "62")], chapters)
  expect result.exit_code == 2 and result.stderr.starts_with("customs: line 1: start_at")
  expect result.stdout.lines() == [
    `coat in Northland: 62 "Clothing, not knitted"`,
    `  - Starts at 62 "Clothing, not knitted", as the product says`,
  ]
}

// Every other random product has some of its facts left out.
const hiding: List<F64> = [0.0, 0.1]

fn started_at(tree: Tariff, take product: Product, id: HeadingId) -> Product {
  product.start_at[Name(tree.country)] = tree.terms(id).code
  product
}

// The heading neither holds an item of the set that was classified, nor speaks of sets.
fn is_astray(tree: Tariff, found: Classification, id: HeadingId) -> Bool {
  holds_item = found.steps.any(step => {
    step is :item(_, placed) and placed.outcome is :code(leaf) and tree.lineage(leaf).has(id)
  })

  not holds_item and tree.terms(id).scope.sets is none
}

// The headings that won their levels, and those that notes sent the goods to. A start that doesn't
// count leads to the top, so it can't stand in for one that did.
fn gone_through(tree: Tariff, product: Product, found: Classification) -> List<HeadingId> {
  way = found.steps.filter_map(step => match step {
    :entered(id, :described | :holds(_) | :other) => some(id)
    :sent(note) => tree.note(note).send_to
    else => none
  })

  is_started_set = product.is_set and found.steps.any(step => step is :started(_))
  way.filter(id => not (is_started_set and is_astray(tree, found, id)))
}

// Starts each product, and each item of a set, at every heading on its way. Returns how many of
// those starts led to a code.
fn restart_ten(edit rng: Rng) -> Int {
  Trial { tree, samples, .. } = new_trial(edit rng, hiding)
  var coded = 0
  for sample in samples {
    product = sample.product()
    found = classify(tree, Goods(product))
    var restarts = gone_through(tree, product, found).map(id => started_at(tree, product, id))
    for step in found.steps {
      :item(position, placed) = step else continue
      for id in gone_through(tree, product.items()[position], placed) {
        var items = copy product.items()
        items[position] = started_at(tree, items[position], id)
        restarts.push(Product { ..product, components: items })
      }
    }

    for restarted in restarts {
      outcome = classify(tree, Goods(restarted)).outcome
      if outcome is :code(_) { coded += 1 }

      // A circle's notes are listed from where the goods came into it.
      if found.outcome is :circular(notes) {
        expect outcome is :circular(again) and Set.of(again) == Set.of(notes)
      } else {
        expect (outcome, restarted) == (found.outcome, restarted)
      }
    }
  }

  coded
}

test "starting at a heading that it would have gone down through changes no outcome" {
  set_time_limit(120s)

  var rng = random.new(6), coded = 0
  for _ in 0..500 { coded += restart_ten(edit rng) }
  expect coded >= 1000
}

test "it changes none for any seed" (seed: u64) {
  var rng = random.new(seed)
  _ = restart_ten(edit rng)
}

// Starts the set at each heading that has nothing to do with it, and returns how many there are.
fn start_astray(tree: Tariff, set: Product) -> Int {
  unstarted = classify(tree, Goods(Product { ..set, start_at: Map() }))
  var count = 0
  for at in 0..tree.headings.size {
    id = HeadingId.at(tree.headings, at)
    if not is_astray(tree, unstarted, id) { continue }

    started = started_at(tree, set, id)
    expect (classify(tree, Goods(started)).outcome, started) == (unstarted.outcome, started)
    count += 1
  }

  count
}

test "a set whose start doesn't count gets the outcome that it gets with no start" {
  set_time_limit(120s)

  var rng = random.new(7), starts = 0
  for _ in 0..300 {
    Trial { tree, samples, .. } = new_trial(edit rng, hiding)
    for sample in samples {
      if sample.thing.is_set { starts += start_astray(tree, sample.product()) }
    }
  }

  expect starts >= 1000
}

test "goods don't go down through the headings above the one that a note sends them to" {
  tree = tariff_of(`
    {"code": "39", "title": "", "when": {"material": ["plastic"]},
     "notes": [{"label": "39a", "when": {"is": "toy"}, "send_to": "9503"}]},
    {"code": "95", "title": "", "other": true, "children": [
      {"code": "9503", "title": "", "other": true},
      {"code": "9506", "title": "", "when": {"function": ["sport"]}}]}
    `)

  bat = `"materials": {"plastic": 100}, "functions": ["sport"], "facts": {"toy": true}`
  expect answer(tree, bat) == "9503"
  expect answer(tree, bat + `, "start_at": {"XA": "` + each("39", "9503") + `"}`) == "9503"
  expect answer(tree, bat + `, "start_at": {"XA": "95"}`) == "9506"
}

// Writes `start_at` wherever it mustn't count: for another country on everything, and for XA on
// what isn't classified by itself.
fn with_idle_starts(take product: Product, code: Str, is_classified: Bool) -> Product {
  product.start_at[Name("XB")] = code
  if not is_classified { product.start_at[Name("XA")] = code }
  if product.part_of is some(host) {
    product.part_of = Box.of(with_idle_starts(host, code, false))
  }

  product.components = product.components.map(all => {
    all.map(each => with_idle_starts(each, code, is_classified and product.is_set))
  })

  product
}

test "a start has no effect in another country, on a machine or on a mere component" (seed: u64) {
  var rng = random.new(seed)
  Trial { world, tree, samples } = new_trial(edit rng, hiding)
  for sample in samples {
    product = sample.product()
    code = "{rng.below(world.nodes.size + 3)}"
    expect report.answer(tree, with_idle_starts(product, code, true))
      == report.answer(tree, product)
  }
}
