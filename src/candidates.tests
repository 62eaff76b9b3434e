// Which headings a question names as still in the running.
import random { Rng }
import server/scenarios
import ./classification { Classification }
import ./classify { classify }
import ./command { run_on }
import ./goods { Goods }
import ./helpers { answer, tariff_of }
import ./product { read_product }
import ./tariff { HeadingId, Tariff }
import ./tariff_file { read_tariff }
import ./worlds { Clause, Node, World }

const shelves = `
  {"code": "39", "title": "Plastics", "when": {"material": ["plastic"]}, "notes": [
    {"label": "39a", "when": {"is": "toy"}, "send_to": "95"},
    {"label": "39b", "when": {"function": ["adorn"]}, "send_to": "71"}]},
  {"code": "44", "title": "Wood", "when": {"material": ["wood"]}},
  {"code": "71", "title": "Jewellery", "when": {"material": ["gold"]}},
  {"code": "73", "title": "Steel", "when": {"all": [{"material": ["steel"]}, {"is": "forged"}]}},
  {"code": "95", "title": "Toys", "when": {"function": ["play"]}},
  {"code": "99", "title": "Other", "other": true,
   "notes": [{"label": "99a", "when": {"function": ["explode"]}}]}
  `

fn asked(materials: Str, functions: Str = "") -> Text {
  answer(
    tariff_of(shelves, [:greatest_weight]),
    "\"materials\": \{{materials}}, \"functions\": [{functions}]",
  )
}

test "an other heading isn't a candidate if another will take the goods or send them on" {
  expect asked(`"plastic": 100`) == "flag(toy)? 39"
}

test "an other heading isn't a candidate if its own note excludes the goods" {
  expect asked(`"steel": 100`) == "flag(forged)? 73 99"
  expect asked(`"steel": 100`, `"explode"`) == "flag(forged)? 73"
}

test "a heading isn't a candidate once it has lost to one that surely matches" {
  expect asked(`"steel": 50, "wood": 30, "gold": 20`) == "flag(forged)? 44 73"
  expect asked(`"plastic": 60, "wood": 40`) == "flag(toy)? 39"
}

test "a description is neither a candidate nor asked about if some note is sure to beat it" {
  expect asked(`"plastic": 10, "steel": 90`, `"adorn"`) == "flag(toy)? 39"
}

// Each description and note has a flag of its own, so any mix of them can hold. Heading n has the
// flags from 3n on.
const flags_per_heading = 3

// One level. Its notes send goods to two more headings, which describe nothing.
fn new_level(edit rng: Rng, count: Int) -> Tariff {
  var nodes = List<Node>()
  for at in 0..count {
    first = at * flags_per_heading
    var node = Node { parent: none, when: none, sets: none, specificity: rng.below(3), notes: [] }
    if rng.chance(0.7) { node.when = :flag(first) }
    for note in 0..rng.below(flags_per_heading) {
      to: Int? = if rng.chance(0.6) { count + rng.below(2) } else { none }
      node.notes.push(Clause { when: :flag(first + 1 + note), sets: none, to })
    }

    nodes.push(node)
  }

  nodes.grow_by(2, Node { parent: none, when: :any_of([]), sets: none, specificity: 0, notes: [] })
  order: List<Text> = ["most_specific", "last_in_order"]
  read_tariff(World { nodes, order: order.first_items(rng.below(3)) }.json())
}

fn with_flags(tree: Tariff, flags: [Bool?]) -> Classification {
  var facts = List<Text>()
  for at, flag in flags {
    if flag is some(value) { facts.push("\"g{at}\": {value}") }
  }

  classify(tree, Goods(read_product(`{"name": "it", "facts": {` + facts.join(", ") + "}}")))
}

// The headings that win, tie or have a note that sends the goods on, for some way that the unknown
// flags could turn out.
fn possible(tree: Tariff, take flags: List<Bool?>) -> Set<HeadingId> {
  if flags.find(none) is some(at) {
    flags[at] = true
    if_true = possible(tree, flags)
    flags[at] = false
    return if_true.union(possible(tree, flags))
  }

  found = with_flags(tree, flags)
  var headings = Set<HeadingId>()
  if found.outcome is :question(tie) { headings.extend(tie.candidates) }
  for step in found.steps {
    if step is :entered(id, :described | :other) { headings.add(id) }
    if step is :excluded(id) and tree.note(id).send_to is not none { headings.add(id.heading) }
  }

  headings
}

// Returns whether there was a question about a flag.
fn check_one(edit rng: Rng) -> Bool {
  count = rng.between(2, 5)
  tree = new_level(edit rng, count)
  var flags = List<Bool?>()
  for _ in 0..count * flags_per_heading { flags.push(rng.chance(0.5)) }
  for _ in 0..6 { flags[rng.below(flags.size)] = none }

  :question(question) = with_flags(tree, flags).outcome else return false
  :flag(fact) = question.missing.need else return false
  expect Set.of(question.candidates) == possible(tree, flags)

  flag = "{fact}".trim_prefix("g").to_int() else panic("a flag is named by its number")
  expect question.candidates.any(id => Int(id) == flag / flags_per_heading)
  true
}

test "the candidates are just those that some answers make possible, and one of them is asked about" {
  set_time_limit(120s)

  var rng = random.new(4), questions = 0
  for _ in 0..2000 {
    if check_one(edit rng) { questions += 1 }
  }

  expect questions >= 500
}

test "they are for any seed" (seed: u64) {
  var rng = random.new(seed)
  _ = check_one(edit rng)
}

test "the command lists no heading that has lost, or that its own note excludes" with scenarios {
  tariff = `
    {"country": "Northland", "tie_breakers": ["greatest_weight"], "headings": [
      {"code": "44", "title": "Wood", "when": {"material": ["wood"]}},
      {"code": "71", "title": "Jewellery", "when": {"material": ["gold"]}},
      {"code": "73", "title": "Forged steel",
       "when": {"all": [{"material": ["steel"]}, {"is": "forged"}]}},
      {"code": "99", "title": "Other", "other": true,
       "notes": [{"label": "99.1", "when": {"function": ["shooting"]}}]}]}
    `

  goods = [
    `{"name": "casket", "materials": {"steel": 50, "wood": 30, "gold": 20}, "functions": []}`,
    `{"name": "box", "materials": {"steel": 20, "wood": 80}, "functions": []}`,
    `{"name": "bar", "materials": {"steel": 100}, "functions": []}`,
    `{"name": "barrel", "materials": {"steel": 100}, "functions": ["shooting"]}`,
  ]

  result = run_on(goods, tariff)
  expect result.exit_code == 1
  expect result.stdout.lines() == [
    `casket in Northland: Is "forged" true or false of casket?`,
    `  Candidate: 44 "Wood"`,
    `  Candidate: 73 "Forged steel"`,
    `  Answer in: facts.forged`,
    `box in Northland: 44 "Wood"`,
    `  - Tie-breaker greatest_weight prefers 44 (80) to 73 (20)`,
    `  - 44 "Wood" describes it: it contains wood`,
    `bar in Northland: Is "forged" true or false of bar?`,
    `  Candidate: 73 "Forged steel"`,
    `  Candidate: 99 "Other"`,
    `  Answer in: facts.forged`,
    `barrel in Northland: Is "forged" true or false of barrel?`,
    `  Candidate: 73 "Forged steel"`,
    `  Answer in: facts.forged`,
  ]
}
