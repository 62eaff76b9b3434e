// A slow, plain classifier for products about which everything is known. It follows README.md and
// NOTES.md, and shares no code with the library.
import random { Rng }
import ./classification { Outcome }
import ./tariff { Tariff }
import ./trials { Trial, classified, new_trial }
import ./worlds { Clause, Limit, Rule, Thing, World, material_count }

type Verdict = code(Int) | circle | dead_end | tie

fn is_within(value: Int, limits: [Limit]) -> Bool {
  limits.all(limit => match limit.comparison {
    :at_least => value >= limit.value
    :more_than => value > limit.value
    :at_most => value <= limit.value
    :less_than => value < limit.value
  })
}

// An item that doesn't say what it's a part of is a part of whatever its box is.
fn components(thing: Thing) -> List<Thing> {
  if not thing.is_set { return thing.components }
  thing.components.map(item => Thing { ..item, host: item.host else thing.host })
}

fn counts_as(world: World, material: Int, name: Int) -> Bool {
  material == name or (world.family_of(material) is some(family) and counts_as(world, family, name))
}

fn share(world: World, thing: Thing, names: [Int]) -> Int {
  var total = 0
  for material, own in thing.shares {
    if names.any(name => counts_as(world, material, name)) { total += own }
  }

  total
}

fn holds(world: World, rule: Rule, thing: Thing) -> Bool {
  match rule {
    :all_of(parts) => parts.all(part => holds(world, part, thing))
    :any_of(parts) => parts.any(part => holds(world, part, thing))
    :opposite(inner) => not holds(world, inner, thing)
    :contains(names) => share(world, thing, names) > 0
    :share(names, limits) => is_within(share(world, thing, names), limits)
    :heaviest(name) => {
      rivals = List
        .filled_by(world.name_count(), n => n)
        .filter(n => world.family_of(n) == world.family_of(name))
      own = share(world, thing, [name])
      own > 0 and not rivals.any(rival => share(world, thing, [rival]) > own)
    }
    :does(names) => names.any(n => thing.functions[n])
    :flag(n) => thing.flags[n]
    :size(limits) => is_within(thing.size, limits)
    :colour(names) => names.has(thing.colour)
    :includes(inner) => components(thing).any(component => holds(world, inner, component))
    :part_of(inner) => thing.host is some(host) and holds(world, inner, host)
  }
}

// Whether the material or function is a reason why the rule holds.
fn rests_on(world: World, rule: Rule, thing: Thing, name: Str) -> Bool {
  holds(world, rule, thing) and match rule {
    :all_of(parts) | :any_of(parts) => parts.any(part => rests_on(world, part, thing, name))
    :contains(names) => {
      name.strip_prefix("m")?.to_int() is some(material)
        and thing.shares[material] > 0
        and names.any(n => counts_as(world, material, n))
    }
    :heaviest(n) => rests_on(world, :contains([n]), thing, name)
    :share(names, limits) => {
      limits.any(limit => limit.comparison is :at_least | :more_than)
        and rests_on(world, :contains(names), thing, name)
    }
    :does(names) => names.any(n => name == "f{n}" and thing.functions[n])
    else => false
  }
}

fn items(thing: Thing) -> List<Thing> {
  if thing.is_set { components(thing) } else { [] }
}

fn is_under(world: World, node: Int, above: Int) -> Bool {
  node == above or (world.nodes[node].parent is some(parent) and is_under(world, parent, above))
}

fn note_for(world: World, thing: Thing, node: Int) -> Clause? {
  world.nodes[node].notes.first_where(note => {
    rule = if thing.is_set { note.sets } else { note.when }
    rule is some(it) and holds(world, it, thing)
  })
}

fn is_described(world: World, thing: Thing, node: Int) -> Bool {
  rule = if thing.is_set { world.nodes[node].sets } else { world.nodes[node].when }
  rule is some(it) and holds(world, it, thing)
}

fn items_under(world: World, thing: Thing, node: Int) -> List<Thing> {
  items(thing).filter(item => verdict(world, item) is :code(leaf) and is_under(world, leaf, node))
}

fn points(world: World, thing: Thing, node: Int, rule: Str) -> Int {
  when = world.nodes[node].when
  under = items_under(world, thing, node)
  is_whole = is_described(world, thing, node) or under.is_empty()
  held = if is_whole { items(thing) } else { under }
  var grounds = held.map(item => item.name), weight = held.sum(item => item.weight)
  if not thing.is_set and when is some(it) {
    for n in 0..material_count {
      if rests_on(world, it, thing, "m{n}") {
        grounds.push("m{n}")
        weight += thing.shares[n]
      }

      if rests_on(world, it, thing, "f{n}") { grounds.push("f{n}") }
    }
  }

  match rule {
    "most_specific" => if is_whole { world.nodes[node].specificity } else { -1 }
    "essential_character" => if grounds.any(name => thing.essential.has(name)) { 1 } else { 0 }
    "greatest_weight" => weight
    "greatest_value" => held.sum(item => item.value)
    "first_in_order" => -node
    else => node
  }
}

// Where the goods end up from a rival, after the notes of the other rivals. It's none for a circle.
fn end_of(world: World, thing: Thing, rivals: [Int], rival: Int, fuel: Int = 9) -> Int? {
  to = note_for(world, thing, rival)?.to else return rival
  next = rivals.first_where(each => is_under(world, to, each)) else return to
  if fuel == 0 { none } else { end_of(world, thing, rivals, next, fuel - 1) }
}

fn choose(world: World, thing: Thing, parent: Int?, fuel: Int) -> Verdict {
  level = List.filled_by(world.nodes.size, n => n).filter(n => world.nodes[n].parent == parent)
  if parent is some(leaf) and level.is_empty() { return :code(leaf) }

  open = level.filter(n => not (note_for(world, thing, n) is some(note) and note.to is none))
  var rivals =
    open.filter(n => is_described(world, thing, n) or not items_under(world, thing, n).is_empty())
  if rivals.is_empty() { rivals = open.filter(n => world.nodes[n].when is none) }
  if rivals.any(n => note_for(world, thing, n) is not none) {
    rivals.retain(n => note_for(world, thing, n) is not none)
  }

  if rivals.is_empty() { return :dead_end }
  if rivals.any(n => end_of(world, thing, rivals, n) is none) { return :circle }

  // Lists compare item by item, which is what ordered tie-breakers do.
  ranks = rivals.map(n => {
    world.order.map(rule => points(world, thing, n, rule))
      + [if thing.rulings.has(n) { 1 } else { 0 }]
  })

  var ends = Set<Int>()
  for at, rival in rivals {
    if ranks.all(rank => rank <= ranks[at]) {
      ends.add(end_of(world, thing, rivals, rival) else panic("no circle"))
    }
  }

  [end] = ends.keys() else return :tie
  arrive(world, thing, end, fuel)
}

// Nodes above another come before it, so this meets their notes from the top down.
fn arrive(world: World, thing: Thing, node: Int, fuel: Int) -> Verdict {
  if fuel == 0 { return :circle }

  for above in 0..=node {
    if is_under(world, node, above) and note_for(world, thing, above) is some(note) {
      return arrive(world, thing, note.to else return :dead_end, fuel - 1)
    }
  }

  choose(world, thing, node, fuel - 1)
}

fn start_counts(world: World, thing: Thing, node: Int) -> Bool {
  not thing.is_set
    or not items_under(world, thing, node).is_empty()
    or world.nodes[node].sets is not none
}

fn verdict(world: World, thing: Thing) -> Verdict {
  of_items = items(thing).map(item => verdict(world, item))
  for obstacle in [Verdict.circle, :dead_end, :tie] {
    if of_items.has(obstacle) { return obstacle }
  }

  fuel = 4 * world.nodes.size
  if thing.start is some(node) and start_counts(world, thing, node) {
    return arrive(world, thing, node, fuel)
  }

  choose(world, thing, none, fuel)
}

fn as_verdict(tree: Tariff, outcome: Outcome) -> Verdict {
  match outcome {
    :code(leaf) => :code(tree.terms(leaf).code.to_int() else panic("a code is a position"))
    :circular(_) => :circle
    :no_match(_) => :dead_end
    :question(question) => {
      expect question.missing.need == :ruling
      :tie
    }
  }
}

// Counts the outcomes in `seen`, by their kind.
fn compare_ten(edit rng: Rng, edit seen: Map<Text, Int>) {
  Trial { world, tree, samples } = new_trial(edit rng)
  for sample in samples {
    thing = sample.thing
    expected = verdict(world, thing)
    found = as_verdict(tree, classified(tree, thing).outcome)
    expect (found, world.json(), thing.json()) == (expected, world.json(), thing.json())
    seen.increment(if expected is :code(_) { "code" } else { "{expected}" })
  }
}

test "the library agrees with the model, for every kind of outcome" {
  set_time_limit(120s)

  var rng = random.new(1), seen = Map<Text, Int>()
  for _ in 0..1250 { compare_ten(edit rng, edit seen) }
  expect seen.size == 4 and seen.all((_, count) => count >= 100)
}

test "the library agrees with the model for any seed" (seed: u64) {
  var rng = random.new(seed), seen = Map<Text, Int>()
  compare_ten(edit rng, edit seen)
}
