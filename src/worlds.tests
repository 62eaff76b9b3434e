// Small random tariffs and products, in types of their own, and their JSON. There are only three
// materials, functions and flags, so that headings often compete and notes often apply.
import random { Rng }

pub type Rule =
  | both(Rule, Rule)
  | either(Rule, Rule)
  | opposite(Rule)
  | contains(Int)
  | at_least_half(Int)
  | does(Int)
  | flag(Int)
  | part_of_one_that_does(Int)

pub data Clause { rule: Rule, is_for_sets: Bool, to: Int? }

// A node's code is its position in the file.
pub data Node {
  parent: Int?,
  when: Rule?,  // If there's none, it's an "other" heading.
  sets: Rule?,
  specificity: Int,
  notes: List<Clause>,
}

pub data World { nodes: List<Node>, order: List<Text> }

// A product about which everything is known. It's a set if it has items.
pub data Thing {
  name: Text,
  shares: List<Int>,
  functions: List<Bool>,
  flags: List<Bool>,
  host_function: Int?,
  essential: List<Text>,
  ruling: Int,
  weight: Int,
  value: Int,
  items: List<Thing>,
}

fn new_rule(edit rng: Rng, depth: Int = 2) -> Rule {
  match rng.below(if depth == 0 { 6 } else { 10 }) {
    0 | 1 => :contains(rng.below(3))
    2 => :at_least_half(rng.below(3))
    3 => :does(rng.below(3))
    4 => :flag(rng.below(3))
    5 => :part_of_one_that_does(rng.below(3))
    6 => :both(new_rule(edit rng, depth - 1), new_rule(edit rng, depth - 1))
    7 => :opposite(new_rule(edit rng, depth - 1))
    else => :either(new_rule(edit rng, depth - 1), new_rule(edit rng, depth - 1))
  }
}

fn grow(edit rng: Rng, edit nodes: List<Node>, parent: Int?, depth: Int) {
  count = rng.between(2, 4)
  for at in 0..count {
    var node = Node { parent, when: none, sets: none, specificity: rng.below(2), notes: [] }
    if not rng.chance(if at == count - 1 { 0.8 } else { 0.05 }) { node.when = new_rule(edit rng) }
    if rng.chance(0.15) { node.sets = new_rule(edit rng) }
    nodes.push(node)
    if depth > 1 and rng.chance(0.5) { grow(edit rng, edit nodes, nodes.size - 1, depth - 1) }
  }
}

pub fn new_world(edit rng: Rng) -> World {
  var nodes = List<Node>()
  grow(edit rng, edit nodes, none, 3)
  for _ in 0..rng.below(nodes.size + 1) {
    to: Int? = if rng.chance(0.75) { rng.below(nodes.size) } else { none }
    note = Clause { rule: new_rule(edit rng), is_for_sets: rng.chance(0.25), to }
    nodes[rng.below(nodes.size)].notes.push(note)
  }

  var order: List<Text> = [
    "most_specific", "essential_character", "greatest_weight", "greatest_value",
  ]
  order.push(if rng.chance(0.5) { "first_in_order" } else { "last_in_order" })
  rng.shuffle(edit order)
  order.truncate(rng.below(6))
  World { nodes, order }
}

pub fn new_thing(edit rng: Rng, world: World, name: Str = "it", set_chance: F64 = 0.3) -> Thing {
  var shares = [0, 0, 0].map(share => share), items = List<Thing>(), names = List<Text>()
  for _ in 0..4 { shares[rng.below(3)] += 25 }
  functions = [rng.chance(0.4), rng.chance(0.4), rng.chance(0.4)].map(does => does)
  if rng.chance(set_chance) {
    for at in 0..rng.between(1, 3) {
      items.push(new_thing(edit rng, world, "{name}.{at}", set_chance / 4))
      names.push("{name}.{at}")
    }
  } else {
    for at in 0..3 {
      if shares[at] > 0 { names.push("m{at}") }
      if functions[at] { names.push("f{at}") }
    }
  }

  Thing {
    name,
    shares,
    functions,
    flags: [rng.chance(0.5), rng.chance(0.5), rng.chance(0.5)],
    host_function: if rng.chance(0.4) { rng.below(3) } else { none },
    essential: rng.sample(names, min(rng.below(3), names.size)),
    ruling: rng.below(world.nodes.size),
    weight: rng.below(3),
    value: rng.below(3),
    items,
  }
}

// The JSON is written with < > and ' so that it needs no escapes.
fn as_json(text: Str) -> Text { text.replace("<", "\{").replace(">", "}").replace("'", "\"") }

fn Rule.source(self) -> Text {
  match self {
    :both(a, b) => "<'all': [{a.source()}, {b.source()}]>"
    :either(a, b) => "<'any': [{a.source()}, {b.source()}]>"
    :opposite(a) => "<'not': {a.source()}>"
    :contains(n) => "<'material': ['m{n}']>"
    :at_least_half(n) => "<'share': <'of': ['m{n}'], 'at_least': 50>>"
    :does(n) => "<'function': ['f{n}']>"
    :flag(n) => "<'is': 'g{n}'>"
    :part_of_one_that_does(n) => "<'part_of': <'function': ['f{n}']>>"
  }
}

fn World.level_source(self, parent: Int?) -> Text {
  var entries = List<Text>()
  for at, node in @nodes {
    if node.parent != parent { continue }

    var fields = "'code': '{at}', 'title': '', 'specificity': {node.specificity}, "
    fields += if node.when is some(rule) { "'when': {rule.source()}, " } else { "'other': true, " }
    if node.sets is some(rule) { fields += "'sets': {rule.source()}, " }
    notes = node.notes.map(note => {
      to = if note.to is some(code) { ", 'send_to': '{code}'" } else { "" }
      "<'label': 'n', '{if note.is_for_sets { "sets" } else { "when" }}': {note.rule.source()}{to}>"
    })

    entries.push("<{fields}'notes': [{notes.join(", ")}], 'children': {@level_source(at)}>")
  }

  "[{entries.join(", ")}]"
}

pub fn World.json(self) -> Text {
  as_json("<'country': 'XA', 'tie_breakers': {quoted(@order)}, 'headings': {@level_source(none)}>")
}

fn quoted(names: [Text]) -> Text { "[{names.map(name => "'{name}'").join(", ")}]" }

// Leaves out each field whose path is in `hidden`. The path "shares" hides the percentages.
pub fn Thing.json(self, hidden: Set<Text> = Set()) -> Text { as_json(@source(hidden, "")) }

fn Thing.source(self, hidden: Set<Text>, path: Str) -> Text {
  var materials = List<Text>(), functions = List<Text>(), facts = List<Text>()
  for at in 0..3 {
    share = if hidden.has("{path}shares") { "null" } else { "{@shares[at]}" }
    if @shares[at] > 0 { materials.push("'m{at}': {share}") }
    if @functions[at] { functions.push("f{at}") }
    if not hidden.has("{path}facts.g{at}") { facts.push("'g{at}': {@flags[at]}") }
  }

  var fields: List<(Text, Text)> = [
    ("materials", "<{materials.join(", ")}>"),
    ("functions", quoted(functions)),
    ("facts", "<{facts.join(", ")}>"),
    ("essential", quoted(@essential)),
    ("rulings", "<'XA': ['{@ruling}']>"),
    ("weight", "{@weight}"),
    ("value", "{@value}"),
  ]

  if @host_function is some(n) {
    does = if hidden.has("{path}part_of.functions") { "" } else { ", 'functions': ['f{n}']" }
    fields.push(("part_of", "<'name': 'host'{does}>"))
  }

  if not @items.is_empty() {
    items = List.filled_by(@items.size, at => @items[at].source(hidden, "{path}components[{at}]."))
    fields.push(("set", "true"))
    fields.push(("components", "[{items.join(", ")}]"))
  }

  shown = fields.filter(((key, _)) => not hidden.has("{path}{key}"))
  "<'name': '{@name}'{shown.map(((key, text)) => ", '{key}': {text}").join("")}>"
}

// Chooses some of the paths that `json` can hide.
pub fn Thing.hide(self, edit rng: Rng, chance: F64, edit hidden: Set<Text>, path: Str = "") {
  own = "materials shares functions essential rulings weight value components part_of.functions"
  for key in "{own} facts.g0 facts.g1 facts.g2".words() {
    if rng.chance(chance) { hidden.add("{path}{key}") }
  }

  for at, item in @items {
    item.hide(edit rng, chance, edit hidden, "{path}components[{at}].")
  }
}
