// Small random tariffs and products, in types of their own, and their JSON. There are only a few
// materials, functions and facts, so that headings often compete and notes often apply.
import random { Rng }

pub const material_count = 4

// A list has this many more names, after the materials, which may be families.
const family_count = 3

// Shares, numbers and limits are all multiples of this, so a value often falls right on a limit.
const notch = 20

pub type Comparison = at_least | more_than | at_most | less_than
pub data Limit { comparison: Comparison, value: Int }

pub type Rule =
  | all_of(List<Rule>)
  | any_of(List<Rule>)
  | opposite(Rule)
  | contains(List<Int>)
  | share(List<Int>, List<Limit>)
  | heaviest(Int)
  | does(List<Int>)
  | flag(Int)
  | size(List<Limit>)
  | colour(List<Int>)
  | includes(Rule)
  | part_of(Rule)

pub data Clause { when: Rule?, sets: Rule?, to: Int? }

// A node's code is its position in the file.
pub data Node {
  parent: Int?,
  when: Rule?,  // If there's none, it's an "other" heading.
  sets: Rule?,
  specificity: Int,
  notes: List<Clause>,
}

// `families` has the family of each name in the list, and is empty if there's no list.
pub data World { nodes: List<Node>, order: List<Text>, families: List<Int?> = [] }

pub fn World.family_of(self, name: Int) -> Int? {
  if @families.is_empty() { none } else { @families[name] }
}

pub fn World.name_count(self) -> Int { max(material_count, @families.size) }

// A product about which everything is known.
pub data Thing {
  name: Text,
  shares: List<Int>,
  vague_names: List<Text>,  // A label may give each material as one of its families, or as a typo.
  functions: List<Bool>,
  flags: List<Bool>,
  size: Int,
  colour: Int,
  host: Box<Thing>?,
  essential: List<Text>,
  rulings: List<Int>,
  start: Int?,
  weight: Int,
  value: Int,
  is_set: Bool,
  components: List<Thing>,
}

// Usually one name, and sometimes several, which may repeat.
fn new_names(edit rng: Rng, count: Int) -> List<Int> {
  var names: List<Int> = [rng.below(count)]
  while rng.chance(0.3) { names.push(rng.below(count)) }
  names
}

fn new_limits(edit rng: Rng) -> List<Limit> {
  var limits = List<Limit>()
  for comparison in rng.sample(Comparison.all, if rng.chance(0.25) { 2 } else { 1 }) {
    limits.push(Limit { comparison, value: notch * rng.below(5) })
  }

  limits
}

fn new_rules(edit rng: Rng, names: Int, depth: Int) -> List<Rule> {
  var rules = List<Rule>()
  for _ in 0..if rng.chance(0.7) { 2 } else { rng.below(4) } {
    rules.push(new_rule(edit rng, names, depth))
  }

  rules
}

pub fn new_rule(edit rng: Rng, names: Int, depth: Int = 2) -> Rule {
  match rng.below(if depth == 0 { 9 } else { 16 }) {
    0 | 1 => :contains(new_names(edit rng, names))
    2 | 3 => :share(new_names(edit rng, names), new_limits(edit rng))
    4 => :does(new_names(edit rng, 3))
    5 => :flag(rng.below(3))
    6 => :size(new_limits(edit rng))
    7 => :colour(new_names(edit rng, 3))
    8 => :heaviest(rng.below(names))
    9 => :includes(new_rule(edit rng, names, depth - 1))
    10 => :part_of(new_rule(edit rng, names, depth - 1))
    11 => :opposite(new_rule(edit rng, names, depth - 1))
    12 | 13 => :all_of(new_rules(edit rng, names, depth - 1))
    else => :any_of(new_rules(edit rng, names, depth - 1))
  }
}

fn grow(edit rng: Rng, names: Int, edit nodes: List<Node>, parent: Int?, depth: Int) {
  count = rng.between(2, 4)
  for at in 0..count {
    var node = Node { parent, when: none, sets: none, specificity: rng.below(2), notes: [] }
    if not rng.chance(if at == count - 1 { 0.8 } else { 0.05 }) {
      node.when = new_rule(edit rng, names)
    }

    if rng.chance(0.15) { node.sets = new_rule(edit rng, names) }
    nodes.push(node)
    if depth > 1 and rng.chance(0.5) {
      grow(edit rng, names, edit nodes, nodes.size - 1, depth - 1)
    }
  }
}

// A name's family is a later name, so none is inside itself.
fn new_families(edit rng: Rng) -> List<Int?> {
  count = material_count + family_count
  var families = List<Int?>()
  for name in 0..count {
    first = max(material_count, name + 1)
    is_kind = first < count and rng.chance(0.75)
    families.push(if is_kind { first + rng.below(count - first) } else { none })
  }

  families
}

pub fn new_world(edit rng: Rng) -> World {
  families: List<Int?> = if rng.chance(0.5) { new_families(edit rng) } else { [] }
  names = max(material_count, families.size)
  var nodes = List<Node>()
  grow(edit rng, names, edit nodes, none, 3)
  for _ in 0..rng.below(nodes.size + 1) {
    to: Int? = if rng.chance(0.75) { rng.below(nodes.size) } else { none }
    var note = Clause { when: none, sets: none, to }
    if rng.chance(0.8) { note.when = new_rule(edit rng, names) }
    if note.when is none or rng.chance(0.25) { note.sets = new_rule(edit rng, names) }
    nodes[rng.below(nodes.size)].notes.push(note)
  }

  var order: List<Text> = [
    "most_specific", "essential_character", "greatest_weight", "greatest_value",
  ]
  order.push(if rng.chance(0.5) { "first_in_order" } else { "last_in_order" })
  rng.shuffle(edit order)
  order.truncate(rng.below(6))
  World { nodes, order, families }
}

fn new_vague_name(edit rng: Rng, world: World, material: Int) -> Text {
  if world.families.is_empty() { return "m{material}" }
  if rng.chance(0.15) { return "typo{rng.below(2)}" }

  var name = world.family_of(material) else material
  while world.family_of(name) is some(above) and rng.chance(0.4) { name = above }
  "m{name}"
}

pub fn new_thing(edit rng: Rng, world: World, name: Str = "it", nesting: F64 = 0.3) -> Thing {
  var shares = List.filled(material_count, 0), components = List<Thing>(), names = List<Text>()
  for _ in 0..100 / notch { shares[rng.below(material_count)] += notch }
  functions = [rng.chance(0.4), rng.chance(0.4), rng.chance(0.4)].map(does => does)
  is_set = rng.chance(nesting)
  if is_set or rng.chance(nesting) {
    for at in 0..rng.between(1, 3) {
      components.push(new_thing(edit rng, world, "{name}.{at}", nesting / 3))
    }
  }

  if is_set {
    names = components.map(item => item.name)
  } else {
    for at, share in shares {
      if share > 0 { names.push("m{at}") }
    }

    for at, does in functions {
      if does { names.push("f{at}") }
    }
  }

  var host: Box<Thing>? = none
  if rng.chance(nesting + 0.1) {
    host = Box.of(new_thing(edit rng, world, "host", nesting / 2))
  }

  var vague_names = List<Text>()
  for at in 0..material_count { vague_names.push(new_vague_name(edit rng, world, at)) }

  Thing {
    name,
    shares,
    vague_names,
    functions,
    flags: [rng.chance(0.5), rng.chance(0.5), rng.chance(0.5)],
    size: notch * rng.below(5),
    colour: rng.below(3),
    host,
    essential: rng.sample(names, min(rng.below(3), names.size)),
    rulings: new_names(edit rng, world.nodes.size),
    start: if rng.chance(0.2) { rng.below(world.nodes.size) } else { none },
    weight: rng.below(3),
    value: rng.below(3),
    is_set,
    components,
  }
}

// The JSON is written with < > and ' so that it needs no escapes.
fn as_json(text: Str) -> Text { text.replace("<", "\{").replace(">", "}").replace("'", "\"") }

fn named(prefix: Str, numbers: [Int]) -> Text { quoted(numbers.map(n => "{prefix}{n}")) }

fn range(limits: [Limit]) -> Text {
  limits.map(limit => "'{limit.comparison}': {limit.value}").join(", ")
}

fn Rule.source(self) -> Text {
  match self {
    :all_of(parts) => "<'all': [{parts.map(part => part.source()).join(", ")}]>"
    :any_of(parts) => "<'any': [{parts.map(part => part.source()).join(", ")}]>"
    :opposite(inner) => "<'not': {inner.source()}>"
    :contains(names) => "<'material': {named("m", names)}>"
    :share(names, limits) => "<'share': <'of': {named("m", names)}, {range(limits)}>>"
    :heaviest(n) => "<'heaviest': 'm{n}'>"
    :does(names) => "<'function': {named("f", names)}>"
    :flag(n) => "<'is': 'g{n}'>"
    :size(limits) => "<'number': <'of': 'size', {range(limits)}>>"
    :colour(names) => "<'choice': <'of': 'colour', 'among': {named("c", names)}>>"
    :includes(inner) => "<'component': {inner.source()}>"
    :part_of(inner) => "<'part_of': {inner.source()}>"
  }
}

fn Clause.source(self) -> Text {
  var fields = "'label': 'n'"
  if @when is some(rule) { fields += ", 'when': {rule.source()}" }
  if @sets is some(rule) { fields += ", 'sets': {rule.source()}" }
  if @to is some(code) { fields += ", 'send_to': '{code}'" }
  "<{fields}>"
}

fn World.level_source(self, parent: Int?) -> Text {
  var entries = List<Text>()
  for at, node in @nodes {
    if node.parent != parent { continue }

    var fields = "'code': '{at}', 'title': '', 'specificity': {node.specificity}, "
    fields += if node.when is some(rule) { "'when': {rule.source()}, " } else { "'other': true, " }
    if node.sets is some(rule) { fields += "'sets': {rule.source()}, " }
    notes = node.notes.map(note => note.source())
    entries.push("<{fields}'notes': [{notes.join(", ")}], 'children': {@level_source(at)}>")
  }

  "[{entries.join(", ")}]"
}

pub fn World.json(self) -> Text {
  all = List.filled_by(@families.size, name => name)
  entries = all.map(name => "'m{name}': {named("m", all.filter(kind => @families[kind] == name))}")
  list = if all.is_empty() { "" } else { "'materials': <{entries.join(", ")}>, " }
  as_json(
    "<'country': 'XA', {list}'tie_breakers': {quoted(@order)}, 'headings': {@level_source(none)}>"
  )
}

fn quoted(names: [Text]) -> Text { "[{names.map(name => "'{name}'").join(", ")}]" }

pub type Field = materials | functions | essential | rulings | weight | value | components

// A way in which a product's JSON says less than is known of it.
pub type Flaw =
  | no_field(Field)
  | no_fact(name: Text, is_garbled: Bool)  // If it's garbled, a fact of the wrong kind is given.
  | no_share(material: Int)
  | vague(material: Int, label: Text, is_half: Bool)  // All or half of it is written as `label`.
  | wrong_start  // If it has a start, that's written as a code that no tariff has.

// `owner` is where the product with the flaw is written, as in "components[1].part_of.".
pub data Gap { owner: Text = "", flaw: Flaw }

// Returns where the JSON has to change to fill the gap.
pub fn Gap.field(self) -> Text {
  match @flaw {
    :no_field(:rulings) => "{@owner}rulings.XA"
    :no_field(field) => "{@owner}{field.name}"
    :no_fact(name, _) => "{@owner}facts.{name}"
    :no_share(_) | :vague(..) => "{@owner}materials"
    :wrong_start => "{@owner}start_at.XA"
  }
}

pub fn Thing.json(self, gaps: [Gap] = []) -> Text { as_json(@source(gaps, "")) }

fn Thing.facts(self) -> List<(Text, Text)> {
  flags = List.filled_by(3, at => ("g{at}", "{@flags[at]}"))
  flags + [("size", "{@size}"), ("colour", "'c{@colour}'")]
}

// Returns the names under which a material is written.
fn labels_of(material: Int, flaws: [Flaw]) -> List<Text> {
  own = "m{material}"
  for flaw in flaws {
    if flaw is :vague(at, label, is_half) and at == material {
      return if is_half { [label, own] } else { [label] }
    }
  }

  [own]
}

fn Thing.source(self, gaps: [Gap], owner: Str) -> Text {
  flaws = gaps.filter(gap => gap.owner == owner).map(gap => gap.flaw)
  var written = Map<Text, Int?>(), functions = List<Text>(), facts = List<Text>()
  for at, share in @shares {
    if share == 0 { continue }

    labels = labels_of(at, flaws)
    for label in labels {
      edit total = written.get_or_insert(label, 0)
      total = if flaws.has(:no_share(at)) {
        none
      } else {
        total.map(sum => sum + share / labels.size)
      }
    }
  }

  materials = written.map((label, total) => "'{label}': {total.map(sum => "{sum}") else "null"}")

  for at, does in @functions {
    if does { functions.push("f{at}") }
  }

  for (key, text) in @facts() {
    if flaws.has(:no_fact(key, true)) {
      facts.push("'{key}': {if key == "colour" { "1" } else { "'yes'" }}")
    } else if not flaws.has(:no_fact(key, false)) {
      facts.push("'{key}': {text}")
    }
  }

  components = List.filled_by(@components.size, at => {
    @components[at].source(gaps, "{owner}components[{at}].")
  })

  // An article's `essential` can't name anything from a list that's left out.
  given = @essential.filter(name => {
    @is_set or not flaws.has(:no_field(if name.starts_with("m") { :materials } else { :functions }))
  })

  essential = given.flat_map(name => {
    if name.strip_prefix("m")?.to_int() is some(at) { labels_of(at, flaws) } else { [name] }
  })

  var fields: List<(Text, Text)> = [
    ("materials", "<{materials.join(", ")}>"),
    ("functions", quoted(functions)),
    ("facts", "<{facts.join(", ")}>"),
    ("essential", quoted(essential)),
    ("rulings", "<'XA': {named("", @rulings)}>"),
    ("weight", "{@weight}"),
    ("value", "{@value}"),
    ("set", "{@is_set}"),
    ("components", "[{components.join(", ")}]"),
  ]

  fields.retain(((key, _)) => not flaws.any(flaw => flaw is :no_field(field) and field.name == key))
  if @host is some(host) {
    fields.push(("part_of", host.source(gaps, "{owner}part_of.")))
  }

  if @start is some(node) {
    fields.push(("start_at", "<'XA': '{node}{if flaws.has(:wrong_start) { "X" } else { "" }}'>"))
  }

  "<'name': '{@name}'{fields.map(((key, text)) => ", '{key}': {text}").join("")}>"
}

// Chooses gaps for the product and those inside it. `chance` is that of each field and fact.
pub fn Thing.new_gaps(self, edit rng: Rng, chance: F64, owner: Str = "") -> List<Gap> {
  var flaws = List<Flaw>()
  for field in Field.all {
    if rng.chance(chance) { flaws.push(:no_field(field)) }
  }

  if rng.chance(chance) { flaws.push(:wrong_start) }

  for at, share in @shares {
    if share == 0 { continue }
    if rng.chance(chance.sqrt()) { flaws.push(:no_share(at)) }
    if @vague_names[at] != "m{at}" and rng.chance(0.5) {
      flaws.push(:vague(at, @vague_names[at], rng.chance(0.3)))
    }
  }

  for (key, _) in @facts() {
    (is_hidden, is_garbled) = (rng.chance(chance), rng.chance(0.2))
    if is_hidden { flaws.push(:no_fact(key, is_garbled)) }
  }

  var gaps = flaws.map(flaw => Gap { owner, flaw })
  if @host is some(host) {
    gaps.append(host.new_gaps(edit rng, chance, "{owner}part_of."))
  }

  for at, item in @components {
    gaps.append(item.new_gaps(edit rng, chance, "{owner}components[{at}]."))
  }

  gaps
}
