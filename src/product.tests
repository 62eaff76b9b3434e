import sim
import tasks
import server/scenarios { CommandResult }
import ./command { run_on }
import ./helpers { refusal }
import ./samples { hardware }

fn share(materials: Str, names: [Str]) -> Share {
  product = read_product(`{"name": "shirt", "materials": ` + materials + "}")
  share_of(product.materials else panic("it has materials"), names.map(name => Name(name)))
}

test "a product is read with its facts, and with what it's a part of" {
  product = read_product(`
    {"name": "Rotor", "functions": ["Spinning"], "part_of": {"name": "Pump"},
     "facts": {"forged": true, "rpm": 1200.5, "finish": "Matt"}}
    `)

  expect product.functions == [Name("spinning")]
  expect product.facts.values() == [:flag(true), :number(1200.5), :choice(Name("matt"))]
  expect product.part_of?.name == "Pump"
  expect product.materials is none and product.components is none
}

test "a mistake in a product is refused, with its place" {
  expect refusal(() => read_product(`{"name": "a", "material": {}}`))
    == "material: material isn't allowed here. Did you mean materials?"
  expect refusal(() => read_product(`{"name": "a", "functions": [" "]}`))
    == "functions[0]: can't be blank"
  expect refusal(() => read_product(`{"name": "a", "materials": {"wool": 0}}`))
    == "materials.wool: must be more than 0 and at most 100"
  expect refusal(() => read_product(`{"name": "a", "facts": {"Knitted": true, "knitted": false}}`))
    == "facts.knitted: appears twice"
}

test "the essential character comes from something that the product has" {
  goods = `{"name": "a", "materials": {"wool": 100}, "functions": ["wear"], "essential": `
  expect refusal(() => read_product(goods + `["wool", "wear"]}`)) == "accepted"
  expect refusal(() => read_product(goods + `["wol"]}`))
    == `"essential" has to name its own materials or functions`
}

// Returns why the product is refused, by itself or in each place where one can be nested.
fn refusal_anywhere(goods: Str) -> Text {
  outer = each(
    "IT",
    `{"name": "z", "components": [IT]}`,
    `{"name": "z", "set": true, "components": [IT]}`,
    `{"name": "z", "part_of": IT}`,
    `{"name": "z", "part_of": {"name": "y", "components": [IT]}}`,
  )

  _ = read_product(outer.replace("IT", goods)) catch e { return e.reason }
  "accepted"
}

test "start_at has one code for each country, wherever the product is" {
  goods = `{"name": "a", "start_at": START}`
  expect refusal_anywhere(goods.replace("START", each(`{}`, `{"XA": "61", "XB": ""}`)))
    == "accepted"
}

test "any other form of start_at is refused" {
  start = each(
    `"61"`,
    `["61"]`,
    "null",
    `{"XA": ["61"]}`,
    `{"XA": 61}`,
    `{"XA": null}`,
    `{" ": "61"}`,
    `{"XA": "61", " xa": "61"}`,
  )

  goods = `{"name": "a", "start_at": ` + start + "}"
  expect refusal(() => read_product(goods)).starts_with("start_at")
    and refusal_anywhere(goods) != "accepted"
}

test "an article is accepted just if its essential names only what's given" {
  materials = each("", `"materials": {"wool": 100}, `, `"materials": {"silk": null}, `)
  functions = each("", `"functions": [], `, `"functions": ["wear"], `)
  essential = ["wool", "wear", "lining"].filter(_ => each(false, true))
  names = essential.map(name => json.quote(name.upper_ascii())).join(", ")
  goods = `{"name": "a", "components": [{"name": "lining"}], `
    + "{materials}{functions}\"essential\": [{names}]}"

  is_given = essential.all(name => materials.contains(name) or functions.contains(name))
  expect refusal_anywhere(goods)
    == if is_given { "accepted" } else { `"essential" has to name its own materials or functions` }
}

test "a set has items, which give it its character and can be added up" {
  set = `{"name": "a", "set": true, `
  huge = `{"name": "b", "value": 9000000000000}`
  expect refusal(() => read_product(set + `"components": [{"name": "Pen"}], "essential": ["pen"]}`))
    == "accepted"
  expect refusal(() => read_product(set + `"components": [{"name": "Pen"}], "essential": ["ink"]}`))
    == `"essential" has to name items of the set`
  expect refusal(() => read_product(set + `"components": []}`)) == "a set needs at least one item"
  expect refusal(() => read_product(set + `"components": [` + huge + ", " + huge + "]}"))
    == "its components' weights or values are too large to add up"
}

test "components may share a name, however it's spelled, unless they're the items of a set" {
  // Each row is one name. The last has its accent as one character, and as two.
  spellings = [["cup", " CUP"], ["cups", "Cups\u{a0}"], ["caf\u{e9}", "cafe\u{301}"]]
  rows = List.filled_by(3, _ => each(0..3))
  items = List.filled_by(3, at => "\{\"name\": \"{spellings[rows[at]][at % 2]}\"}")
  (is_set, essential) = (each(false, true), each("", `"essential": [], `))
  goods = "\{\"name\": \"a\", \"set\": {is_set}, {essential}\"components\": [{items.join(", ")}]}"

  is_ambiguous = is_set and Set.of(rows).size < rows.size
  expect refusal_anywhere(goods)
    == if is_ambiguous { "a set's items need different names" } else { "accepted" }
}

test "shares have to add up" {
  materials =
    each(`{}`, `{"wool": 99.9}`, `{"wool": 60, "silk": 60}`, `{"wool": 100, "silk": null}`)
  expect refusal(() => read_product(`{"name": "a", "materials": ` + materials + "}"))
    == "materials: must have shares that add up to 100"
}

test "a share is known when its own materials' shares are, or when all the others' are" {
  blend = `{"wool": 60, "silk": null, "flax": null}`
  expect share(blend, ["wool", "nylon"]) == :exactly(60)
  expect share(blend, ["silk", "flax"]) == :exactly(40)
  expect share(blend, ["nylon"]) == :exactly(0)
  expect share(blend, ["wool", "silk"]) == :between(60, 100)
  expect share(blend, ["silk"]) == :between(0, 40)
  expect share(`{"wool": null}`, ["wool", "wool"]) == :exactly(100)
}

test "the known shares leave enough for each unknown one to be given" {
  goods = `{"name": "a", "materials": {"wool": null, "silk": null, "cotton": `
  expect refusal(() => read_product(goods + "99.999998}}")) == "accepted"
  expect refusal(() => read_product(goods + "99.999999}}"))
    == "materials: must have shares that add up to 100"
}

test "each item of a set has a name, so that it can be called essential" {
  expect refusal(
    () => read_product(`{"name": "a", "set": true, "components": [{"name": "pen"}, {"name": " "}]}`)
  ) == "a set's items can't have blank names"
}

// Whether some way to share out the millionths among the unknown materials is accepted.
fn can_be_filled_in(known: Str, unknown: Int, millionths: Int) -> Bool {
  if unknown == 0 {
    return refusal(() => read_product(`{"name": "a", "materials": {` + known + "}}")) == "accepted"
  }

  for part in 0..=millionths {
    more = "{known}, \"m{unknown}\": {Number.units(part).text()}"
    if can_be_filled_in(more, unknown - 1, millionths - part) { return true }
  }

  false
}

test "unknown shares are accepted just if there's a way to fill them in" {
  (unknown, millionths) = (each(0..5), each(0..6))
  known = "\"wool\": {(100 - Number.units(millionths)).text()}"
  nulls = List.filled_by(unknown, at => ", \"m{at}\": null").join("")
  is_accepted =
    refusal(() => read_product(`{"name": "a", "materials": {` + known + nulls + "}}")) == "accepted"
  expect is_accepted == can_be_filled_in(known, unknown, millionths)
}

// Each is a place for a name. They're in the order that `with_name` has them.
const named_fields: List<Text> = [
  `"materials": {NAME: 100}`,
  `"functions": [NAME]`,
  `"facts": {NAME: true}`,
  `"facts": {"style": NAME}`,
  `"rulings": {NAME: ["61"]}`,
  `"start_at": {NAME: "61"}`,
  `"set": true, "essential": [NAME]`,
]

fn with_name(place: Int, name: Name) -> Product {
  var product = read_product(`{"name": "a"}`)
  match place {
    0 => product.materials = Map.of_pairs([(name, 100)])
    1 => product.functions = [name]
    2 => product.facts[name] = :flag(true)
    3 => product.facts[Name("style")] = :choice(name)
    4 => product.rulings[name] = ["61"]
    5 => product.start_at[name] = "61"
    else => product = Product { ..product, is_set: true, essential: [name] }
  }

  product
}

test "a name that's put in a product gives the same product as reading it, or the same refusal" {
  sim.allow_panics(1)

  place = each(0..named_fields.size)
  spelling = each("wool", " İPEK ", "\u{200b}", "", " ", "\t\u{a0}")
  source = `{"name": "a", ` + named_fields[place].replace("NAME", json.quote(spelling)) + "}"

  as_read: Product? = read_product(source) catch _ { none }
  as_changed: Product? = tasks.isolated(() => with_name(place, Name(spelling))) catch _ { none }
  expect as_changed == as_read
}

test "a misspelled essential is a bad line, even with no functions" with scenarios {
  tray = `{"name": "tray", "materials": {"steel": 50, "plastic": 50}, "essential": ["NAME"]}`
  result = run_on([tray.replace("NAME", "plastik"), tray.replace("NAME", "Plastic")], hardware)
  expect result.exit_code == 2
  expect result.stderr
    == "customs: line 1: \"essential\" has to name its own materials or functions\n"
  expect result.stdout.lines() == [
    `tray in Northland: 39 "Plastics"`,
    `  - Tie-breaker most_specific doesn't separate 39 and 73`,
    `  - Tie-breaker essential_character prefers 39 to 73`,
    `  - 39 "Plastics" describes it: it contains plastic`,
  ]
}

test "an item's essential can't name a function that isn't given" with scenarios {
  box = `
    {"name": "box", "set": true, "components": [
      {"name": "blade", "materials": {"steel": 100}, "essential": ["cutting"]}]}
    `

  expect run_on([box], hardware) == CommandResult {
    exit_code: 2,
    stderr: "customs: line 1: components[0]: \"essential\" has to name its own materials or functions\n",
  }
}

test "a set whose own items share a name is a bad line" with scenarios {
  bottles = `
    {"name": "bottles", "set": true, "essential": ["bottle"], "components": [
      {"name": "bottle", "materials": {"steel": 100}, "functions": []},
      {"name": " Bottle", "materials": {"plastic": 100}, "functions": []}]}
    `

  cup = `{"name": "cup", "materials": {"plastic": 100}, "functions": []}`
  pair = `{"name": "pair", "set": true, "components": [CUP, CUP]}`
  crate = `
    {"name": "crate", "set": true, "components": [
      {"name": "left", "set": true, "components": [CUP]},
      {"name": "right", "set": true, "components": [CUP]}]}
    `

  result = run_on([bottles, pair.replace("CUP", cup), crate.replace("CUP", cup)], hardware)
  expect result.exit_code == 2
  expect result.stderr.lines() == [
    "customs: line 1: a set's items need different names",
    "customs: line 2: a set's items need different names",
  ]

  expect result.stdout.lines() == [
    `crate in Northland: 39 "Plastics"`,
    `  - Item left: Item cup: 39 "Plastics" describes it: it contains plastic`,
    `  - Item left: Item cup by itself: 39 "Plastics"`,
    `  - Item left: 39 "Plastics" holds cup`,
    `  - Item left by itself: 39 "Plastics"`,
    `  - Item right: Item cup: 39 "Plastics" describes it: it contains plastic`,
    `  - Item right: Item cup by itself: 39 "Plastics"`,
    `  - Item right: 39 "Plastics" holds cup`,
    `  - Item right by itself: 39 "Plastics"`,
    `  - 39 "Plastics" holds left and right`,
  ]
}
