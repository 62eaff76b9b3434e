// Boxed sets, which compete by the items that each heading holds.
import json
import server/scenarios
import ./command { run_on }
import ./condition { Condition }
import ./helpers { answer, tariff_of }
import ./tariff { Scope, Terms }

const shop = `
  {"code": "39", "title": "Plastics", "when": {"material": ["plastic"]},
   "notes": [{"label": "39a", "when": {"function": ["brush"]}, "send_to": "96"},
             {"label": "39b", "when": {"function": ["loop"]}, "send_to": "39"}]},
  {"code": "82", "title": "Cutlery", "specificity": 5, "when": {"function": ["cut", "eat"]},
   "notes": [{"label": "82a", "sets": {"component": {"function": ["play"]}}, "send_to": "95"}],
   "children": [
    {"code": "8211", "title": "Knives", "when": {"function": ["cut"]}},
    {"code": "8215", "title": "Forks", "when": {"function": ["eat"]}}]},
  {"code": "95", "title": "Toys", "when": {"function": ["play"]}},
  {"code": "96", "title": "Sundries", "when": {"function": ["brush"]},
   "sets": {"component": {"function": ["travel"]}}, "children": [
    {"code": "9603", "title": "Brushes", "when": {"function": ["brush"]}},
    {"code": "9605", "title": "Travel sets", "sets": {"component": {"function": ["travel"]}}}]}
  `

// The item is named after its function.
fn item(function: Str, material: Str, more: Str = "") -> Text {
  `{"name": "USE", "functions": ["USE"], "materials": {"STUFF": 100}MORE}`
    .replace("USE", function)
    .replace("STUFF", material)
    .replace("MORE", more)
}

fn worth(function: Str, material: Str, value: Int, weight: Int = 1) -> Text {
  item(function, material, ", \"value\": {value}, \"weight\": {weight}")
}

fn set_of(items: [Text], more: Str = "") -> Text {
  "\"set\": true, \"components\": [{items.join(", ")}]{more}"
}

test "items count together at each level, so the dearest one may lose" {
  picnic =
    set_of([worth("cut", "steel", 3), worth("eat", "steel", 4), worth("hold", "plastic", 6, 9)])
  expect answer(tariff_of(shop, [:greatest_value]), picnic) == "8215"
  expect answer(tariff_of(shop, [:greatest_weight]), picnic) == "39"
}

test "the item that gives the essential character decides, and is asked for" {
  tree = tariff_of(shop, [:most_specific, :essential_character, :greatest_value])
  items = [item("cut", "steel"), item("hold", "plastic")]
  expect answer(tree, set_of(items)) == "essential([hold, cut])? 39 82"
  expect answer(tree, set_of(items, `, "essential": ["hold"]`)) == "39"
  expect answer(tree, set_of(items, `, "essential": []`)) == "value? 39 82"
}

test "items with one code need no tie-breaker" {
  cleaver = `{"name": "cleaver", "functions": ["cut"], "materials": {"iron": 100}}`
  expect answer(tariff_of(shop), set_of([item("cut", "steel"), cleaver])) == "8211"
}

test "a note about an item moves that item, and not the set" {
  tree = tariff_of(shop, [:greatest_value])
  expect answer(tree, set_of([worth("brush", "plastic", 1), worth("cut", "steel", 2)])) == "8211"
  expect answer(tree, set_of([worth("brush", "plastic", 3), worth("cut", "steel", 2)])) == "9603"
}

test "a note about sets moves the set" {
  items = [worth("play", "wood", 1), worth("cut", "steel", 99)]
  expect answer(tariff_of(shop, [:greatest_value]), set_of(items)) == "95"
}

test "a heading for the whole set is more specific than any item's, and holds them all" {
  tree = tariff_of(shop, [each(TieBreaker.most_specific, TieBreaker.greatest_value)])
  items = [worth("travel", "plastic", 1), worth("brush", "wood", 1), worth("cut", "steel", 99)]
  expect answer(tree, set_of(items)) == "9605"
}

test "a set may be an item of another" {
  inner = `{"name": "cutlery", "functions": [], "value": 5, `
    + set_of([worth("cut", "steel", 3), worth("eat", "steel", 2)])
    + "}"
  expect answer(tariff_of(shop, [:greatest_value]), set_of([inner, worth("hold", "plastic", 4)]))
    == "8211"
}

test "a set has no code until each item has one, and a circle is never hidden" {
  tree = tariff_of(shop, [:greatest_value])
  var items = [worth("cut", "steel", 9), `{"name": "mystery"}`].map(each => Text(each))
  expect answer(tree, `"set": true`) == "components? "
  expect answer(tree, set_of(items)) == "materials? 39 82 95 96"

  items.push(item("hum", "wood"))
  expect answer(tree, set_of(items)) == "no match"

  items.push(item("loop", "plastic"))
  expect answer(tree, set_of(items)) == "circular 39b"
}

// A tariff's file can't say this, but code in this package that builds a tree can.
test "an other heading gets no credit from a description that's false" {
  wool_hats = json.decode<Condition>(`{"all": [{"material": ["wool"]}, {"is": "hat"}]}`)
  var tree = Tariff("XA", [:greatest_weight, :last_in_order])
  for (code, articles) in [("A", some(wool_hats)), ("B", none)] {
    _ = tree.add(
      Terms { code, title: "", scope: Scope { articles, sets: none }, is_other: true },
      none,
    )
  }

  expect answer(tree, `"materials": {"wool": 100}, "facts": {"hat": false}`) == "B"
}

test "a set is asked for its items, then its essential item, then their values" with scenarios {
  tariff = `
    {"country": "Northland", "tie_breakers": ["essential_character", "greatest_value"], "headings": [
      {"code": "39", "title": "Plastics", "when": {"material": ["plastic"]}},
      {"code": "82", "title": "Cutlery", "when": {"material": ["steel"]}}]}
    `

  with_items = `
    {"name": "kit", "set": true, "components": [
      {"name": "knife", "materials": {"steel": 100}, "value": 7.5},
      {"name": "tray", "materials": {"plastic": 100}}]}
    `

  with_essential = with_items.replace(`"set": true`, `"set": true, "essential": []`)
  with_values = with_essential.replace(`"name": "tray"`, `"name": "tray", "value": 3`)

  result = run_on([`{"name": "kit", "set": true}`, with_items, with_essential, with_values], tariff)
  expect result.exit_code == 1
  expect result.stdout.lines() == [
    `kit in Northland: What components does kit have?`,
    `  Answer in: components`,
    `kit in Northland: Does tray or knife give kit its essential character, or does nothing?`,
    `  Candidate: 39 "Plastics"`,
    `  Candidate: 82 "Cutlery"`,
    `  Answer in: essential`,
    `  - Item knife: 82 "Cutlery" describes it: it contains steel`,
    `  - Item knife by itself: 82 "Cutlery"`,
    `  - Item tray: 39 "Plastics" describes it: it contains plastic`,
    `  - Item tray by itself: 39 "Plastics"`,
    `kit in Northland: What is tray worth?`,
    `  Candidate: 39 "Plastics"`,
    `  Candidate: 82 "Cutlery"`,
    `  Answer in: components[1].value`,
    `  - Item knife: 82 "Cutlery" describes it: it contains steel`,
    `  - Item knife by itself: 82 "Cutlery"`,
    `  - Item tray: 39 "Plastics" describes it: it contains plastic`,
    `  - Item tray by itself: 39 "Plastics"`,
    `  - Tie-breaker essential_character doesn't separate 39 and 82`,
    `kit in Northland: 82 "Cutlery"`,
    `  - Item knife: 82 "Cutlery" describes it: it contains steel`,
    `  - Item knife by itself: 82 "Cutlery"`,
    `  - Item tray: 39 "Plastics" describes it: it contains plastic`,
    `  - Item tray by itself: 39 "Plastics"`,
    `  - Tie-breaker essential_character doesn't separate 39 and 82`,
    `  - Tie-breaker greatest_value prefers 82 (7.5) to 39 (3)`,
    `  - 82 "Cutlery" holds knife`,
  ]
}
