import random
import server/scenarios
import ./command { run_on }
import ./helpers { tariff_of }
import ./product { read_product }
import ./trials { Trial, new_trial }
import ./worlds { World }

const headings = `
  {"code": "39", "title": "Plastics", "when": {"material": ["plastic"]}, "notes": [
    {"label": "39.2", "text": "No toys.", "when": {"is": "toy"}, "send_to": "9503"}]},
  {"code": "44", "title": "Wood", "when": {"material": ["wood"]}},
  {"code": "95", "title": "Toys", "when": {"function": ["play"]},
   "notes": [{"label": "95.1", "when": {"function": ["pets"]}, "send_to": "39"}],
   "children": [{"code": "9503", "title": "Other", "other": true}]}
  `

fn reported(source: Str) -> Report {
  (tree, goods) = (tariff_of(headings, [:most_specific, :greatest_weight]), read_product(source))
  answer(tree, goods)
}

fn duck(functions: Str, facts: Str) -> Report {
  reported(
    `{"name": "duck", "materials": {"plastic": 40, "wood": 60}, "functions": USES, "facts": FACTS}`
      .replace("USES", functions)
      .replace("FACTS", facts)
  )
}

test "a code comes with the tie-breakers that chose it" {
  expect duck("[]", `{"toy": false}`).text().lines() == [
    `duck in XA: 44 "Wood"`,
    `  - Tie-breaker most_specific doesn't separate 39 and 44`,
    `  - Tie-breaker greatest_weight prefers 44 (60) to 39 (40)`,
    `  - 44 "Wood" describes it: it contains wood`,
  ]
}

test "a code comes with the notes that were followed" {
  expect duck("[]", `{"toy": true}`).text().lines() == [
    `duck in XA: 9503 "Other"`,
    `  - Note 39.2 ("No toys.") excludes it from 39 "Plastics": toy is true`,
    `  - 44 "Wood" matches too, but a note beats a description`,
    `  - Note 39.2 sends it to 9503 "Other"`,
    `  - 95 "Toys" takes it by that note`,
    `  - 9503 "Other" takes it by that note`,
  ]
}

test "a heading isn't called beaten by a note that sends the goods to it" {
  beaten = duck(`["play"]`, `{"toy": true}`).reasoning.filter(line => line.contains("beats"))
  expect beaten == [`44 "Wood" matches too, but a note beats a description`]
}

test "a question comes with its candidates, and with no code" {
  expect json.encode(duck("[]", "\{}"))
    == `{"product":"duck","country":"XA","status":"question",`
      + `"summary":"Is \"toy\" true or false of duck?","question":{"field":"facts.toy","candidates":`
      + `[{"code":"39","title":"Plastics"},{"code":"44","title":"Wood"}],"note":"39.2"},`
      + `"reasoning":[]}`
}

test "a question's text names the note that needs it" {
  expect duck("[]", "\{}").text().lines() == [
    `duck in XA: Is "toy" true or false of duck?`,
    `  Needed for note 39.2`,
    `  Candidate: 39 "Plastics"`,
    `  Candidate: 44 "Wood"`,
    `  Answer in: facts.toy`,
  ]
}

test "a code comes with the ruling that chose it" {
  report = reported(`
    {"name": "peg", "materials": {"plastic": 50, "wood": 50}, "functions": [],
     "facts": {"toy": false}, "rulings": {"XA": ["44"]}}
    `)

  expect report.code == "44" and report.reasoning[2] == "A ruling settles the tie for 44"
}

test "a dead end names the heading above it, and doesn't give that as the code" {
  tree = tariff_of(`
    {"code": "95", "title": "Toys", "other": true,
     "children": [{"code": "9503", "title": "", "when": {"function": ["play"]}}]}
    `)

  report = answer(tree, read_product(`{"name": "it", "functions": []}`))
  expect report.code is none and report.summary == `no heading under 95 "Toys" takes it`
}

test "a circle is named, and has no code" {
  report = duck(`["pets"]`, `{"toy": true}`)
  expect report.status == :circular and report.code is none and report.circle == ["95.1", "39.2"]
  expect report.summary
    == "circular notes: 95.1 sends it from 95 to 39, and 39.2 sends it from 39 to 9503"
}

test "a note takes goods from where they start, and the reasoning says so" {
  bone = `
    {"name": "bone", "start_at": {"XA": "9503"}, "functions": ["pets"], "facts": {"toy": false}}
    `

  expect reported(bone).text().lines() == [
    `bone in XA: 39 "Plastics"`,
    `  - Starts at 9503 "Other", as the product says`,
    `  - Note 95.1 excludes it from 95 "Toys": it's for pets`,
    `  - Note 95.1 sends it to 39 "Plastics"`,
    `  - 39 "Plastics" takes it by that note`,
  ]

  expect reported(bone.replace("false", "true")).circle == ["39.2", "95.1"]
}

test "a set's start is looked up after its items', and each is asked for in its own place" {
  box = `
    {"name": "box", "set": true, "start_at": {"XA": "B"},
     "components": [{"name": "peg", "start_at": {"XA": "P"}}]}
    `

  of_item = reported(box)
  expect of_item.summary == `Where does peg start? The tariff has no heading "P".`
  expect of_item.question?.field == "components[0].start_at.XA"

  expect reported(box.replace(`"P"`, `"44"`)).text().lines() == [
    `box in XA: Where does box start? The tariff has no heading "B".`,
    `  Answer in: start_at.XA`,
    `  - Item peg: Starts at 44 "Wood", as the product says`,
    `  - Item peg by itself: 44 "Wood"`,
  ]
}

test "a set's items have their own reasoning" {
  box = `
    {"name": "box", "set": true, "components": [
      {"name": "top", "functions": ["play"], "materials": {"tin": 100}}]}
    `

  expect reported(box).text().lines() == [
    `box in XA: 9503 "Other"`,
    `  - Item top: 95 "Toys" describes it: it's for play`,
    `  - Item top: 9503 "Other" takes it, as no heading beside it does`,
    `  - Item top by itself: 9503 "Other"`,
    `  - 95 "Toys" holds top`,
    `  - 9503 "Other" holds top`,
  ]
}

test "a set that has no code names the item at fault" {
  can = `{"name": "can", "functions": [], "materials": {"tin": 100}}`
  bag = `{"name": "bag", "set": true, "components": [` + can + "]}"
  expect reported(`{"name": "box", "set": true, "components": [` + bag + "]}").summary
    == "item bag: item can: no heading takes it"
}

test "a product's name can't forge a line of the report" {
  forged = `{"name": "a\nb in XA: 44", "functions": [], "materials": {"tin": 100}}`
  expect reported(forged).text() == "a\u{fffd}b in XA: 44 in XA: no heading takes it\n"
}

data Printed is Json { status: Text, code: Text? }

fn check_words(world: World, tree: Tariff, goods: Product) {
  found = classify(tree, Goods(goods))
  report = answer(tree, goods)
  expect report.code == if found.outcome is :code(leaf) { some("{Int(leaf)}") } else { none }
  expect report.text().starts_with("it in XA: ")

  // What's printed has the same code, and the file gives that heading no children.
  printed = json.decode<Printed>(json.encode(report))
  expect printed.code == report.code
    and (printed.status == "classified") == (report.code is not none)
  if report.code is some(code) {
    expect report.text().lines()[0] == "it in XA: {code} \"\""
    expect world.nodes.all(node => node.parent != code.to_int())
  }
}

test "every classification can be put into words" (seed: u64) {
  var rng = random.new(seed)
  Trial { world, tree, samples } = new_trial(edit rng, hiding: [0.2])
  for sample in samples { check_words(world, tree, sample.product()) }
}

test "a circle and an item's dead end are written as JSON" with scenarios {
  tariff = `
    {"country": "Northland", "tie_breakers": [], "headings": [
      {"code": "39", "title": "Plastics", "when": {"material": ["plastic"]},
       "notes": [{"label": "39.2", "when": {"function": ["play"]}, "send_to": "95"}]},
      {"code": "95", "title": "Toys", "when": {"function": ["games"]},
       "notes": [{"label": "95.1", "when": {"function": ["bathing"]}, "send_to": "39"}]}]}
    `

  toy = `{"name": "duck", "materials": {"plastic": 100}, "functions": ["play", "bathing"]}`
  box = `
    {"name": "box", "set": true, "components": [
      {"name": "lid"}, {"name": "can", "materials": {"tin": 100}, "functions": []}]}
    `

  result = run_on([toy, box], tariff, "--json")
  expect result.exit_code == 1
  expect result.stdout.lines() == [
    `{"product":"duck","country":"Northland","status":"circular",`
      + `"summary":"circular notes: 95.1 sends it from 95 to 39, and 39.2 sends it from 39 to 95",`
      + `"circle":["95.1","39.2"],`
      + `"reasoning":["Note 39.2 excludes it from 39 \"Plastics\": it's for play",`
      + `"Note 39.2 sends it to 95 \"Toys\"",`
      + `"Note 95.1 excludes it from 95 \"Toys\": it's for bathing",`
      + `"Note 95.1 sends it to 39 \"Plastics\"",`
      + `"Note 39.2 excludes it from 39 \"Plastics\": it's for play",`
      + `"Note 39.2 sends it to 95 \"Toys\""]}`,
    `{"product":"box","country":"Northland","status":"no_match",`
      + `"summary":"item can: no heading takes it",`
      + `"reasoning":["Item lid by itself: What is lid made of?",`
      + `"Item can by itself: no heading takes it"]}`,
  ]
}
