// Conditions on materials, in a tariff that has a list of them.
import server/scenarios
import ./command { run_on }
import ./condition { Condition }
import ./goods { Goods }
import ./helpers { answer, families_of }
import ./input
import ./product { read_product }
import ./tariff_file { read_tariff }
import ./wording

const list = `
  {"textile": ["wool", "cotton", "silk", "synthetic"], "wool": ["merino", "lambswool"],
   "synthetic": ["polyester", "nylon"], "steel": ["stainless", "carbon"], "plastic": []}
  `

// Returns whether the condition holds and why, or else the question.
fn judged_of(rule: Str, product: Str) -> Text {
  families = families_of(list)
  (condition, read) = (input.decode<Condition>(rule), read_product(product))
  match condition.judge(families, Goods(read)) {
    :unknown(gap) => wording.question(gap)
    truth => "{truth is :yes}: " + wording.evidence(families, condition, Goods(read)).join("; ")
  }
}

fn judged(rule: Str, materials: Str) -> Text {
  judged_of(rule, `{"name": "it", "materials": {` + materials + "}}")
}

test "a material counts as every family above it, and as nothing beside it" {
  expect judged(`{"material": ["textile"]}`, `"Merino": 100`)
    == "true: it contains textile (merino)"
  expect judged(`{"material": ["steel", "wool", "merino"]}`, `"merino": 100`)
    == "true: it contains wool (merino) and merino"
  expect judged(`{"material": ["lambswool", "synthetic"]}`, `"merino": 100`)
    == "false: it contains no lambswool or synthetic"
}

test "it does inside a component and a machine too" {
  product = `
    {"name": "it", "components": [{"name": "pad", "materials": {"nylon": 100}}],
     "part_of": {"name": "pump", "materials": {"carbon": 100}}}
    `

  expect judged_of(`{"component": {"material": ["textile"]}}`, product)
    == "true: it includes pad (it contains textile (nylon))"
  expect judged_of(`{"part_of": {"material": ["steel"]}}`, product)
    == "true: it's a part of pump (it contains steel (carbon))"
}

test "a share counts each material once, even if it's named with its family" {
  rule = `{"share": {"of": ["wool", "merino", "silk", "textile"], "at_most": 45}}`
  expect judged(rule, `"nylon": 5, "steel": 55, "merino": 30, "wool": 10`)
    == "true: it's 45% wool (merino and wool), merino, silk or textile (nylon, merino and wool)"
}

test "a family's share needs no question if its kinds' shares can't matter" {
  rule = `{"share": {"of": ["wool"], "at_least": 85}}`
  expect judged(rule, `"merino": null, "lambswool": null, "silk": 15`)
    == "true: it's 85% wool (merino and lambswool)"
  expect judged(rule, `"merino": null, "lambswool": 15, "silk": null`)
    .starts_with("What percentage")
}

test "an unlisted material is asked about first, even if the others would settle it" {
  rule = each(`{"material": ["merino"]}`, `{"not": {"share": {"of": ["merino"], "at_least": 1}}}`)
  expect judged(rule, `"merino": 40, "wool": 30, "Woool": 20, "tin": 10`)
    == `What is it made of? The tariff doesn't list "woool".`
}

test "the first family that says too little is asked about, with its own kinds" {
  rule = each(
    `{"material": ["carbon", "nylon"]}`,
    `{"share": {"of": ["carbon", "nylon"], "at_most": 90}}`,
  )
  expect judged(rule, `"wool": 10, "nylon": 40, "textile": 30, "steel": 20`)
    == "Which kind of textile is it made of: wool, cotton, silk or synthetic?"
}

test "a family says enough if the condition names it, or one above it" {
  expect judged(`{"material": ["merino", "wool"]}`, `"wool": 100`) == "true: it contains wool"
  expect judged(`{"material": ["merino", "textile"]}`, `"wool": 100`)
    == "true: it contains textile (wool)"
  expect judged(`{"material": ["merino", "wool"]}`, `"textile": 100`)
    .starts_with("Which kind of textile")
}

test "the heaviest is cited with its kinds, whether it holds or not" {
  rule = `{"heaviest": "wool"}`
  expect judged(rule, `"merino": 30, "nylon": 70`) == "false: wool (merino) doesn't weigh the most"
  expect judged(rule, `"synthetic": 100`) == "false: wool doesn't weigh the most"
  expect judged(rule, `"wool": 50, "synthetic": 50`) == "true: wool weighs the most"
  expect judged(rule, `"wool": 90, "textile": 10`).starts_with("Which kind of textile")
}

// Classifies a product between headings A and B, which have these conditions.
fn chosen(a: Str, b: Str, tie_breaker: Str, fields: Str) -> Text {
  source = `
    {"country": "XA", "tie_breakers": ["RULE"], "materials": LIST, "headings": [
      {"code": "A", "title": "", "when": FIRST}, {"code": "B", "title": "", "when": SECOND}]}
    `
    .replace("RULE", tie_breaker)
    .replace("LIST", list)

  answer(read_tariff(source.replace("FIRST", a).replace("SECOND", b)), fields)
}

test "a tie-breaker credits the product's own materials, each of them once" {
  wool = each(`{"material": ["wool", "merino"]}`, `{"heaviest": "wool"}`)
  plastic = `{"material": ["plastic"]}`
  blend = `"materials": {"merino": 30, "plastic": 55, "lambswool": 15}`
  expect chosen(wool, plastic, "greatest_weight", blend) == "B"
  expect chosen(wool, plastic, "essential_character", blend)
    == "essential([merino, lambswool, plastic])? A B"
  expect chosen(wool, plastic, "essential_character", blend + `, "essential": ["merino"]`) == "A"
}

test "a tie-breaker asks about a material that might earn credit, and about no other" {
  worn = `{"function": ["wear"]}`
  (material, need) = each(("wool", "kind(wool, [merino, lambswool])"), ("woool", "unlisted(woool)"))
  fields = `"materials": {"` + material + `": 100}, "functions": ["wear"]`
  may_be_merino = `{"any": [` + worn + `, {"material": ["merino"]}]}`
  expect chosen(worn, may_be_merino, "last_in_order", fields) == "B"
  expect chosen(worn, may_be_merino, "greatest_weight", fields) == "{need}? A B"

  may_not_be = `{"any": [` + worn + `, {"not": {"material": ["merino"]}}]}`
  expect chosen(worn, may_not_be, "greatest_weight", fields) == "ruling? A B"
}

test "a family's share may be a range, which is asked about only if it matters" with scenarios {
  tariff = `
    {"country": "Northland", "tie_breakers": [], "materials": {"wool": ["merino"], "silk": []},
     "headings": [
      {"code": "5701", "title": "Heavy wool", "when": {"all": [
        {"share": {"of": ["wool"], "at_least": 50}}, {"number": {"of": "grams", "more_than": 200}}]}},
      {"code": "5705", "title": "Other", "other": true}]}
    `

  goods = [
    `{"name": "rug", "materials": {"wool": 60, "merino": null, "silk": null}, "facts": {"grams": "heavy"}}`,
    `{"name": "rug", "materials": {"wool": 60, "merino": null, "silk": null}, "facts": {"grams": 200.5}}`,
    `{"name": "rug", "materials": {"wool": null, "silk": null}, "facts": {"grams": 300}}`,
  ]

  result = run_on(goods, tariff)
  expect result.exit_code == 1
  expect result.stdout.lines() == [
    `rug in Northland: What number is "grams" for rug?`,
    `  Candidate: 5701 "Heavy wool"`,
    `  Candidate: 5705 "Other"`,
    `  Answer in: facts.grams`,
    `rug in Northland: 5701 "Heavy wool"`,
    `  - 5701 "Heavy wool" describes it: it's between 60% and 100% wool (wool and merino); grams is 200.5`,
    `rug in Northland: What percentage of the weight of rug is each of its materials?`,
    `  Candidate: 5701 "Heavy wool"`,
    `  Candidate: 5705 "Other"`,
    `  Answer in: materials`,
  ]
}
