import server/scenarios { CommandResult }
import ./command { run_on }
import ./helpers { families_of, refusal }
import ./samples { article, garment, knitwear, material_list }

test "families and kinds are all listed, in any order and any case" {
  list = `{"Wool": ["merino"], "textile": [" wool", "Cotton"], "plastic": []}`
  families = families_of(list)
  expect families.lists(Name(each("textile", "wool", "merino", "cotton", "plastic")))
  expect not families.lists(Name("steel"))
}

test "a material is a kind only once, and a family has one entry" {
  twice = each(`{"a": ["x"], "b": ["X"]}`, `{"a": ["x", "y", " x"]}`, `{"x": ["x"], "a": ["x"]}`)
  expect refusal(() => families_of(twice)) == `materials: "x" is given as a kind twice`
  expect refusal(() => families_of(`{"a": ["x"], "A": ["y"]}`)) == "A: appears twice"
}

test "a material that's inside itself is named, and not one that's only below it" {
  expect refusal(() => families_of(`{"a": ["A"]}`)) == `materials: "a" is inside itself: a in a`
  expect refusal(
    () => families_of(`{"top": ["y"], "x": [], "a": ["b", "x"], "b": ["c"], "c": ["a"]}`)
  ) == `materials: "a" is inside itself: a in c in b in a`
}

const housewares = `{"country": "Northland",` + material_list + `
  "tie_breakers": ["essential_character", "greatest_weight"],
  "headings": [
    {"code": "39", "title": "Plastics", "when": {"material": ["plastic"]}, "notes": [
      {"label": "39.2", "when": {"share": {"of": ["textile"], "more_than": 50}}, "send_to": "63"}]},
    {"code": "63", "title": "Textile articles",
     "when": {"share": {"of": ["textile"], "at_least": 85}}},
    {"code": "73", "title": "Steel", "when": {"material": ["steel"]}, "children": [
      {"code": "7318", "title": "Bolts", "when": {"function": ["fastening"]}},
      {"code": "7323", "title": "Kitchenware", "when": {"function": ["cooking"]}, "children": [
        {"code": "7323.93", "title": "Stainless", "when": {"material": ["stainless steel"]}},
        {"code": "7323.99", "title": "Other", "other": true}]}]}]}
  `

test "a family counts its kinds in headings, notes and tie-breakers" with scenarios {
  bag = article("bag", `"plastic": 45, "nylon": 30, "cotton": 25`, "carrying")
  clip = article(
    "clip",
    `"plastic": 40, "stainless steel": 35, "carbon steel": 25`,
    "fastening",
    `, "essential": []`,
  )
  ladle = article(
    "ladle",
    `"plastic": 80, "stainless steel": 20`,
    "cooking",
    `, "essential": ["stainless steel"]`,
  )

  result = run_on([bag, clip, ladle], housewares)
  expect result.exit_code == 0
  expect result.stdout.lines() == [
    `bag in Northland: 63 "Textile articles"`,
    `  - Note 39.2 excludes it from 39 "Plastics": it's 55% textile (nylon and cotton)`,
    `  - Note 39.2 sends it to 63 "Textile articles"`,
    `  - 63 "Textile articles" takes it by that note`,
    `clip in Northland: 7318 "Bolts"`,
    `  - Tie-breaker essential_character doesn't separate 39 and 73`,
    `  - Tie-breaker greatest_weight prefers 73 (60) to 39 (40)`,
    `  - 73 "Steel" describes it: it contains steel (stainless steel and carbon steel)`,
    `  - 7318 "Bolts" describes it: it's for fastening`,
    `ladle in Northland: 7323.93 "Stainless"`,
    `  - Tie-breaker essential_character prefers 73 to 39`,
    `  - 73 "Steel" describes it: it contains steel (stainless steel)`,
    `  - 7323 "Kitchenware" describes it: it's for cooking`,
    `  - 7323.93 "Stainless" describes it: it contains stainless steel`,
  ]
}

test "the kind of a family is asked for only where it matters" with scenarios {
  bolt = article("bolt", `"steel": 100`, "fastening")
  pan = article("pan", `"steel": 100`, "cooking")
  wok = article("wok", `"carbon steel": 100`, "cooking")

  result = run_on([bolt, pan, wok], housewares)
  expect result.exit_code == 1
  expect result.stdout.lines() == [
    `bolt in Northland: 7318 "Bolts"`,
    `  - 73 "Steel" describes it: it contains steel`,
    `  - 7318 "Bolts" describes it: it's for fastening`,
    `pan in Northland: Which kind of steel is pan made of: stainless steel or carbon steel?`,
    `  Candidate: 7323.93 "Stainless"`,
    `  Candidate: 7323.99 "Other"`,
    `  Answer in: materials`,
    `  - 73 "Steel" describes it: it contains steel`,
    `  - 7323 "Kitchenware" describes it: it's for cooking`,
    `wok in Northland: 7323.99 "Other"`,
    `  - 73 "Steel" describes it: it contains steel (carbon steel)`,
    `  - 7323 "Kitchenware" describes it: it's for cooking`,
    `  - 7323.99 "Other" takes it, as no heading beside it does`,
  ]
}

test "an unlisted material is a question, and only where materials matter" with scenarios {
  bear = article("bear", `"plush": 100`, "play")
  gift = `{"name": "gift", "set": true, "components": [` + garment("jumper", `"woool": 100`) + "]}"

  result = run_on([bear, gift], knitwear)
  expect result.exit_code == 1
  expect result.stdout.lines() == [
    `bear in Northland: 95 "Toys"`,
    `  - 95 "Toys" describes it: it's for play`,
    `gift in Northland: What is jumper made of? The tariff doesn't list "woool".`,
    `  Candidate: 6110.11 "Of wool"`,
    `  Candidate: 6110.20 "Of cotton"`,
    `  Candidate: 6110.30 "Of synthetics"`,
    `  Candidate: 6110.90 "Of other fibres"`,
    `  Answer in: components[0].materials`,
    `  - Item jumper: 61 "Clothing" describes it: it's for clothing`,
    `  - Item jumper by itself: What is jumper made of? The tariff doesn't list "woool".`,
  ]
}

test "a tariff with a bad list stops the run, and names the material" with scenarios {
  toys = `"when": {"function": ["play"]}`
  note = `, "notes": [{"label": "95.1", "when": {"not": {"component": {"material": ["rubber"]}}}}]`
  (tariff, complaint) = each(
    (
      knitwear.replace(`"plastic": []`, `"plastic": [], "leather": ["suede", "Nylon"]`),
      `materials: "nylon" is given as a kind twice`,
    ),
    (
      knitwear.replace(toys, toys + note),
      `heading 95: note 95.1 names "rubber", which isn't in "materials"`,
    ),
  )

  expect run_on([garment("jumper", `"wool": 100`)], tariff)
    == CommandResult { exit_code: 2, stderr: "customs: tariff: {complaint}\n" }
}
