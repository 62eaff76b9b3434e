import server/scenarios
import ./command { run_on }
import ./helpers { answer, tariff_of }

const fibres = `
  {"code": "51", "title": "Hair", "when": {"material": ["wool", "cashmere"]}},
  {"code": "52", "title": "Cotton", "when": {"material": ["cotton"]}},
  {"code": "55", "title": "Nylon", "when": {"material": ["nylon"]}},
  {"code": "57", "title": "Carpets", "specificity": 1,
   "when": {"all": [{"function": ["covering"]}, {"is": "pile"}]}}
  `

const blend =
  `"functions": [], "materials": {"wool": 20, "cashmere": 20, "cotton": 35, "nylon": 25}`

test "each tie-breaker picks its own winner, and the first in the order decides" {
  goods = blend + `, "essential": ["cotton"]`
  expect answer(tariff_of(fibres, [:greatest_weight, :essential_character]), goods) == "51"
  expect answer(tariff_of(fibres, [:essential_character, :greatest_weight]), goods) == "52"
  expect answer(tariff_of(fibres, [:last_in_order, :greatest_weight]), goods) == "55"
  expect answer(tariff_of(fibres, [:most_specific, :first_in_order]), goods) == "51"
}

test "a heading that lost doesn't come back under a later tie-breaker" {
  goods = `"functions": [], "materials": {"wool": 40, "cotton": 40, "nylon": 20}`
  expect answer(tariff_of(fibres, [:greatest_weight, :last_in_order]), goods) == "52"
  expect answer(tariff_of(fibres, [:greatest_weight]), goods) == "ruling? 51 52"
}

test "a ruling doesn't overturn a tie-breaker" {
  goods = blend + `, "rulings": {"XA": ["55"]}`
  expect answer(tariff_of(fibres, [:greatest_weight]), goods) == "51"
}

test "a tie-breaker that lacks a fact asks for it, and doesn't pass to the next" {
  tree = tariff_of(fibres, [:essential_character, :greatest_weight, :last_in_order])
  goods = `"functions": [], "materials": {"wool": null, "cotton": null}`
  expect answer(tree, goods) == "essential([wool, cotton])? 51 52"
  expect answer(tree, goods + `, "essential": []`) == "shares? 51 52"
  expect answer(tree, goods + `, "essential": ["wool"]`) == "51"
}

test "a heading in doubt is asked about only if it could win" {
  rug = `"functions": ["covering"], "materials": {"wool": 100}`
  expect answer(tariff_of(fibres, [:most_specific]), rug) == "flag(pile)? 51 57"
  expect answer(tariff_of(fibres, [:greatest_weight]), rug) == "51"
}

test "a principal function gives the essential character" {
  tree = tariff_of(
    `
      {"code": "8527", "title": "Radios", "when": {"function": ["radio"]}},
      {"code": "9105", "title": "Clocks", "when": {"function": ["clock"]}}
      `,
    [:greatest_weight, :essential_character],
  )

  goods = `"functions": ["clock", "radio"]`
  expect answer(tree, goods) == "essential([radio, clock])? 8527 9105"
  expect answer(tree, goods + `, "essential": ["radio"]`) == "8527"
}

test "a heading gets no weight from a material that isn't why it matches" {
  unrelated = each(
    `{"all": [{"material": ["cotton"]}, {"is": "knitted"}]}`,
    `{"not": {"share": {"of": ["cotton"], "at_least": 85}}}`,
    `{"share": {"of": ["cotton"], "less_than": 85}}`,
  )

  tree = tariff_of(
    `{"code": "A", "title": "", "when": {"any": [{"material": ["wool"]}, `
      + unrelated
      + "]}},"
      + `{"code": "B", "title": "", "when": {"material": ["nylon"]}}`,
    [:greatest_weight],
  )

  materials = `"materials": {"cotton": 70, "nylon": 20, "wool": 10}`
  expect answer(tree, materials + `, "facts": {"knitted": false}`) == "B"
  expect answer(tree, materials)
    == if unrelated.contains("knitted") { "flag(knitted)? A B" } else { "B" }
}

test "a ruling settles a tie only if it names one of the tied headings" with scenarios {
  tariff = `
    {"country": "Northland", "tie_breakers": ["greatest_weight"], "headings": [
      {"code": "51", "title": "Wool", "when": {"material": ["wool"]}},
      {"code": "52", "title": "Cotton", "when": {"material": ["cotton"]}},
      {"code": "55", "title": "Nylon", "when": {"material": ["nylon"]}}]}
    `

  cloth = `{"name": "cloth", "materials": {"wool": 40, "cotton": 40, "nylon": 20}, "rulings": IT}`
  for_loser = cloth.replace("IT", `{"Northland": ["55"]}`)
  for_cotton = cloth.replace("IT", `{"northland": ["52"]}`)

  result = run_on([for_loser, for_cotton], tariff)
  expect result.exit_code == 1
  expect result.stdout.lines() == [
    `cloth in Northland: The tie-breakers leave a tie. Which heading is right for cloth?`,
    `  Candidate: 51 "Wool"`,
    `  Candidate: 52 "Cotton"`,
    `  Answer in: rulings.Northland`,
    `  - Tie-breaker greatest_weight prefers 51 (40) and 52 (40) to 55 (20)`,
    `cloth in Northland: 52 "Cotton"`,
    `  - Tie-breaker greatest_weight prefers 51 (40) and 52 (40) to 55 (20)`,
    `  - A ruling settles the tie for 52`,
    `  - 52 "Cotton" describes it: it contains cotton`,
  ]
}
