import server/scenarios
import ./command { run_on }
import ./helpers { answer, tariff_of }
import ./tariff { TieBreaker }

const toys = `
  {"code": "39", "title": "Plastics", "specificity": 9, "when": {"material": ["plastic"]}, "notes": [
    {"label": "39a", "when": {"is": "toy"}, "send_to": "9503"},
    {"label": "39b", "when": {"function": ["adorn"]}, "send_to": "71"},
    {"label": "39c", "when": {"function": ["pack"]}}]},
  {"code": "44", "title": "Wood", "when": {"material": ["wood"]},
   "notes": [{"label": "44a", "when": {"function": ["sport", "adorn"]}, "send_to": "95"}]},
  {"code": "71", "title": "Jewellery", "when": {"material": ["gold"]}},
  {"code": "73", "title": "Steel", "specificity": 10, "when": {"material": ["steel"]}},
  {"code": "95", "title": "Toys and sports", "when": {"function": ["play"]},
   "notes": [{"label": "95a", "when": {"function": ["light"]}, "send_to": "99"},
             {"label": "95b", "when": {"function": ["explode"]}}],
   "children": [
    {"code": "9503", "title": "Toys", "when": {"function": ["play"]}},
    {"code": "9506", "title": "Sports", "when": {"function": ["sport"]}}]},
  {"code": "99", "title": "Other", "other": true}
  `

fn sorted(materials: Str, functions: Str, facts: Str = `"toy": false`) -> Text {
  answer(
    tariff_of(toys, [:most_specific]),
    "\"materials\": \{{materials}}, \"functions\": [{functions}], \"facts\": \{{facts}}",
  )
}

const plastic = `"plastic": 100`
const toy = `"toy": true`

test "a note beats its heading's description, and the description of the heading that it names" {
  expect sorted(plastic, "") == "39"
  expect sorted(plastic, "", toy) == "9503"
}

test "a note beats a matching heading beside it, however specific" {
  expect sorted(`"plastic": 10, "steel": 90`, "") == "73"
  expect sorted(`"plastic": 10, "steel": 90`, "", toy) == "9503"
}

test "a note has no say if its heading doesn't describe the goods" {
  expect sorted(`"steel": 100`, "", toy) == "73"
}

test "a note with no destination leaves the goods to the other headings" {
  expect sorted(`"plastic": 90, "wood": 10`, `"pack"`) == "44"
  expect sorted(plastic, `"pack"`) == "99"
}

test "goods that are sent to a branch go on down it" {
  expect sorted(`"wood": 100`, `"sport"`) == "9506"
  expect sorted(`"wood": 100`, `"adorn"`) == "no match under 95"
}

test "goods that are sent somewhere still meet the notes above that place" {
  expect sorted(plastic, `"light"`, toy) == "99"
  expect sorted(plastic, `"explode"`, toy) == "no match"
  expect answer(tariff_of(toys), `"materials": {"plastic": 100}, "facts": {"toy": true}`)
    == "functions? 39 95"
}

fn started(code: Str, fields: Str) -> Text {
  answer(tariff_of(toys), "\"start_at\": \{\"XA\": \"{code}\"}, {fields}")
}

test "goods meet the notes of the heading that they start at, and of those above it" {
  start = each("95", "9503")
  expect started(start, `"functions": ["play"]`) == "9503"
  expect started(start, `"functions": ["play", "light"]`) == "99"
  expect started(start, `"functions": ["play", "explode"]`) == "no match"
  expect started(start, `"facts": {}`) == "functions? 95"
}

test "if notes disagree, the tie-breakers choose between their headings" {
  expect sorted(`"plastic": 50, "wood": 50`, `"adorn"`) == "71"
  expect answer(
    tariff_of(toys, [:last_in_order]),
    `"materials": {"plastic": 50, "wood": 50}, "functions": ["adorn", "sport"], "facts": {"toy": false}`,
  ) == "9506"
}

test "a note that may apply is asked about, even if its heading would lose" {
  expect sorted(plastic, "", "") == "flag(toy)? 39"
  expect sorted(`"plastic": 10, "steel": 90`, "", "") == "flag(toy)? 39 73"
}

test "a note isn't asked about if the goods are going to its destination anyway" {
  tree = tariff_of(
    `
      {"code": "39", "title": "", "when": {"material": ["plastic"]},
       "notes": [{"label": "39a", "when": {"is": "toy"}, "send_to": "95"}]},
      {"code": "95", "title": "", "when": {"function": ["play"]}}
      `,
    [:last_in_order],
  )

  expect answer(tree, `"functions": ["play"]`) == "95"
}

test "a part goes with its machine, unless it's of general use" {
  tree = tariff_of(
    `
      {"code": "73", "title": "Steel", "when": {"material": ["steel"]}, "notes": [
        {"label": "XV.1", "send_to": "84",
         "when": {"all": [{"part_of": {"function": ["pump"]}}, {"not": {"function": ["fasten"]}}]}}]},
      {"code": "84", "title": "Machines", "specificity": 1, "when": {"part_of": {"function": ["pump"]}},
       "notes": [{"label": "XVI.1", "when": {"function": ["fasten"]}, "send_to": "73"}]}
      `,
    [:most_specific],
  )

  part = `"materials": {"steel": 100}, "part_of": {"name": "pump", "functions": ["pump"]}`
  expect answer(tree, part + `, "functions": ["spin"]`) == "84"
  expect answer(tree, part + `, "functions": ["fasten"]`) == "73"
}

// Every product matches A, B and C, and the note of each sends it to the code that's given.
fn all_sending(a: Str, b: Str, c: Str, order: [TieBreaker] = []) -> Text {
  senders = [("A", a), ("B", b), ("C", c)].map(((code, to)) => {
    `{"code": "CODE", "title": "", "when": {"all": []}, "notes": [NOTE]}`
      .replace("NOTE", `{"label": "CODE", "when": {"all": []}, "send_to": "TO"}`)
      .replace("CODE", code)
      .replace("TO", to)
  })

  ends = `{"code": "X", "title": "", "other": true}, {"code": "Y", "title": "", "other": true}`
  answer(tariff_of(senders.join(", ") + ", " + ends, order), `"functions": []`)
}

test "notes that lead to one place by way of each other need no tie-breaker" {
  expect all_sending("B", "C", "X") == "X"
  expect all_sending("B", "X", "Y") == "ruling? A B C"
  expect all_sending("B", "X", "Y", [:first_in_order]) == "X"
}

test "a circle between matching headings is reported, whichever heading would win" {
  expect all_sending("B", "A", "X") == "circular B A"
  expect all_sending("B", "A", "X", [:last_in_order]) == "circular B A"
}

test "a note is asked about, and then sends the goods on or leaves them to others" with scenarios {
  tariff = `
    {"country": "Northland", "tie_breakers": ["greatest_weight"], "headings": [
      {"code": "39", "title": "Plastics", "when": {"material": ["plastic"]}, "notes": [
        {"label": "39.1", "text": "No toys.", "when": {"is": "toy"}, "send_to": "95"},
        {"label": "39.2", "when": {"function": ["packing"]}}]},
      {"code": "44", "title": "Wood", "when": {"material": ["wood"]}},
      {"code": "95", "title": "Toys", "when": {"function": ["play"]}},
      {"code": "99", "title": "Other", "other": true}]}
    `

  goods = [
    `{"name": "top", "materials": {"plastic": 10, "wood": 90}, "functions": []}`,
    `{"name": "top", "materials": {"plastic": 10, "wood": 90}, "functions": [], "facts": {"toy": true}}`,
    `{"name": "crate", "materials": {"plastic": 100}, "functions": ["packing"], "facts": {"toy": false}}`,
    `{"name": "crate", "materials": {"plastic": 100}, "functions": ["packing"]}`,
  ]

  result = run_on(goods, tariff)
  expect result.exit_code == 1
  expect result.stdout.lines() == [
    `top in Northland: Is "toy" true or false of top?`,
    `  Needed for note 39.1`,
    `  Candidate: 39 "Plastics"`,
    `  Candidate: 44 "Wood"`,
    `  Answer in: facts.toy`,
    `top in Northland: 95 "Toys"`,
    `  - Note 39.1 ("No toys.") excludes it from 39 "Plastics": toy is true`,
    `  - 44 "Wood" matches too, but a note beats a description`,
    `  - Note 39.1 sends it to 95 "Toys"`,
    `  - 95 "Toys" takes it by that note`,
    `crate in Northland: 99 "Other"`,
    `  - Note 39.2 excludes it from 39 "Plastics": it's for packing`,
    `  - 99 "Other" takes it, as no heading beside it does`,
    `crate in Northland: Is "toy" true or false of crate?`,
    `  Needed for note 39.1`,
    `  Candidate: 39 "Plastics"`,
    `  Candidate: 99 "Other"`,
    `  Answer in: facts.toy`,
  ]
}
