// Which headings a question names as still in the running.
import ./helpers { answer, tariff_of }

const shelves = `
  {"code": "39", "title": "Plastics", "when": {"material": ["plastic"]}, "notes": [
    {"label": "39a", "when": {"is": "toy"}, "send_to": "95"},
    {"label": "39b", "when": {"function": ["adorn"]}, "send_to": "71"}]},
  {"code": "44", "title": "Wood", "when": {"material": ["wood"]}},
  {"code": "71", "title": "Jewellery", "when": {"material": ["gold"]}},
  {"code": "73", "title": "Steel", "when": {"all": [{"material": ["steel"]}, {"is": "forged"}]}},
  {"code": "95", "title": "Toys", "when": {"function": ["play"]}},
  {"code": "99", "title": "Other", "other": true,
   "notes": [{"label": "99a", "when": {"function": ["explode"]}}]}
  `

fn asked(materials: Str, functions: Str = "") -> Text {
  answer(
    tariff_of(shelves, [:greatest_weight]),
    "\"materials\": \{{materials}}, \"functions\": [{functions}]",
  )
}

test "an other heading isn't a candidate if another will take the goods or send them on" {
  expect asked(`"plastic": 100`) == "flag(toy)? 39"
}

test "an other heading isn't a candidate if its own note excludes the goods" {
  expect asked(`"steel": 100`) == "flag(forged)? 73 99"
  expect asked(`"steel": 100`, `"explode"`) == "flag(forged)? 73"
}

test "a heading isn't a candidate once it has lost to one that surely matches" {
  expect asked(`"steel": 50, "wood": 30, "gold": 20`) == "flag(forged)? 44 73"
  expect asked(`"plastic": 60, "wood": 40`) == "flag(toy)? 39"
}

test "a description is neither a candidate nor asked about if some note is sure to beat it" {
  expect asked(`"plastic": 10, "steel": 90`, `"adorn"`) == "flag(toy)? 39"
}
