import random
import ./helpers { fillings }
import ./missing { Need }
import ./product { read_product }

const jumper = `
  {"name": "jumper", "materials": {"wool": 85, "nylon": 15}, "functions": ["clothing"],
   "facts": {"knitted": true, "lined": false, "grams": 600, "wearer": "men"}}
  `

fn judged(condition: Str, goods: Str = jumper) -> Truth {
  json.decode_strict<Condition>(condition).judge(Families(), Goods(read_product(goods)))
}

fn need(condition: Str, goods: Str = `{"name": "bare"}`) -> Need? {
  if judged(condition, goods) is :unknown(gap) { gap.need } else { none }
}

test "conditions that the jumper meets" {
  expect judged(
    each(
      `{"material": ["silk", "Nylon"]}`,
      `{"share": {"of": ["wool"], "at_least": 85, "at_most": 85}}`,
      `{"share": {"of": ["wool", "nylon"], "more_than": 99}}`,
      `{"function": ["clothing"]}`,
      `{"is": "knitted"}`,
      `{"not": {"is": "lined"}}`,
      `{"number": {"of": "grams", "less_than": 600.000001}}`,
      `{"choice": {"of": "wearer", "among": ["men", "boys"]}}`,
      `{"all": []}`,
    )
  ) == :yes
}

test "conditions that the jumper doesn't meet" {
  expect judged(
    each(
      `{"material": ["silk"]}`,
      `{"share": {"of": ["wool"], "more_than": 85}}`,
      `{"share": {"of": ["nylon"], "at_least": 15.1}}`,
      `{"function": ["cutting"]}`,
      `{"number": {"of": "grams", "less_than": 600}}`,
      `{"number": {"of": "grams", "at_most": 599}}`,
      `{"choice": {"of": "wearer", "among": ["women"]}}`,
      `{"part_of": {"all": []}}`,
      `{"any": []}`,
    )
  ) == :no
}

test "what a product leaves out is unknown, even under a not" {
  expect need(`{"not": {"material": ["wool"]}}`) == :materials
  expect need(`{"function": ["cutting"]}`) == :functions
  expect need(`{"component": {"all": []}}`) == :components
  expect need(`{"is": "knitted"}`) == :flag(Name("knitted"))
  expect need(
    `{"share": {"of": ["wool"], "at_least": 85}}`,
    `{"name": "blend", "materials": {"wool": null, "silk": null}}`,
  ) == :shares
}

test "a fact of the wrong kind is asked for again" {
  expect need(`{"is": "wearer"}`, jumper) == :flag(Name("wearer"))
  expect need(`{"number": {"of": "knitted", "at_least": 1}}`, jumper) == :number(Name("knitted"))
}

test "an unknown that can't change the answer isn't asked for" {
  expect judged(`{"any": [{"is": "dyed"}, {"is": "knitted"}]}`) == :yes
  expect judged(`{"all": [{"is": "dyed"}, {"is": "lined"}]}`) == :no
  expect need(`{"all": [{"is": "knitted"}, {"is": "dyed"}, {"is": "felted"}]}`, jumper)
    == :flag(Name("dyed"))
}

test "shares aren't asked for if those that are known settle the limit" {
  blend = `{"name": "blend", "materials": {"cotton": 60, "wool": null, "silk": null}}`
  expect judged(`{"share": {"of": ["wool"], "at_least": 85}}`, blend) == :no
  expect judged(`{"share": {"of": ["wool"], "less_than": 40}}`, blend) == :yes
  expect judged(`{"share": {"of": ["cotton", "silk"], "more_than": 60}}`, blend) == :yes
  expect need(`{"share": {"of": ["wool"], "at_least": 39}}`, blend) == :shares
}

test "a gap inside a host or a component says where it is" {
  blade = `
    {"name": "blade", "part_of": {"name": "mower", "components": [
      {"name": "handle", "functions": []}, {"name": "drive"}]}}
    `

  expect judged(`{"part_of": {"component": {"function": ["motor"]}}}`, blade)
    == :unknown(Missing { need: :functions, subject: "drive", path: [:part_of, :component(1)] })
}

test "a condition that says nothing is refused" {
  source = each(`{"material": []}`, `{"share": {"of": ["wool"]}}`, `{"colour": "red"}`)
  expect json.decode_strict<Condition>(source) fails json.Error { .. }
}

fn blend(shares: [Int?]) -> Text {
  materials = List.filled_by(shares.size, at => {
    "\"m{at}\": " + if shares[at] is some(share) { "{share}" } else { "null" }
  })

  `{"name": "blend", "materials": {` + materials.join(", ") + "}}"
}

// Known shares and limits are multiples of 20, so steps of 5 reach both sides of every limit.
test "a limit on a share is unknown just if the unknown shares could go either way" (seed: u64) {
  var rng = random.new(seed), known: List<Int> = [20, 20, 20, 20]
  known[rng.below(4)] += 20
  var shares = List<Int?>(), names: List<Text> = [`"absent"`]
  for at, share in known {
    shares.push(if rng.chance(0.6) { none } else { share })
    if rng.chance(0.4) { names.push("\"m{at}\"") }
  }

  low = rng.below(5)
  limits = [
    "\"{if rng.chance(0.5) { "at_least" } else { "more_than" }}\": {20 * low}",
    "\"{if rng.chance(0.5) { "at_most" } else { "less_than" }}\": {20 * (low + 1 + rng.below(2))}",
  ]

  range = rng.sample(limits, 1 + rng.below(2)).join(", ")
  rule = `{"share": {"of": [` + names.join(", ") + "], " + range + "}}"
  outcomes =
    fillings(shares, 100, step: 5).map(all => judged(rule, blend(all.map(share => some(share)))))
  if outcomes.all(outcome => outcome == outcomes[0]) {
    expect (judged(rule, blend(shares)), rule, shares) == (outcomes[0], rule, shares)
  } else {
    expect need(rule, blend(shares)) == :shares
  }
}
