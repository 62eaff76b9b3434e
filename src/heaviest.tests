import random
import server/scenarios
import ./command { headlines, run_on }
import ./helpers { families_of, fillings }
import ./input
import ./samples { article, garment, knitwear, material_list, northland }

const list = `
  {"textile": ["wool", "cotton", "silk"], "wool": ["merino", "lambswool"], "steel": [], "tin": []}
  `

fn judged(name: Str, materials: Str, among: Families = families_of(list)) -> Bool? {
  judge(among, input.decode<Materials>("\{{materials}}"), Name(name))
}

test "its rivals are the other kinds of its family, each with all that's below it" {
  blend = `"merino": 12, "lambswool": 11, "cotton": 17, "steel": 60`
  expect judged(each("wool", "merino", "steel"), blend) == true
  expect judged(each("cotton", "lambswool", "textile"), blend) == false
}

test "equal shares both hold, but no share doesn't" {
  expect judged(each("wool", "silk"), `"merino": 50, "silk": 50`) == true
  expect judged("wool", each(`"steel": 100`, `"steel": null, "tin": null`)) == false
}

test "with no list, every other material is a rival" {
  blend = `"merino": 30, "lambswool": 30, "steel": 40`
  expect judged(each("wool", "merino"), blend, Families()) == false
  expect judged("steel", blend, Families()) == true
}

test "an unknown share is at least a millionth" {
  expect judged("wool", `"wool": 40, "tin": 19.999999, "cotton": null, "silk": null`) == true
  expect judged("wool", `"wool": 40, "tin": 19.999998, "cotton": null, "silk": null`) is none
}

test "shares are asked for if it must lose, but to no one rival" {
  expect judged("wool", `"wool": 10, "cotton": null, "silk": null`) is none
}

// Tin takes all but a few millionths, so that every way to fill in the others can be tried.
test "it's unknown just if it may lose, and no one rival always beats it" (seed: u64) {
  var rng = random.new(seed), shares = List<Int?>(), total = 0
  names: List<Text> = ["merino", "lambswool", "cotton", "silk", "steel"]
  var fields = List<Text>()
  for name in names {
    share = rng.between(1, 4)
    is_known = rng.chance(0.6)
    total += share
    shares.push(if is_known { share } else { none })
    fields.push("\"{name}\": " + if is_known { "0.00000{share}" } else { "null" })
  }

  blend = fields.join(", ") + ", \"tin\": 99.{1_000_000 - total}"
  ways = fillings(shares, total)
  keeps_up = ways.all(way => way[0] + way[1] >= max(way[2], way[3]))
  is_beaten = [2, 3].any(rival => ways.all(way => way[rival] > way[0] + way[1]))
  expected: Bool? = if keeps_up { true } else if is_beaten { false } else { none }
  expect (judged("wool", blend), blend) == (expected, blend)
}

test "a blend goes by its heaviest fibre" with scenarios {
  jumper = garment("jumper", `"silk": 85, "wool": 10, "cotton": 5`)
  cardigan = garment("cardigan", `"Merino": 25, "cotton": 40, "lambswool": 20, "silk": 15`)
  zipped = garment("vest", `"steel": 60, "cotton": 30, "nylon": 10`)
  fleece = garment("fleece", `"wool": 50, "nylon": 20, "polyester": 30`)

  result = run_on([jumper, cardigan, zipped, fleece], knitwear)
  expect result.exit_code == 0
  expect result.stdout.lines() == [
    `jumper in Northland: 6110.90 "Of other fibres"`,
    `  - 61 "Clothing" describes it: it's for clothing`,
    `  - 6110.90 "Of other fibres" takes it, as no heading beside it does`,
    `cardigan in Northland: 6110.11 "Of wool"`,
    `  - 61 "Clothing" describes it: it's for clothing`,
    `  - 6110.11 "Of wool" describes it: wool (merino and lambswool) weighs the most`,
    `vest in Northland: 6110.20 "Of cotton"`,
    `  - 61 "Clothing" describes it: it's for clothing`,
    `  - 6110.20 "Of cotton" describes it: cotton weighs the most`,
    `fleece in Northland: 6110.30 "Of synthetics"`,
    `  - 61 "Clothing" describes it: it's for clothing`,
    `  - Tie-breaker greatest_weight doesn't separate 6110.11 and 6110.30`,
    `  - Tie-breaker last_in_order prefers 6110.30 to 6110.11`,
    `  - 6110.30 "Of synthetics" describes it: synthetic (nylon and polyester) weighs the most`,
  ]
}

test "shares are asked for only if they could change the heaviest fibre" with scenarios {
  jumper = garment("jumper", `"merino": 50, "cotton": null, "silk": null`)
  cardigan = garment("cardigan", `"wool": 40, "cotton": null, "silk": null`)

  result = run_on([jumper, cardigan], knitwear)
  expect result.exit_code == 1
  expect result.stdout.lines() == [
    `jumper in Northland: 6110.11 "Of wool"`,
    `  - 61 "Clothing" describes it: it's for clothing`,
    `  - 6110.11 "Of wool" describes it: wool (merino) weighs the most`,
    `cardigan in Northland: What percentage of the weight of cardigan is each of its materials?`,
    `  Candidate: 6110.11 "Of wool"`,
    `  Candidate: 6110.20 "Of cotton"`,
    `  Candidate: 6110.90 "Of other fibres"`,
    `  Answer in: materials`,
    `  - 61 "Clothing" describes it: it's for clothing`,
  ]
}

test "with no list, each material stands alone" with scenarios {
  cardigan = garment("cardigan", `"merino": 25, "cotton": 40, "lambswool": 20, "silk": 15`)
  zipped = garment("vest", `"steel": 60, "cotton": 30, "nylon": 10`)

  result = run_on([cardigan, zipped], knitwear.replace(material_list, ""))
  expect result.exit_code == 0
  expect result.stdout.lines() == [
    `cardigan in Northland: 6110.20 "Of cotton"`,
    `  - 61 "Clothing" describes it: it's for clothing`,
    `  - 6110.20 "Of cotton" describes it: cotton weighs the most`,
    `vest in Northland: 6110.90 "Of other fibres"`,
    `  - 61 "Clothing" describes it: it's for clothing`,
    `  - 6110.90 "Of other fibres" takes it, as no heading beside it does`,
  ]
}

test "Northland codes knitwear by its heaviest fibre" with scenarios {
  labels = [
    `"acrylic": 70, "wool": 30`,
    `"merino": 100`,
    `"wool": 40, "acrylic": 30, "viscose": 30`,
    `"organic cotton": 55, "lambswool": 45`,
  ]

  knitted = `, "facts": {"knitted": true}`
  jumpers = labels.map(label => article("jumper", label, "clothing", knitted))
  expect headlines(run_on(jumpers.map(each => each[..]), northland.utf8_lossy()).stdout) == [
    `jumper in Northland: 6110.90 "Of other fibres"`,
    `jumper in Northland: 6110.11 "Of wool"`,
    `jumper in Northland: 6110.90 "Of other fibres"`,
    `jumper in Northland: 6110.20 "Of cotton"`,
  ]
}
