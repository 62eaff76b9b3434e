import random
import ./input

const list = `
  {"textile": ["wool", "cotton", "silk"], "wool": ["merino", "lambswool"], "steel": [], "tin": []}
  `

fn families() -> Families { Families.of(input.decode<Map<Name, List<Name>>>(list)) }

fn judged(name: Str, materials: Str, among: Families = families()) -> Bool? {
  judge(among, input.decode<Materials>("\{{materials}}"), Name(name))
}

test "its rivals are the other kinds of its family, each with all that's below it" {
  blend = `"merino": 12, "lambswool": 11, "cotton": 17, "steel": 60`
  expect judged(each("wool", "merino", "steel"), blend) == true
  expect judged(each("cotton", "lambswool", "textile"), blend) == false
}

test "equal shares both hold, but no share doesn't" {
  expect judged(each("wool", "silk"), `"merino": 50, "silk": 50`) == true
  expect judged("wool", each(`"steel": 100`, `"steel": null, "tin": null`)) == false
}

test "with no list, every other material is a rival" {
  blend = `"merino": 30, "lambswool": 30, "steel": 40`
  expect judged(each("wool", "merino"), blend, Families()) == false
  expect judged("steel", blend, Families()) == true
}

test "an unknown share is at least a millionth" {
  expect judged("wool", `"wool": 40, "tin": 19.999999, "cotton": null, "silk": null`) == true
  expect judged("wool", `"wool": 40, "tin": 19.999998, "cotton": null, "silk": null`) is none
}

test "shares are asked for if it must lose, but to no one rival" {
  expect judged("wool", `"wool": 10, "cotton": null, "silk": null`) is none
}

// Returns every way to share out `total` millionths. A share that's none is unknown.
fn fillings(shares: [Int?], total: Int) -> List<List<Int>> {
  if shares.is_empty() {
    return if total == 0 { [[]] } else { [] }
  }

  var found = List<List<Int>>()
  for share in 1..=total {
    if (shares[0] else share) != share { continue }
    for rest in fillings(shares[1..], total - share) { found.push([share] + rest) }
  }

  found
}

// Tin takes all but a few millionths, so that every way to fill in the others can be tried.
test "it's unknown just if it may lose, and no one rival always beats it" (seed: u64) {
  var rng = random.new(seed), shares = List<Int?>(), total = 0
  names: List<Text> = ["merino", "lambswool", "cotton", "silk", "steel"]
  var fields = List<Text>()
  for name in names {
    share = rng.between(1, 4)
    is_known = rng.chance(0.6)
    total += share
    shares.push(if is_known { share } else { none })
    fields.push("\"{name}\": " + if is_known { "0.00000{share}" } else { "null" })
  }

  blend = fields.join(", ") + ", \"tin\": 99.{1_000_000 - total}"
  ways = fillings(shares, total)
  keeps_up = ways.all(way => way[0] + way[1] >= max(way[2], way[3]))
  is_beaten = [2, 3].any(rival => ways.all(way => way[rival] > way[0] + way[1]))
  expected: Bool? = if keeps_up { true } else if is_beaten { false } else { none }
  expect (judged("wool", blend), blend) == (expected, blend)
}
