import ./input
import ./missing { Need }
import ./product { read_product }

const blade = `
  {"name": "blade", "materials": {"steel": 97.5, "paint": 2.5}, "functions": ["cutting"],
   "facts": {"forged": false, "mm": 450, "edge": "plain"}, "components": [],
   "part_of": {"name": "mower", "components": [
     {"name": "handle", "functions": []}, {"name": "drive", "functions": ["power"]}]}}
  `

fn why(rule: Str) -> Text {
  evidence(Families(), input.decode<Condition>(rule), Goods(read_product(blade))).join("; ")
}

test "each kind of condition cites the product" {
  expect why(`{"material": ["iron", "steel"]}`) == "it contains steel"
  expect why(`{"not": {"material": ["gold", "silver", "tin"]}}`)
    == "it contains no gold, silver or tin"
  expect why(`{"share": {"of": ["steel"], "more_than": 50}}`) == "it's 97.5% steel"
  expect why(`{"function": ["cutting", "sawing"]}`) == "it's for cutting"
  expect why(`{"number": {"of": "mm", "at_least": 1}}`) == "mm is 450"
  expect why(`{"choice": {"of": "edge", "among": ["toothed"]}}`) == "edge is plain"
  expect why(`{"component": {"is": "x"}}`) == "it has no components"
  expect why(`{"part_of": {"component": {"function": ["power"]}}}`)
    == "it's a part of mower (it includes drive (it's for power))"
  expect why(`{"part_of": {"component": {"function": ["light"]}}}`)
    == "it's a part of mower (it includes only handle (it isn't for light) and drive (it isn't for light))"
}

test "a share that's only partly known is cited by its bounds" {
  rule = input.decode<Condition>(`{"share": {"of": ["wool"], "at_least": 85}}`)
  blend = read_product(`{"name": "it", "materials": {"cotton": 60, "wool": null, "silk": null}}`)
  expect evidence(Families(), rule, Goods(blend)) == ["it's between 0% and 40% wool"]
}

test "only what settles a condition is cited" {
  expect why(`{"any": [{"is": "unknown"}, {"is": "forged"}, {"material": ["steel"]}]}`)
    == "it contains steel"
  expect why(`{"not": {"all": [{"is": "unknown"}, {"is": "forged"}]}}`) == "forged is false"
  expect why(`{"all": [{"not": {"is": "forged"}}, {"material": ["steel"]}]}`)
    == "forged is false; it contains steel"
}

test "a question says whom it's about, and where its answer goes" {
  gap = Missing { need: :flag(Name("cordless")), subject: "drill", path: [:component(2), :part_of] }
  expect question(gap) == `Is "cordless" true or false of drill?`
  expect field(gap, "XA") == "components[2].part_of.facts.cordless"
  expect field(Missing { need: :ruling, subject: "drill" }, "XA") == "rulings.XA"
}

fn asked(take need: Need) -> (Text, Text) {
  gap = Missing { need, subject: "it" }
  (field(gap, "XA"), question(gap))
}

test "each kind of question has its own words and field" {
  names = [Name("a"), Name("b")].map(name => name)
  expect asked(:materials) == ("materials", "What is it made of?")
  expect asked(:shares)
    == ("materials", "What percentage of the weight of it is each of its materials?")
  expect asked(:functions) == ("functions", "What is it for?")
  expect asked(:components) == ("components", "What components does it have?")
  expect asked(:number(Name("mm"))) == ("facts.mm", `What number is "mm" for it?`)
  expect asked(:choice(Name("cut"), names))
    == ("facts.cut", `Is "cut" a or b for it, or what else?`)
  expect asked(:weight) == ("weight", "What does it weigh?")
  expect asked(:value) == ("value", "What is it worth?")
  expect asked(:essential(names))
    == ("essential", "Does a or b give it its essential character, or does nothing?")
}
