fn refusal(list: Str) -> Text {
  _ = Families.of(input.decode<Map<Name, List<Name>>>(list)) catch e { return "{e}" }
  "accepted"
}

test "families and kinds are all listed, in any order and any case" {
  list = `{"Wool": ["merino"], "textile": [" wool", "Cotton"], "plastic": []}`
  families = Families.of(input.decode<Map<Name, List<Name>>>(list))
  expect families.lists(Name(each("textile", "wool", "merino", "cotton", "plastic")))
  expect not families.lists(Name("steel"))
}

test "a material is a kind only once, and a family has one entry" {
  twice = each(`{"a": ["x"], "b": ["X"]}`, `{"a": ["x", "y", " x"]}`, `{"x": ["x"], "a": ["x"]}`)
  expect refusal(twice) == `materials: "x" is given as a kind twice`
  expect refusal(`{"a": ["x"], "A": ["y"]}`) == "A: appears twice"
}

test "a material that's inside itself is named, and not one that's only below it" {
  expect refusal(`{"a": ["A"]}`) == `materials: "a" is inside itself: a in a`
  expect refusal(`{"top": ["y"], "x": [], "a": ["b", "x"], "b": ["c"], "c": ["a"]}`)
    == `materials: "a" is inside itself: a in c in b in a`
}
