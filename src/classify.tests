import ./helpers { answer, tariff_of }

const clothes = `
  {"code": "61", "title": "Knitted", "when": {"all": [{"function": ["wear"]}, {"is": "knitted"}]},
   "children": [
    {"code": "6190", "title": "Other", "other": true},
    {"code": "6110", "title": "Of cotton", "when": {"material": ["cotton"]}},
    {"code": "6120", "title": "Of wool", "when": {"material": ["wool"]}}]},
  {"code": "62", "title": "Woven",
   "when": {"all": [{"function": ["wear"]}, {"not": {"is": "knitted"}}]},
   "children": [{"code": "6210", "title": "Of silk", "when": {"material": ["silk"]}}]},
  {"code": "52", "title": "Cloth", "when": {"function": ["sew"]}}
  `

const knitwear = `"functions": ["wear"], "facts": {"knitted": true}`

test "goods descend to a leaf, at any depth" {
  tree = tariff_of(clothes)
  expect answer(tree, knitwear + `, "materials": {"wool": 100}`) == "6120"
  expect answer(tree, `"functions": ["sew"]`) == "52"
}

test "an other heading takes only what the headings beside it don't" {
  tree = tariff_of(clothes)
  expect answer(tree, knitwear + `, "materials": {"cotton": 100}`) == "6110"
  expect answer(tree, knitwear + `, "materials": {"flax": 100}`) == "6190"
}

test "a match further down doesn't make up for a heading above it" {
  expect answer(tariff_of(clothes), knitwear + `, "materials": {"silk": 100}`) == "6190"
}

test "a heading with headings below it is never the code" {
  tree = tariff_of(clothes)
  woven = `"functions": ["wear"], "facts": {"knitted": false}, "materials": {"wool": 100}`
  expect answer(tree, woven) == "no match under 62"
  expect answer(tree, `"functions": []`) == "no match"
}

test "a missing fact is asked for, with the headings that it separates" {
  tree = tariff_of(clothes)
  expect answer(tree, `"functions": ["wear"]`) == "flag(knitted)? 61 62"
  expect answer(tree, knitwear) == "materials? 6190 6110 6120"
}

test "a tie is a question, which a ruling for that country answers" {
  tree = tariff_of(clothes)
  blend = knitwear + `, "materials": {"cotton": 50, "wool": 50}`
  expect answer(tree, blend) == "ruling? 6110 6120"
  expect answer(tree, blend + `, "rulings": {"xa": ["6120"]}`) == "6120"

  useless = each(`{"XB": ["6120"]}`, `{"XA": ["6190"]}`, `{"XA": ["6110", "6120"]}`)
  expect answer(tree, blend + `, "rulings": ` + useless) == "ruling? 6110 6120"
}

// Goods start in A. Each pair is a heading and where its note sends goods that are "odd".
fn maze(notes: [(Str, Str)], is_odd: Bool = true) -> Text {
  tree = tariff_of(
    [
      heading("A", notes, `"when": {"all": []}`),
      heading(
        "B",
        notes,
        `"other": true, "children": [` + heading("B1", notes, `"other": true`) + "]",
      ),
      heading("C", notes, `"other": true`),
    ].join(", ")
  )

  answer(tree, "\"facts\": \{\"odd\": {is_odd}}")
}

fn heading(code: Str, notes: [(Str, Str)], rest: Str) -> Text {
  own = notes.filter(((from, _)) => from == code).map(((_, to)) => {
    "\{\"label\": \"{code}>{to}\", \"send_to\": \"{to}\", \"when\": \{\"is\": \"odd\"}}"
  })

  "\{\"code\": \"{code}\", \"title\": \"\", \"notes\": [{own.join(", ")}], {rest}}"
}

test "a chain of notes is followed to its end" { expect maze([("A", "B"), ("B1", "C")]) == "C" }

test "circular notes are reported, without the notes that only led to them" {
  expect maze([("A", "A")]) == "circular A>A"
  expect maze([("A", "C"), ("C", "A")]) == "circular C>A A>C"
  expect maze([("A", "C"), ("C", "B"), ("B1", "C")]) == "circular C>B B1>C"
}

test "a note that points into its own heading, or at the one above, is circular" {
  expect maze([("A", "B"), ("B", "B1")]) == "circular B>B1"
  expect maze([("A", "B1"), ("B1", "B")]) == "circular B1>B"
}

test "notes that point at each other don't harm the goods that they don't cover" {
  expect maze([("A", "C"), ("C", "A")], is_odd: false) == "A"
}
