import server/scenarios { CommandResult }
import ./command { run_on }
import ./helpers { refusal, tariff_of }

// Writes a level as in "a(b c) d", and checks each heading's parent on the way.
fn outline(tree: Tariff, parent: HeadingId?) -> Text {
  tree.level(parent)
    .map(id => {
      expect tree.headings[id].parent == parent
      below = outline(tree, id)
      if below.is_empty() { tree.terms(id).code } else { "{tree.terms(id).code}({below})" }
    })
    .join(" ")
}

test "headings keep their nesting and their order" {
  tree = tariff_of(`
    {"code": "82", "title": "Tools", "when": {"function": ["cutting"]}, "children": [
      {"code": "8211", "title": "Knives", "when": {"is": "blade"}, "children": [
        {"code": "8211.91", "title": "Table knives", "other": true}]},
      {"code": "8205", "title": "Other", "other": true}]},
    {"code": "39", "title": "Plastics", "when": {"material": ["plastic"]}}
    `)

  expect outline(tree, none) == "82(8211(8211.91) 8205) 39"
}

test "a heading on any level is found by its exact code" {
  tree = tariff_of(`
    {"code": "A", "title": "Tools", "other": true, "children": [
      {"code": "A1", "title": "Knives", "other": true}]}
    `)

  expect tree.find("A").map(id => tree.terms(id).title) == "Tools"
  expect tree.find("A1").map(id => tree.terms(id).title) == "Knives"
  expect tree.find(each("a", " A", "A10", "")) is none
}

test "a code names one heading" {
  expect refusal(() => tariff_of(`
    {"code": "1", "title": "", "other": true, "children": [
      {"code": "1", "title": "", "other": true}]}
    `))
    == "heading 1: another heading has the same code"
}

test "a heading says which goods it takes, in one way" {
  expect refusal(() => tariff_of(`{"code": "1", "title": ""}`))
    == `heading 1: it needs "when", "sets" or "other"`
  expect refusal(() => tariff_of(`{"code": "1", "title": "", "other": true, "when": {"is": "x"}}`))
    == `heading 1: it can't have both "when" and "other"`
}

test "an empty tariff, a blank code and a misspelled field are refused" {
  expect refusal(() => tariff_of("")) == "headings: needs at least one heading"
  expect refusal(() => tariff_of(`{"code": " ", "title": "", "other": true}`))
    == "headings[0].code: can't be blank"
  expect refusal(() => tariff_of(`{"code": "1", "title": "", "other": true, "childs": []}`))
    .starts_with("headings[0].childs: ")
}

test "a note can name a later heading, but not one that isn't there" {
  first = `
    {"code": "1", "title": "", "other": true,
     "notes": [{"label": "1a", "when": {"is": "toy"}, "send_to": "2"}]}
    `

  tree = tariff_of(first + `, {"code": "2", "title": "", "other": true}`)
  expect tree.headings[0].notes[0].send_to == tree.level(none)[1]
  expect refusal(() => tariff_of(first))
    == "heading 1: note 1a sends goods to 2, which isn't in the tariff"
}

test "a note says which goods it excludes" {
  expect refusal(
    () => tariff_of(`{"code": "1", "title": "", "other": true, "notes": [{"label": "1a"}]}`)
  ) == `heading 1: note 1a needs "when" or "sets"`
}

// Reads a tariff with this list of materials, whose heading 2 has these fields.
fn listing(materials: Str, fields: Str) -> Text {
  source = `
    {"country": "XA", "tie_breakers": [], "materials": LIST, "headings": [
      {"code": "1", "title": "", "other": true, "children": [{"code": "2", "title": "", FIELDS}]}]}
    `

  refusal(() => read_tariff(source.replace("LIST", materials).replace("FIELDS", fields)))
}

test "with a list, every condition names only materials that are in it" {
  named = each(
    `{"material": ["wool", "Silk"]}`,
    `{"share": {"of": ["silk"], "at_most": 5}}`,
    `{"heaviest": "silk"}`,
  )
  around = each("IT", `{"not": {"component": IT}}`, `{"all": [{"any": [{"part_of": IT}]}]}`)
  rule = each(`"when": `, `"sets": `) + around.replace("IT", named)
  (fields, culprit) =
    each((rule, "it"), (`"other": true, "notes": [{"label": "2a", ` + rule + "}]", "note 2a"))

  expect listing(`{"textile": ["wool"]}`, fields)
    == "heading 2: {culprit} names \"silk\", which isn't in \"materials\""
  expect listing(`{"textile": ["wool", "silk"]}`, fields) == "accepted"
}

test "an empty list lists nothing, and needn't list functions or facts" {
  expect listing("\{}", `"when": {"material": ["wool"]}`)
    == `heading 2: it names "wool", which isn't in "materials"`
  expect listing("\{}", `"when": {"all": [{"function": ["wear"]}, {"is": "hat"}]}`) == "accepted"
}

test "an unlisted material is reported before any mistake in an earlier heading" with scenarios {
  tariff = `
    {"country": "Northland", "tie_breakers": [], "materials": {"wool": []}, "headings": [
      {"code": "1", "title": "Lined",
       "when": {"any": [{"is": "lining"}, {"choice": {"of": "lining", "among": ["fur"]}}]}},
      {"code": "1", "title": "Wool", "when": {"material": ["wool"]}},
      {"code": "3", "title": "Silk", "when": {"material": ["silk"]}}]}
    `

  expect run_on([`{"name": "coat"}`], tariff) == CommandResult {
    exit_code: 2,
    stderr: "customs: tariff: heading 3: it names \"silk\", which isn't in \"materials\"\n",
  }
}

// Each SPOT is a place for a mistake, and they're numbered in the order that they're looked at.
const spots = `
  {"code": "1", "title": "", "sets": SPOT1, "when": SPOT0,
   "children": [{"code": "2", "title": "", "when": SPOT5}],
   "notes": [{"label": "1a", "sets": {"any": [SPOT3, {"not": SPOT4}]}, "when": SPOT2}]},
  {"code": "3", "title": "", "when": SPOT6}
  `

const culprits: List<Text> = [
  "1: it", "1: it", "1: note 1a", "1: note 1a", "1: note 1a", "2: it", "3: it",
]

// Returns why the tariff is refused, if it has `before` in the spots before `first`, `at` there,
// and `after` in the rest. It lists no materials, and its first heading uses "size" as a flag.
fn with_mistakes(first: Int, before: Str, at: Str, after: Str) -> Text {
  var source = `{"country": "XA", "tie_breakers": [], "materials": {}, "headings": [`
    + `{"code": "0", "title": "", "when": {"is": "size"}}, `
    + spots
    + "]}"
  for spot in 0..culprits.size {
    rule = if spot < first { before } else if spot == first { at } else { after }
    source = source.replace("SPOT{spot}", rule)
  }

  refusal(() => read_tariff(source))
}

test "of several mistakes, the first unlisted material is reported, or else the first misused fact" {
  first = each(0..culprits.size)
  as_number = `{"number": {"of": "size", "at_most": 1}}`
  as_word = `{"choice": {"of": "size", "among": ["s"]}}`

  expect with_mistakes(first, as_number, `{"material": ["silk", "tin"]}`, `{"heaviest": "wool"}`)
    == "heading {culprits[first]} names \"silk\", which isn't in \"materials\""
  expect with_mistakes(first, `{"is": "size"}`, as_number, as_word)
    == "heading {culprits[first]} uses \"size\" as a number, but heading 0 uses it as a flag"
}

test "a mistake in a heading or a note is reported before an earlier misused fact" {
  misused =
    `{"code": "1", "title": "", "when": {"is": "a"}, "sets": {"number": {"of": "a", "at_most": 1}}}`
  expect refusal(() => tariff_of(misused + `, {"code": "2", "title": ""}`))
    == `heading 2: it needs "when", "sets" or "other"`
  expect refusal(
    () => tariff_of(
      misused + `, {"code": "2", "title": "", "other": true, "notes": [{"label": "2a"}]}`
    )
  ) == `heading 2: note 2a needs "when" or "sets"`
}
