// A name is the same however its letters are cased, in English or in Turkish.
import random { Rng }
import server/scenarios
import ./command { run_on }
import ./product { read_product }
import ./report
import ./tariff_file { read_tariff }
import ./trials { Trial, new_trial }

// Each is a different letter. Those with an accent on an i are there because a Turkish capital puts
// a dot under that accent.
const letters: List<Text> = ["i", "î", "í", "ị", "j", "z", "ż", "s", "ş", "u", "ü", "ğ"]

fn new_word(edit rng: Rng) -> Text {
  var word = ""
  for _ in 0..=rng.below(4) { word += letters[rng.below(letters.size)] }
  word
}

// Writes each i with or without its dot, and then the word in one of the ways that people type it.
fn respelled(edit rng: Rng, word: Str) -> Text {
  var small = ""
  for c in unicode.nfd(word).chars {
    small.push_char(if c == 'i' and rng.chance(0.5) { 'ı' } else { c })
  }

  turkish = unicode.upper(small.replace("i", "İ"))
  ways = [small, unicode.upper(small), turkish, unicode.lower(turkish)]
  spelling = ways[rng.below(ways.size)]
  if rng.chance(0.5) { unicode.nfc(spelling) } else { spelling }
}

test "two spellings are one name just if they're one word, which is how it's shown" (seed: u64) {
  var rng = random.new(seed)
  for _ in 0..50 {
    word = new_word(edit rng)
    other = new_word(edit rng)
    name = Name(respelled(edit rng, word))
    expect "{name}" == word
    expect (name == Name(respelled(edit rng, other))) == (word == other)
  }
}

// Puts a spelling of `word` before each material, function, fact, word, item and country.
fn renamed(edit rng: Rng, source: Str, word: Str) -> Text {
  var pieces = List<Text>()
  for piece in source.split('"') {
    is_name = piece is "XA" | "size" | "colour"
      or piece.starts_with("it.")
      or (piece.size == 2 and piece[0].is_letter() and piece[1].is_digit())
    pieces.push(if is_name { respelled(edit rng, word) + piece } else { piece })
  }

  pieces.join("\"")
}

test "a name and its capitals give the same code, wherever the name is" (seed: u64) {
  var rng = random.new(seed)
  Trial { world, tree, samples } = new_trial(edit rng)
  word = new_word(edit rng)
  respelled_tree = read_tariff(renamed(edit rng, world.json(), word))
  for sample in samples {
    goods = sample.json()
    expected = report.answer(tree, read_product(goods))
    found = report.answer(respelled_tree, read_product(renamed(edit rng, goods, word)))
    expect (found.status, found.code) == (expected.status, expected.code)
  }
}

test "a Turkish capital is the same name as its small letter" with scenarios {
  tariff = `
    {"country": "Türkiye", "tie_breakers": ["first_in_order"], "headings": [
      {"code": "50", "title": "Silk", "when": {"material": ["ipek"]}},
      {"code": "62", "title": "Women's", "when": {"choice": {"of": "kim", "among": ["kadın"]}}},
      {"code": "99", "title": "Other", "other": true}]}
    `

  scarf = `{"name": "scarf", "materials": {"İpek": 100}, "facts": {"kim": "erkek"}}`
  coat = `{"name": "coat", "materials": {"yün": 100}, "facts": {"KİM": "KADIN"}}`
  shawl = `
    {"name": "shawl", "materials": {"yün": 100}, "facts": {"kim": "erkek"},
     "start_at": {"TÜRKİYE": "50"}}
    `

  result = run_on([scarf, coat, shawl], tariff)
  expect result.exit_code == 0
  expect result.stdout.lines() == [
    `scarf in Türkiye: 50 "Silk"`,
    `  - 50 "Silk" describes it: it contains ipek`,
    `coat in Türkiye: 62 "Women's"`,
    `  - 62 "Women's" describes it: kim is kadin`,
    `shawl in Türkiye: 50 "Silk"`,
    `  - Starts at 50 "Silk", as the product says`,
  ]
}
