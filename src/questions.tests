// Hides parts of a product, and answers the library's questions one at a time.
import random { Rng }
import ./classification { Outcome, Question }
import ./classify { classify }
import ./product { read_product }
import ./tariff { Tariff }
import ./tariff_file { read_tariff }
import ./wording
import ./worlds { Thing, new_thing, new_world }

// Returns a path in `hidden` that hides the answer, or a part of it.
fn path_of(question: Question, hidden: Set<Text>) -> Text? {
  field = wording.field(question.missing, "XA")
  if question.missing.need is :shares {
    return hidden.keys().first_where(path => path.starts_with(field.replace("materials", "shares")))
  }

  path = field.trim_suffix(".XA")
  if hidden.has(path) { path } else { none }
}

fn code_of(outcome: Outcome) -> Int? {
  if outcome is :code(leaf) { Int(leaf) } else { none }
}

// Returns the number of questions that were answered.
fn interview(tree: Tariff, thing: Thing, take hidden: Set<Text>) -> Int {
  truth = code_of(classify(tree, read_product(thing.json())).outcome)
  var answered = 0
  loop {
    outcome = classify(tree, read_product(thing.json(hidden))).outcome
    if outcome is :question(question) {
      parents = question.candidates.map(id => tree.headings[id].parent)
      expect parents.all(parent => parent == parents[0])

      if path_of(question, hidden) is some(path) {
        _ = hidden.swap_remove(path)
        answered += 1
        continue
      }

      // Only a tie can outlast its answer, when the product's ruling is for some other heading.
      expect question.missing.need == :ruling
    }

    expect (code_of(outcome), thing.json(hidden)) == (truth, thing.json(hidden))
    return answered
  }
}

fn interview_ten(edit rng: Rng) -> Int {
  world = new_world(edit rng)
  tree = read_tariff(world.json())
  var answered = 0
  for round in 0..10 {
    thing = new_thing(edit rng, world)
    var hidden = Set<Text>()
    thing.hide(edit rng, F64(round + 1) / 10, edit hidden)
    answered += interview(tree, thing, hidden)
  }

  answered
}

test "each question is for something left out, and the code is the one that the full facts give" {
  var rng = random.new(2), answered = 0
  for _ in 0..1000 { answered += interview_ten(edit rng) }
  expect answered > 10_000
}
