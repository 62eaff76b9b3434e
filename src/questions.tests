// Hides parts of a product, and answers the library's questions one at a time.
import json
import random { Rng }
import ./classification { Outcome, Question }
import ./classify { classify }
import ./goods { Goods }
import ./helpers { in_short, tariff_of }
import ./input { Invalid }
import ./names { Name }
import ./product { read_product }
import ./tariff { Tariff }
import ./trials { Trial, classified, new_trial }
import ./wording
import ./worlds { Gap, Thing }

// Whether the gap hides the question's answer, or a part of it.
fn hides_answer(gap: Gap, question: Question) -> Bool {
  gap.field() == wording.field(question.missing, "XA") and match question.missing.need {
    :materials => gap.flaw is :no_field(_)
    :shares => gap.flaw is :no_share(_)
    :unlisted(name) | :kind(name, _) => gap.flaw is :vague(_, label, _) and label == "{name}"
    else => true
  }
}

fn code_of(outcome: Outcome) -> Int? {
  if outcome is :code(leaf) { Int(leaf) } else { none }
}

// Counts the questions that were answered in `asked`, by their kind.
fn interview(tree: Tariff, thing: Thing, take gaps: List<Gap>, edit asked: Map<Text, Int>) {
  truth = classified(tree, thing).outcome
  loop {
    goods = thing.json(gaps)
    outcome = classify(tree, Goods(read_product(goods))).outcome
    if outcome is :question(question) {
      parents = question.candidates.map(id => tree.headings[id].parent)
      expect parents.all(parent => parent == parents[0])

      if gaps.find_where(gap => hides_answer(gap, question)) is some(at) {
        _ = gaps.remove(at)
        asked.increment("{question.missing.need}".cut('(').0)
        continue
      }

      // Only a tie can outlast its answer, when the product's ruling is for some other heading.
      expect question.missing.need == :ruling
    }

    expect (code_of(outcome), goods) == (code_of(truth), goods)

    // A set reports one item's trouble, and the full facts may show worse trouble in another. A
    // circle's notes aren't compared, since goods may be caught in more than one.
    if not thing.is_set or outcome is :circular(_) {
      expect (in_short(tree, outcome), goods) == (in_short(tree, truth), goods)
    }

    return
  }
}

fn interview_ten(edit rng: Rng, edit asked: Map<Text, Int>) {
  trial = new_trial(edit rng, hiding: List.filled_by(10, at => F64(at + 1) / 10))
  for sample in trial.samples { interview(trial.tree, sample.thing, sample.gaps, edit asked) }
}

test "each question is for something left out, and the code is the one that the full facts give" {
  set_time_limit(120s)

  var rng = random.new(2), asked = Map<Text, Int>()
  for _ in 0..2500 { interview_ten(edit rng, edit asked) }
  expect asked.values().sum() > 10_000

  // Every kind of question came up.
  expect asked.size == 14 and asked.all((_, count) => count >= 20)
}

test "the same holds for any seed" (seed: u64) {
  var rng = random.new(seed), asked = Map<Text, Int>()
  interview_ten(edit rng, edit asked)
}

test "an unlisted material is asked about just where materials that are left out are" (seed: u64) {
  var rng = random.new(seed)
  Trial { world, tree, samples } = new_trial(edit rng, hiding: [0.2])
  if world.families.is_empty() { return }

  for sample in samples {
    left_out = sample.thing.json(sample.gaps + [Gap { flaw: :no_field(:materials) }])
    unlisted = `{"materials": {"m0": 99, "typo": 1}, ` + left_out[1..]

    var expected = classify(tree, Goods(read_product(left_out))).outcome
    if edit expected is :question(asked)
        and asked.missing.need is :materials
        and asked.missing.path.is_empty() {
      asked.missing.need = :unlisted(Name("typo"))
    }

    expect (classify(tree, Goods(read_product(unlisted))).outcome, unlisted) == (expected, unlisted)
  }
}

test "any option that's offered for a set's essential item is accepted, and decides" (name: Text) {
  tree = tariff_of(
    `
      {"code": "A", "title": "", "when": {"is": "a"}},
      {"code": "B", "title": "", "other": true}
      `,
    [:essential_character],
  )

  set = `{"name": "it", "set": true, "components": [{"facts": {"a": true}, "name": `
    + json.quote(name)
    + `}, {"facts": {"a": false}, "name": `
    + json.quote("not {name}")
    + "}]"

  goods = read_product(set + "}") catch Invalid(_) {
    expect name.is_blank()
    return
  }

  :question(question) = classify(tree, Goods(goods)).outcome else panic("the items compete")
  :essential(options) = question.missing.need else panic("that's the only tie-breaker")
  for option in options {
    answered = read_product(set + `, "essential": [` + json.quote("{option}") + "]}")
    expect classify(tree, Goods(answered)).outcome is :code(_)
  }
}
