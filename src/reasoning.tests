// What the claims leave to tests: that the steps, the candidates and a circle's notes tell what
// really happened, on random tariffs and products.
import random { Rng }
import ./classification { Classification, Step }
import ./tariff { HeadingId, Tariff }
import ./trials { Sample, Trial, classified, new_trial }
import ./worlds { Thing }

// The headings that were entered since the last note was followed are the code and those above it.
// A start stands for its heading and those above that.
fn check_code(tree: Tariff, found: Classification) -> Bool {
  :code(leaf) = found.outcome else return false
  last_trip = found.steps[found.steps.find_last_where(step => step is :sent(_)) else 0..]
  var entered = List<HeadingId>()
  for step in last_trip {
    if step is :started(id) { entered.extend(tree.lineage(id).reversed()) }
    if step is :entered(id, _) { entered.push(id) }
  }

  expect entered.reversed() == tree.lineage(leaf)
  true
}

// The goods followed just the circle's notes, and came back to where they had first been sent.
fn check_circle(tree: Tariff, found: Classification) -> Bool {
  :circular(notes) = found.outcome else return false
  followed = found.steps.filter_map(step => if step is :sent(id) { some(id) } else { none })
  if followed.is_empty() {
    expect found.steps.any(step => step is :item(_, placed) and placed.outcome == found.outcome)
    return false
  }

  places = followed.map(id => tree.note(id).send_to)
  expect followed.last_items(notes.size) == notes
  expect places[places.size - 1 - notes.size] == places[places.size - 1]
  true
}

// A ruling for any one candidate settles the tie that was asked about.
fn check_tie(tree: Tariff, thing: Thing, found: Classification) -> Bool {
  :question(tie) = found.outcome else return false
  if not tie.missing.path.is_empty() { return false }

  codes = tie.candidates.map(id => Int(id))
  expect tie.missing.need == :ruling and codes.size >= 2
  for code in codes {
    rulings = thing.rulings.filter(each => not codes.has(each)) + [code]
    ruled = classified(tree, Thing { ..thing, rulings })
    expect ruled.outcome != found.outcome
    expect ruled.steps.any(step => step is :ruled(id) and Int(id) == code)
  }

  true
}

fn start_in(found: Classification) -> HeadingId? {
  found.steps.filter_map(step => if step is :started(id) { some(id) } else { none }).first()
}

// The heading that the full facts choose on a question's level was one of its candidates.
fn check_candidates(tree: Tariff, found: Classification, partial: Classification) -> Bool {
  :question(question) = partial.outcome else return false

  // An item has steps of its own, and goods that were sent to a heading have no choice to make.
  if partial.steps.any(step => step is :item(_, placed) and placed.outcome is not :code(_))
      or (question.candidates.size < 2 and partial.steps.any(step => step is :sent(_))) {
    return false
  }

  // Goods haven't got to any level if their start is wrong, or if they're a set of unknown items.
  if question.missing.need is :start(_) {
    expect question.candidates.is_empty() and partial.steps.all(step => step is :item(..))
    return false
  }

  some(first) = question.candidates.first() else {
    expect question.missing.need == :components and partial.steps.is_empty()
    return false
  }

  // On the way to their start there's no choice either, and only a note can raise a question.
  route = tree.lineage(start_in(found))
  if route.has(first) and not partial.steps.any(step => step is :sent(_)) {
    expect question.candidates.size == 1 and question.note?.heading == first
    return false
  }

  var is_first_trip = true
  for step in found.steps {
    chosen = match step {
      :entered(id, :described | :holds(_) | :other) => id
      :sent(note) if replace(edit is_first_trip, false) and not route.has(note.heading) =>
        note.heading
      else => continue
    }

    if tree.headings[chosen].parent == tree.headings[first].parent {
      expect question.candidates.has(chosen)
      return true
    }
  }

  false
}

// Counts the checks that applied in `made`.
fn check_ten(edit rng: Rng, edit made: Map<Text, Int>) {
  Trial { tree, samples, .. } = new_trial(edit rng, hiding: [0.3])
  for Sample { thing, gaps } in samples {
    found = classified(tree, thing)
    if check_code(tree, found) { made.increment("code") }
    if check_circle(tree, found) { made.increment("circle") }
    if check_tie(tree, thing, found) { made.increment("tie") }

    partial = classified(tree, thing, gaps)
    if check_candidates(tree, found, partial) { made.increment("candidates") }
  }
}

test "the steps, a circle's notes and a question's candidates tell what happened" {
  set_time_limit(120s)

  var rng = random.new(3), made = Map<Text, Int>()
  for _ in 0..1250 { check_ten(edit rng, edit made) }
  expect made.size == 4 and made.all((_, count) => count >= 100)
}

test "they do for any seed" (seed: u64) {
  var rng = random.new(seed), made = Map<Text, Int>()
  check_ten(edit rng, edit made)
}
