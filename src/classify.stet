// The library's main call, which finds a product's code in one tariff.
import ./actual { fills_in, is_left_out }
import ./classification { Classification, Outcome, Question, Step }
import ./exclusion { is_binding, is_clear, is_excluded }
import ./level { sends }
import ./missing { Missing }
import ./product { Product }
import ./survey { Contents }
import ./tariff { HeadingId, NoteId, Tariff }

// One trip down the tree either settles the matter, or meets a note that sends the goods elsewhere.
type Trip = ended(Outcome) | sent(note: NoteId, destination: HeadingId)

// No note of the heading, or of any heading above it, covers the goods or might cover them.
pub spec fn is_allowed(tree: Tariff, goods: Product, heading: HeadingId) -> Bool {
  every above: HeadingId {
    if tree.is_within(heading, above) { is_clear(tree, goods, above) }
  }
}

// Goods that are sent to `destination` pass the headings above it, and go on to those below it.
spec fn is_on_the_way(tree: Tariff, destination: HeadingId?, heading: HeadingId) -> Bool {
  destination is some(id) and (tree.is_within(id, heading) or tree.is_within(heading, id))
}

spec fn leads_to(tree: Tariff, note: NoteId, next: NoteId) -> Bool {
  tree.has_note(note) and is_on_the_way(tree, tree.note(note).send_to, next.heading)
}

// Each note covers the goods and leads to the next.
spec fn is_chain(tree: Tariff, goods: Product, notes: [NoteId]) -> Bool {
  (every note in notes { is_binding(tree, goods, note) })
    and every at in 1..notes.size { leads_to(tree, notes[at - 1], notes[at]) }
}

// The notes are a chain whose last leads to its first, for the goods or for one of a set's items.
pub spec fn is_circle(tree: Tariff, goods: Product, notes: [NoteId]) -> Bool {
  (notes.size > 0
      and is_chain(tree, goods, notes)
      and leads_to(tree, notes[notes.size - 1], notes[0]))
    or (goods.is_set
      and goods.components is some(items)
      and any item in items { is_circle(tree, item, notes) })
}

pub fn classify(tree: Tariff, goods: Product) -> Classification {
  claim terminates
  claim if result.outcome is :code(id) { tree.is_leaf(id) and is_allowed(tree, goods, id) }

  // The same, by what the notes mean and not by how the code judges them.
  claim if result.outcome is :code(id) {
    every actual: Product {
      every above: HeadingId {
        if fills_in(actual, goods) and tree.is_within(id, above) {
          not is_excluded(tree, actual, above)
        }
      }
    }
  }

  claim if result.outcome is :circular(notes) { is_circle(tree, goods, notes) }
  claim if result.outcome is :question(question) { is_left_out(goods, question.missing) }

  var steps = List<Step>(), contents = Contents()
  if goods.is_set and place_items(tree, goods, edit contents, edit steps) is some(obstacle) {
    return Classification { outcome: obstacle, steps }
  }

  outcome = follow_notes(tree, goods, contents, edit steps)
  Classification { outcome, steps }
}

// Classifies each item of a set by itself. If some item has no code, neither has the set, and this
// returns why. A question comes last, since its answer wouldn't mend a circle or a dead end.
fn place_items(
  tree: Tariff,
  set: Product,
  edit contents: Contents,
  edit steps: List<Step>,
) -> Outcome? {
  claim result is not some(:code(_))
  claim if result is some(:circular(notes)) and set.is_set { is_circle(tree, set, notes) }
  claim if result is some(:question(question)) { is_left_out(set, question.missing) }

  items = set.components else {
    missing = Missing { need: :components, subject: set.name }
    return :question(Question { missing, note: none, candidates: [] })
  }

  var circle: Outcome? = none, dead_end: Outcome? = none, asked: Outcome? = none
  for position, item in items {
    placed = classify(tree, item)
    match placed.outcome {
      :code(leaf) => for id in tree.lineage(leaf) { contents.get_or_insert(id, []).push(position) }
      :circular(_) => if circle is none { circle = placed.outcome }
      :no_match(_) => if dead_end is none { dead_end = placed.outcome }
      :question(question) => if asked is none {
        missing = question.missing.behind(:component(position))
        asked = :question(Question { ..question, missing })
      }
    }

    steps.push(:item(position, placed))
  }

  circle else dead_end else asked
}

// A trip depends only on where the goods were sent, so a second trip to one place would repeat for
// ever.
fn follow_notes(
  tree: Tariff,
  goods: Product,
  contents: Contents,
  edit steps: List<Step>,
) -> Outcome {
  claim if result is :code(id) { tree.is_leaf(id) and is_allowed(tree, goods, id) }
  claim if result is :circular(notes) { is_circle(tree, goods, notes) }
  claim if result is :question(question) { is_left_out(goods, question.missing) }

  var destinations = List<HeadingId>(), notes = List<NoteId>()
  loop {
    // Each trip has a new destination, and there are only so many headings.
    invariant destinations.all_distinct(id => Int(id))
    invariant notes.size == destinations.size and is_chain(tree, goods, notes)
    invariant every at, note in notes { tree.note(note).send_to == destinations[at] }
    decreases tree.headings.size - destinations.size

    match descend(tree, goods, contents, destinations.last(), edit steps) {
      :ended(outcome) => return outcome
      :sent(note, destination) => {
        steps.push(:sent(note))
        notes.push(note)
        if destinations.find(destination) is some(first) { return :circular(notes[first + 1..]) }
        destinations.push(destination)
        proof pigeonhole_in_range(destinations, id => Int(id), 0, tree.headings.size)
      }
    }
  }
}

// Goes down from the top, by way of `sent_to` if there is one, so that the notes of the headings
// above it are heard too. A choice is final: goods that match nothing below a heading don't go back
// to try its rivals.
fn descend(
  tree: Tariff,
  goods: Product,
  contents: Contents,
  sent_to: HeadingId?,
  edit steps: List<Step>,
) -> Trip {
  claim if result is :sent(_, destination) { Int(destination) < tree.headings.size }
  claim if result is :sent(note, destination) {
    sends(tree, goods, note, destination)
      and (sent_to is none or is_on_the_way(tree, sent_to, note.heading))
  }

  claim result is not :ended(:circular(_))
  claim if result is :ended(:question(question)) { is_left_out(goods, question.missing) }
  claim if result is :ended(:code(id)) { tree.is_leaf(id) and is_allowed(tree, goods, id) }

  var at: HeadingId? = none, route = tree.lineage(sent_to)
  loop {
    invariant if at is some(id) { Int(id) < tree.headings.size and is_allowed(tree, goods, id) }
    invariant every i, id in route { tree.is_child(id, route.get(i + 1) else at) }
    invariant if sent_to is some(goal) {
      (every id in route { tree.is_within(goal, id) })
        and if route.is_empty() {
          at is some(id) and tree.is_within(id, goal)
        } else {
          route[0] == goal
        }
    }

    decreases tree.headings.size - if at is some(id) { Int(id) + 1 } else { 0 }

    if at is some(leaf) and tree.level(leaf).is_empty() { return :ended(:code(leaf)) }

    move = if route.pop() is some(next) {
      level.direct(tree, goods, next, edit steps)
    } else {
      level.decide(tree, goods, contents, at, edit steps)
    }

    match move {
      :enter(heading) => at = heading
      :send(note, destination) => return :sent(note, destination)
      :ask(question) => return :ended(:question(question))
      :stuck => return :ended(:no_match(at))
    }
  }
}
