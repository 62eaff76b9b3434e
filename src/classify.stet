// The library's main call, which finds a product's code in one tariff.
import ./actual { Actual, count_of, fills_in, inside, is_left_out }
import ./classification { Classification, Outcome, Question, Step }
import ./exclusion { is_binding, is_clear, is_excluded, sends_to }
import ./fate {
  Ending, Group, case_is_complete, circling_has_no_end, code_of, has_own_codes, is_circling,
  is_dead_end, must_end, note_is_followed, obstacle, same_fate, names_start, starts_at,
  goes_through, shortcut_ends_alike,
}
import ./goods { Goods }
import ./level { sends }
import ./missing { Missing, lacks }
import ./offer
import ./product { Product }
import ./rules { Case, is_rival, items_under, names_something }
import ./start { find_start, is_start, is_wrong_start }
import ./survey { Contents, is_possible, lists_items }
import ./tariff { HeadingId, NoteId, Tariff }

part proofs/classify

// Where a trip down the tree sets out from: where the goods start, which is none for the top, or
// where a note has sent them.
type Origin = start(HeadingId?) | sent_to(HeadingId)

fn Origin.heading(self) -> HeadingId? {
  match self {
    :start(heading) => heading
    :sent_to(heading) => heading
  }
}

// One trip down the tree either settles the matter, or meets a note that sends the goods elsewhere.
type Trip = ended(Outcome) | sent(note: NoteId, destination: HeadingId)

// No note of the heading, or of any heading above it, covers the goods or might cover them.
pub spec fn is_allowed(tree: Tariff, goods: Goods, heading: HeadingId) -> Bool {
  every above: HeadingId {
    if tree.is_within(heading, above) { is_clear(tree, goods, above) }
  }
}

// Goods that are sent to `destination` pass the headings above it, and go on to those below it.
spec fn is_on_the_way(tree: Tariff, destination: HeadingId?, heading: HeadingId) -> Bool {
  destination is some(id) and (tree.is_within(id, heading) or tree.is_within(heading, id))
}

spec fn leads_to(tree: Tariff, note: NoteId, next: NoteId) -> Bool {
  tree.has_note(note) and is_on_the_way(tree, tree.note(note).send_to, next.heading)
}

// Each note covers the goods and leads to the next.
spec fn is_chain(tree: Tariff, goods: Goods, notes: [NoteId]) -> Bool {
  (every note in notes { is_binding(tree, goods, note) })
    and every at in 1..notes.size { leads_to(tree, notes[at - 1], notes[at]) }
}

// The notes are a chain whose last leads to its first, for the goods or for one of a set's items.
pub spec fn is_circle(tree: Tariff, goods: Goods, notes: [NoteId]) -> Bool {
  decreases count_of(goods.own.components)

  (notes.size > 0
      and is_chain(tree, goods, notes)
      and leads_to(tree, notes[notes.size - 1], notes[0]))
    or (goods.own.is_set
      and goods.own.components is some(items)
      and any item in items { is_circle(tree, goods.component(item), notes) })
}

// A code or a dead end is the one that the rules give, however the unknown facts turn out.
pub spec fn is_right(tree: Tariff, goods: Goods, outcome: Outcome) -> Bool {
  every actual: Actual {
    if fills_in(actual, goods) {
      (if outcome is :code(leaf) { code_of(tree, actual) == leaf })
        and if outcome is :no_match(under) { is_dead_end(tree, actual, under) }
    }
  }
}

pub spec fn is_worth_asking(tree: Tariff, goods: Goods, gap: Missing) -> Bool {
  is_left_out(tree.families, goods, gap) or is_wrong_start(tree, goods.own, gap.path, gap.need)
}

pub fn classify(tree: Tariff, goods: Goods) -> Classification {
  decreases (count_of(goods.own.components), 1)
  claim terminates
  claim is_right(tree, goods, result.outcome)
  claim if result.outcome is :code(id) { tree.is_leaf(id) and is_allowed(tree, goods, id) }

  // The same, by what the notes mean and not by how the code judges them.
  claim if result.outcome is :code(id) {
    every actual: Actual {
      every above: HeadingId {
        if fills_in(actual, goods) and tree.is_within(id, above) {
          not is_excluded(tree, actual, above)
        }
      }
    }
  }

  // A slip in `essential` never hands the code to the next tie-breaker.
  claim if result.outcome is :code(_) and goods.own.essential is some(names) {
    every name in names { names_something(goods.own, name) }
  }

  claim if result.outcome is :circular(notes) { is_circle(tree, goods, notes) }
  claim if result.outcome is :question(question) { is_worth_asking(tree, goods, question.missing) }

  var steps = List<Step>(), contents = Contents()
  if goods.own.is_set and place_items(tree, goods, edit contents, edit steps) is some(trouble) {
    return Classification { outcome: trouble, steps }
  }

  start = find_start(tree, goods, contents, edit steps) catch missing {
    return Classification { outcome: asking(missing), steps }
  }

  outcome = follow_notes(tree, goods, contents, start, edit steps)
  proof items_come_first(tree, goods, contents, start, outcome)
  proof essential_is_given(goods.own)
  Classification { outcome, steps }
}

// Goods that haven't got to any level have no candidates.
fn asking(take missing: Missing) -> Outcome {
  :question(Question { missing, note: none, candidates: [] })
}

// Circular notes never produce a code, nor do notes that would be circular if the unknown facts
// turned out a certain way. The circle is reported, or else a question comes first.
pub proof fn circles_give_no_code(tree: Tariff, goods: Goods, case: Case, among: Group) {
  require case.is_of(goods), has_own_codes(tree, case), is_circling(tree, case, among)
  claim if classify(tree, goods) returns found {
    found.outcome is not :code(_)
      and (goods.own.is_set or found.outcome is :circular(_) | :question(_))
  }

  circling_has_no_end(tree, case, among)
}

// Goods that start at a heading which they would have gone down through anyway never get a code
// other than the one that the rules give them from the top.
pub proof fn shortcut_keeps_the_code(
  tree: Tariff,
  goods: Goods,
  case: Case,
  start: HeadingId,
  code: HeadingId,
) {
  require case.is_of(goods), has_own_codes(tree, case), names_start(tree, case.goods, start)
  require goes_through(tree, case, start), must_end(tree, case, none, :code(code))
  claim if classify(tree, goods) returns found {
    (if found.outcome is :code(leaf) { leaf == code })
      and (goods.own.is_set or found.outcome is not :no_match(_))
  }

  shortcut_ends_alike(tree, case, start, code)
}

// Classifies each item of a set by itself. If some item has no code, neither has the set, and this
// returns why. A question comes last, since its answer wouldn't mend a circle or a dead end.
fn place_items(
  tree: Tariff,
  set: Goods,
  edit contents: Contents,
  edit steps: List<Step>,
) -> Outcome? {
  proved require set.own.is_set and contents.is_empty()
  decreases (count_of(set.own.components), 0)

  claim if result is some(outcome) {
    is_right(tree, set, outcome)
  } else {
    are_placed(tree, set, contents)
  }

  claim result is not some(:code(_))
  claim if result is some(:circular(notes)) { is_circle(tree, set, notes) }
  claim if result is some(:question(question)) { is_worth_asking(tree, set, question.missing) }

  items = set.own.components else return asking(lacks(set, :components))
  var circle: Outcome? = none, dead_end: Outcome? = none, asked: Outcome? = none
  spec var codes = Group { headings: [] }
  for position, item in items {
    // An item that no heading takes is a dead end for the whole set.
    invariant if dead_end is some(outcome) {
      outcome is :no_match(_) and is_right(tree, set, outcome)
    }

    invariant if circle is none and dead_end is none and asked is none {
      have_codes(tree, set, items[..position], codes)
        and lists_items(tree, contents, codes.headings)
    }

    placed = classify(tree, set.component(item))
    match placed.outcome {
      :code(leaf) => {
        spec before = contents
        add_item(tree, edit contents, position, leaf)
        proof one_more_item(tree, before, contents, codes.headings, position, leaf)
        spec codes = Group { headings: codes.headings + [leaf] }
      }
      :circular(_) => if circle is none { circle = placed.outcome }
      :no_match(_) => if dead_end is none {
        proof item_is_stuck(tree, set, position, item, placed.outcome)
        dead_end = placed.outcome
      }
      :question(question) => if asked is none {
        missing = question.missing.behind_component(position, item)
        asked = :question(Question { ..question, missing })
      }
    }

    steps.push(:item(position, placed))
  }

  circle else dead_end else asked
}

// Lists an item under its own code, and under each heading above that.
fn add_item(tree: Tariff, edit contents: Contents, position: Int, leaf: HeadingId) {
  claim is_added(tree, old contents, contents, position, leaf)

  lineage = tree.lineage(leaf)
  for at, id in lineage {
    invariant every each: HeadingId {
      if lineage[..at].has(each) {
        contents.get(each) is some(items)
          and items == ((old contents).get(each) else []) + [position]
      } else {
        contents.get(each) == (old contents).get(each)
      }
    }

    contents.get_or_insert(id, []).push(position)
  }
}

// A trip depends only on where the goods were sent, so a second trip to one place would repeat for
// ever.
fn follow_notes(
  tree: Tariff,
  goods: Goods,
  contents: Contents,
  start: HeadingId?,
  edit steps: List<Step>,
) -> Outcome {
  claim if result is :code(id) { tree.is_leaf(id) and is_allowed(tree, goods, id) }
  claim if result is :circular(notes) { is_circle(tree, goods, notes) }
  claim if result is :question(question) { is_left_out(tree.families, goods, question.missing) }

  claim is_right_from(tree, goods, contents, start, result)

  var destinations = List<HeadingId>(), notes = List<NoteId>(), trips = Map<HeadingId, Size>()
  loop {
    // Each trip has a new destination, and there are only so many headings.
    invariant destinations.all_distinct(id => Int(id))
    invariant (every id in destinations { trips.has(id) })
      and every id, at in trips { destinations.get(at) == id }
    invariant leads_alike(tree, goods, contents, start, destinations.last() else start)
    invariant notes.size == destinations.size and is_chain(tree, goods, notes)
    invariant every at, note in notes { tree.note(note).send_to == destinations[at] }
    decreases tree.headings.size - destinations.size

    origin: Origin = if destinations.last() is some(id) { :sent_to(id) } else { :start(start) }
    match descend(tree, goods, contents, origin, edit steps) {
      :ended(outcome) => return outcome
      :sent(note, destination) => {
        steps.push(:sent(note))
        notes.push(note)
        if trips.get(destination) is some(first) { return :circular(notes[first + 1..]) }
        trips[destination] = destinations.size
        destinations.push(destination)
        proof pigeonhole_in_range(destinations, id => Int(id), 0, tree.headings.size)
      }
    }
  }
}

// Goes down from the top by way of the origin, so that the notes of the headings above it are heard
// too. A choice is final: goods that match nothing below a heading don't go back to try its rivals.
fn descend(
  tree: Tariff,
  goods: Goods,
  contents: Contents,
  origin: Origin,
  edit steps: List<Step>,
) -> Trip {
  spec via = origin.heading()

  claim if result is :sent(_, destination) { Int(destination) < tree.headings.size }
  claim if result is :sent(note, destination) {
    sends(tree, goods, note, destination)
      and (via is none or is_on_the_way(tree, via, note.heading))
  }

  claim result is not :ended(:circular(_))
  claim if result is :ended(:question(question)) {
    is_left_out(tree.families, goods, question.missing)
  }

  claim if result is :ended(:code(id)) { tree.is_leaf(id) and is_allowed(tree, goods, id) }

  claim match result {
    :ended(outcome) => is_right_from(tree, goods, contents, via, outcome)
    :sent(_, destination) => leads_alike(tree, goods, contents, via, destination)
  }

  var at: HeadingId? = none, route = tree.lineage(origin.heading())
  loop {
    invariant if at is some(id) { Int(id) < tree.headings.size and is_allowed(tree, goods, id) }
    invariant every i, id in route { tree.is_child(id, route.get(i + 1) else at) }
    invariant if via is some(goal) {
      (every id in route { tree.is_within(goal, id) })
        and if route.is_empty() {
          at is some(id) and tree.is_within(id, goal)
        } else {
          route[0] == goal
        }
    }

    invariant is_passed(tree, goods, at)
    invariant if route.is_empty() { leads_alike(tree, goods, contents, via, at) }
    decreases tree.headings.size - if at is some(id) { Int(id) + 1 } else { 0 }

    if at is some(leaf) and tree.level(leaf).is_empty() {
      proof leaf_is_the_code(tree, goods, contents, leaf)
      return :ended(:code(leaf))
    }

    move = if route.pop() is some(next) {
      proof notes_above_are_heard(tree, goods, at, next, via)
      heard = level.direct(tree, goods, next, edit steps)

      // The one step that a start has stands for its whole route.
      if origin is :sent_to(_) and heard is :enter(_) { steps.push(:entered(next, :sent)) }
      heard
    } else {
      proof no_rival_is_a_dead_end(tree, goods, at)
      level.decide(tree, goods, contents, at, edit steps)
    }

    match move {
      :enter(heading) => at = heading
      :send(note, destination) => return :sent(note, destination)
      :ask(question) => return :ended(:question(offer.with_every_word(tree, goods, question)))
      :stuck => return :ended(:no_match(at))
    }
  }
}
