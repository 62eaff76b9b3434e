// The library's main call, which finds a product's code in one tariff.
import ./classification { Classification, Outcome, Step }
import ./level
import ./product { Product }
import ./tariff { HeadingId, NoteId, Tariff }

// One trip down the tree either settles the matter, or meets a note that sends the goods elsewhere.
type Trip = ended(Outcome) | sent(note: NoteId, destination: HeadingId)

pub fn classify(tree: Tariff, goods: Product) -> Classification {
  var steps = List<Step>()
  outcome = follow_notes(tree, goods, edit steps)
  Classification { outcome, steps }
}

// A trip depends only on where the goods were sent, so a second trip to one place would repeat for
// ever.
fn follow_notes(tree: Tariff, goods: Product, edit steps: List<Step>) -> Outcome {
  var destinations = List<HeadingId>(), notes = List<NoteId>()
  loop {
    match descend(tree, goods, destinations.last(), edit steps) {
      :ended(outcome) => return outcome
      :sent(note, destination) => {
        steps.push(:sent(note))
        notes.push(note)
        if destinations.find(destination) is some(first) { return :circular(notes[first + 1..]) }
        destinations.push(destination)
      }
    }
  }
}

// Goes down from the top, by way of `sent_to` if there is one, so that the notes of the headings
// above it are heard too. A choice is final: goods that match nothing below a heading don't go back
// to try its rivals.
fn descend(tree: Tariff, goods: Product, sent_to: HeadingId?, edit steps: List<Step>) -> Trip {
  var at: HeadingId? = none, route = tree.lineage(sent_to)
  loop {
    below = tree.level(at)
    if at is some(leaf) and below.is_empty() { return :ended(:code(leaf)) }

    move = if route.pop() is some(next) {
      level.direct(tree, goods, next, edit steps)
    } else {
      level.decide(tree, goods, below, edit steps)
    }

    match move {
      :enter(heading) => at = heading
      :send(note, destination) => return :sent(note, destination)
      :ask(question) => return :ended(:question(question))
      :stuck => return :ended(:no_match(at))
    }
  }
}
