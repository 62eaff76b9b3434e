// Finds which of a heading's notes excludes some goods. If several do, the first one counts.
import ./missing { Missing }
import ./product { Product }
import ./tariff { HeadingId, NoteId, Tariff }

pub data OpenNote { note: NoteId, missing: Missing }

// `applies` is the first note that surely excludes the goods, and `open` are those before it that
// may.
pub data Exclusion { applies: NoteId?, open: List<OpenNote> }

// Every note of the heading is known not to cover the goods.
pub spec fn is_clear(tree: Tariff, goods: Product, heading: HeadingId) -> Bool {
  Int(heading) < tree.headings.size
    and every note in tree.headings[heading].notes { note.scope.covers(goods) is :no }
}

pub fn find(tree: Tariff, goods: Product, heading: HeadingId) -> Exclusion {
  claim (result.applies is none and result.open.is_empty()) == is_clear(tree, goods, heading)

  var open = List<OpenNote>()
  for position, note in tree.headings[heading].notes {
    id = NoteId { heading, position }
    match note.scope.covers(goods) {
      :no => {}
      :unknown(missing) => open.push(OpenNote { note: id, missing })
      :yes => {
        // Earlier notes don't matter if they would all do what this one does.
        if open.all(each => tree.note(each.note).send_to == note.send_to) { open.clear() }
        return Exclusion { applies: id, open }
      }
    }
  }

  Exclusion { applies: none, open }
}
