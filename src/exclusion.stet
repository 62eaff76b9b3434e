// Finds which of a heading's notes excludes some goods. If several do, the first one counts.
import ./actual { Actual, fills_in, is_left_out }
import ./goods { Goods }
import ./missing { Missing }
import ./tariff { HeadingId, NoteId, Tariff }

pub data OpenNote { note: NoteId, missing: Missing }

// `applies` is the first note that surely excludes the goods, and `open` are those before it that
// may.
pub data Exclusion { applies: NoteId?, open: List<OpenNote> }

// Whether the test holds for some note that may turn out to be the one that counts.
pub fn Exclusion.any_note(self, test: fn(NoteId) -> Bool) -> Bool {
  @open.any(each => test(each.note)) or (@applies is some(note) and test(note))
}

// Every note of the heading is known not to cover the goods.
pub spec fn is_clear(tree: Tariff, goods: Goods, heading: HeadingId) -> Bool {
  Int(heading) < tree.headings.size and every note in tree.headings[heading].notes {
    note.scope.covers(tree.families, goods) is :no
  }
}

pub spec fn is_excluded(tree: Tariff, actual: Actual, heading: HeadingId) -> Bool {
  Int(heading) < tree.headings.size
    and any note in tree.headings[heading].notes { note.scope.includes(tree.families, actual) }
}

// Where the first of the heading's notes that covers the goods sends them.
pub spec fn sends_to(tree: Tariff, actual: Actual, heading: HeadingId) -> HeadingId? {
  claim if result is some(id) {
    is_excluded(tree, actual, heading) and Int(id) < tree.headings.size
  }

  if Int(heading) >= tree.headings.size { return none }
  tree.headings[heading].notes.first_where(
    note => note.scope.includes(tree.families, actual)
  )?.send_to
}

// The note covers the goods however their unknown facts turn out, and no earlier note of its
// heading could send them anywhere else.
pub spec fn is_binding(tree: Tariff, goods: Goods, id: NoteId) -> Bool {
  tree.has_note(id) and every actual: Actual {
    if fills_in(actual, goods) {
      tree.note(id).scope.includes(tree.families, actual)
        and sends_to(tree, actual, id.heading) == tree.note(id).send_to
    }
  }
}

// It's what the heading's notes say about the goods. Whichever note turns out to count, one that
// does the same is in it.
pub spec fn Exclusion.is_of(self, tree: Tariff, goods: Goods, heading: HeadingId) -> Bool {
  (@applies is none and @open.is_empty()) == is_clear(tree, goods, heading)
    and (every each in @open {
      each.note.heading == heading
        and tree.has_note(each.note)
        and is_left_out(tree.families, goods, each.missing)
    })
    and (if @applies is some(id) {
      id.heading == heading
        and tree.has_note(id)
        and if @open.is_empty() { is_binding(tree, goods, id) }
    })
    and every actual: Actual {
      if fills_in(actual, goods) {
        if is_excluded(tree, actual, heading) {
          (@applies is some(id) and tree.note(id).send_to == sends_to(tree, actual, heading))
            or any each in @open {
              tree.note(each.note).send_to == sends_to(tree, actual, heading)
            }
        } else {
          @applies is none
        }
      }
    }
}

pub fn find(tree: Tariff, goods: Goods, heading: HeadingId) -> Exclusion {
  claim result.is_of(tree, goods, heading)

  var open = List<OpenNote>()
  for position, note in tree.headings[heading].notes {
    // Each earlier note that turns out to cover the goods is still open.
    invariant every actual: Actual {
      every at, earlier in tree.headings[heading].notes[..position] {
        if fills_in(actual, goods) and earlier.scope.includes(tree.families, actual) {
          any each in open { each.note == NoteId { heading, position: at } }
        }
      }
    }

    id = NoteId { heading, position }
    match note.scope.covers(tree.families, goods) {
      :no => {}
      :unknown(missing) => open.push(OpenNote { note: id, missing })
      :yes => {
        // Earlier notes don't matter if they would all do what this one does.
        if open.all(each => tree.note(each.note).send_to == note.send_to) { open.clear() }
        return Exclusion { applies: id, open }
      }
    }
  }

  Exclusion { applies: none, open }
}
