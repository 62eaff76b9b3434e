// One country's tree of headings.
import ./actual { Actual, fills_in, is_left_out }
import ./condition { Condition, Truth, meets }
import ./families { Families }
import ./goods { Goods }
import ./names { Name }
import ./product { Amount, Product }

pub type HeadingId = index of Tariff.headings

pub type TieBreaker =
  | most_specific
  | essential_character
  | greatest_weight
  | greatest_value
  | first_in_order
  | last_in_order

// The goods that a heading or a note speaks of. A boxed set has a condition of its own, since
// what's said of an article's material or function doesn't fit a box of several.
pub data Scope { articles: Condition?, sets: Condition? }

pub fn Scope.condition_for(self, goods: Product) -> read Condition? {
  from self

  if goods.is_set { @sets } else { @articles }
}

internal spec fn Scope.includes(self, families: Families, actual: Actual) -> Bool {
  if actual.is_set {
    @sets is some(condition) and meets(families, actual, condition)
  } else {
    @articles is some(condition) and meets(families, actual, condition)
  }
}

internal fn Scope.covers(self, families: Families, goods: Goods) -> Truth {
  claim if result is :unknown(gap) { is_left_out(families, goods, gap) }
  claim every actual: Actual {
    if fills_in(actual, goods) and result is not :unknown(_) {
      @includes(families, actual) == (result is :yes)
    }
  }

  (@condition_for(goods.own) else return :no).judge(families, goods)
}

// What a heading says, apart from its place in the tree.
pub data Terms {
  code: Text,
  title: Text,
  scope: Scope,
  is_other: Bool = false,  // It takes what no heading beside it does.
  specificity: Amount = 0,
}

// Excludes goods from a heading and from everything below it, and may say where they go instead.
pub data Note { label: Text, text: Text, scope: Scope, send_to: HeadingId? }
pub data NoteId { heading: HeadingId, position: Size }

pub data Heading {
  terms: Terms,
  parent: HeadingId?,
  children: List<HeadingId> = [],
  notes: List<Note> = [],
}

pub type Tariff {
  pub readonly country: Text,
  internal readonly country_name: Name,  // This is how a product's `start_at` knows the country.
  pub readonly tie_breakers: List<TieBreaker>,
  pub readonly families: Families,
  pub readonly headings: List<Heading> = [],
  top: List<HeadingId> = [],
  by_code: Map<Text, HeadingId> = Map(),
}
  // The links up and down agree, and a heading comes after its parent, so there's no loop.
  claim every id in @top { Int(id) < @headings.size and @headings[id].parent is none }
  claim every at, heading in @headings {
    every child in heading.children {
      Int(child) < @headings.size and @headings[child].parent is some(parent) and Int(parent) == at
    }
  }
  claim every at, heading in @headings {
    if heading.parent is some(parent) {
      Int(parent) < at and any child in @headings[parent].children { Int(child) == at }
    } else {
      any id in @top { Int(id) == at }
    }
  }

  // A code names one heading, so a leaf's code is never a branch's as well.
  claim @headings.all_distinct(heading => heading.terms.code)

  // The index has the code of each heading, and no other.
  claim every at, heading in @headings {
    @by_code.get(heading.terms.code) is some(id) and Int(id) == at
  }
  claim every code, id in @by_code {
    Int(id) < @headings.size and @headings[id].terms.code == code
  }

  // A note never sends goods out of the tariff.
  claim every heading in @headings {
    every note in heading.notes {
      if note.send_to is some(id) { Int(id) < @headings.size }
    }
  }

// It's a heading of this tariff, and no heading is below it.
pub spec fn Tariff.is_leaf(self, id: HeadingId) -> Bool {
  Int(id) < @headings.size and every heading in @headings { heading.parent != id }
}

pub spec fn Tariff.is_child(self, id: HeadingId, parent: HeadingId?) -> Bool {
  Int(id) < @headings.size and @headings[id].parent == parent
}

pub spec fn Tariff.has_note(self, id: NoteId) -> Bool {
  Int(id.heading) < @headings.size and id.position < @headings[id.heading].notes.size
}

// It's `above` itself, or somewhere below it.
pub spec fn Tariff.is_within(self, id: HeadingId, above: HeadingId) -> Bool {
  decreases Int(id)
  claim if result { Int(above) <= Int(id) }

  if Int(id) >= @headings.size { return false }
  id == above or (@headings[id].parent is some(parent) and @is_within(parent, above))
}

// Only this package builds or changes a tariff, so whatever a caller holds has passed the checks of
// `read_tariff`.
internal fn Tariff.new(
  take country: Text,
  take tie_breakers: List<TieBreaker>,
  take families: Families = Families(),
) -> Tariff {
  Tariff { country_name: Name(country), country, tie_breakers, families }
}

// Adds a heading as the last of its level.
internal fn Tariff.add(edit self, take terms: Terms, parent: HeadingId?) -> HeadingId {
  require if parent is some(above) { Int(above) < @headings.size }
  proved require every heading in @headings { heading.terms.code != terms.code }

  @headings.push(Heading { terms, parent })
  id = HeadingId.at(@headings, @headings.size - 1)
  if parent is some(above) { @headings[above].children.push(id) } else { @top.push(id) }
  @by_code[@headings[id].terms.code] = id
  id
}

internal fn Tariff.add_note(edit self, heading: HeadingId, take note: Note) {
  require if note.send_to is some(id) { Int(id) < @headings.size }

  @headings[heading].notes.push(note)
}

pub fn Tariff.note(self, id: NoteId) -> read Note { @headings[id.heading].notes[id.position] }

pub fn Tariff.terms(self, id: HeadingId) -> read Terms { @headings[id].terms }

// Returns the heading that has exactly this code.
internal fn Tariff.find(self, code: Str) -> HeadingId? {
  claim match result {
    some(id) => Int(id) < @headings.size and @headings[id].terms.code == code
    none => every heading in @headings { heading.terms.code != code }
  }

  @by_code.get(code)
}

// Returns the headings directly under `parent`, or the top ones if it's none.
pub fn Tariff.level(self, parent: HeadingId?) -> [HeadingId] {
  claim every id in result { @is_child(id, parent) }
  claim every id: HeadingId {
    if @is_child(id, parent) { result.has(id) }
  }

  if parent is some(above) { @headings[above].children } else { @top }
}

// Returns the heading and those above it, from the heading up to the top.
pub fn Tariff.lineage(self, heading: HeadingId?) -> List<HeadingId> {
  claim result.first() == heading
  claim every at, id in result { @is_child(id, result.get(at + 1)) }
  claim result.all_distinct(id => id)
  claim if heading is some(low) {
    every id: HeadingId { result.has(id) == @is_within(low, id) }
  }

  var found = List<HeadingId>(), at = heading
  while at is some(id) {
    invariant (found.first() else at) == heading
    invariant every i, below in found { @is_child(below, found.get(i + 1) else at) }
    invariant found.all_distinct(each => each)
      and if at is some(next) {
        every each in found { Int(next) < Int(each) }
      }

    invariant if heading is some(low) {
      every each: HeadingId {
        @is_within(low, each) == (found.has(each) or (at is some(next) and @is_within(next, each)))
      }
    }

    decreases if at is some(next) { Int(next) + 1 } else { 0 }

    found.push(id)
    at = @headings[id].parent
  }

  found
}
