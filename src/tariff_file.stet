// Reads a tariff from JSON, in which each heading holds those below it.
import json { Json }
import ./condition { Condition, FactKind, Mention }
import ./families { Families }
import ./input { Invalid }
import ./names { Name }
import ./product { Amount }
import ./tariff { HeadingId, Note, Scope, Tariff, Terms, TieBreaker }

type Code = Text where not it.is_blank(), "can't be blank"
type TopLevel = List<Entry> where not it.is_empty(), "needs at least one heading"

data Document is Json {
  country: Code,
  tie_breakers: List<TieBreaker>,
  materials: Map<Name, List<Name>>?,
  headings: TopLevel,
}

data Entry {
  code: Code,
  title: Text,
  when: Condition?,
  sets: Condition?,
  other: Bool = false,
  specificity: Amount = 0,
  notes: List<NoteEntry> = [],
  children: List<Entry> = [],
}

data NoteEntry { label: Text, text: Text = "", when: Condition?, sets: Condition?, send_to: Code? }

// Somewhere in the file, an entry with no children has this code.
spec fn has_leaf(entries: [Entry], code: Text) -> Bool {
  any entry in entries {
    if entry.children.is_empty() { entry.code == code } else { has_leaf(entry.children, code) }
  }
}

// Each leaf of the tree, from the position `first` on, is a leaf of the file.
spec fn has_leaves_of(tree: Tariff, first: Int, entries: [Entry]) -> Bool {
  every at, heading in tree.headings {
    if at >= first and heading.children.is_empty() { has_leaf(entries, heading.terms.code) }
  }
}

// Fails with `Invalid` unless the whole tariff makes sense.
pub fn read_tariff(source: [u8]) -> Tariff {
  // So a leaf's code is a leaf's in the file too, and never a branch's as well.
  claim if succeeds {
    input.decode<Document>(source) returns document and every id: HeadingId {
      if result.is_leaf(id) { has_leaf(document.headings, result.headings[id].terms.code) }
    }
  }

  document = input.decode<Document>(source)
  families = Families.of(document.materials else Map())
  if document.materials is not none { check_materials(families, document.headings) }

  var tree = Tariff(document.country, document.tie_breakers, families)
  add_headings(edit tree, document.headings, none)

  // A note may name a later heading, so the notes wait until every heading is there.
  add_notes(edit tree, document.headings)
  check_facts(document.headings)
  tree
}

// No product could match a name that isn't listed, so its goods would quietly get another code.
fn check_materials(families: Families, entries: [Entry]) {
  check_mentions(entries, (_, mention) => {
    :material(name) = mention else return none
    if families.lists(name) { return none }
    "names \"{name}\", which isn't in \"materials\""
  })
}

data FactUse { kind: FactKind, code: Text }

// A fact holds one value, so if it were needed as two kinds, each answer would bring back the other
// question.
fn check_facts(entries: [Entry]) {
  var first_uses = Map<Name, FactUse>()
  check_mentions(entries, (entry, mention) => {
    :fact(fact, kind) = mention else return none
    first = first_uses.get_or_insert_by(fact, () => FactUse { kind, code: entry.code })
    if first.kind == kind { return none }
    "uses \"{fact}\" as a {kind}, but heading {first.code} uses it as a {first.kind}"
  })
}

// Fails at the first mention that has a fault, which completes a sentence about its heading or
// note. A heading's own conditions come first, then those of its notes, and then the headings below
// it.
fn check_mentions(entries: [Entry], fault_of: fn(Entry, Mention) -> Text?) {
  for entry in entries {
    entry.check(entry.when, none, fault_of)
    entry.check(entry.sets, none, fault_of)
    for note in entry.notes {
      entry.check(note.when, note.label, fault_of)
      entry.check(note.sets, note.label, fault_of)
    }

    check_mentions(entry.children, fault_of)
  }
}

// `note` is the label of the note that has the condition, unless that's the heading's own.
fn Entry.check(self, condition: Condition?, note: Str?, fault_of: fn(Entry, Mention) -> Text?) {
  (condition else return).each_mention(mention => {
    fault = fault_of(self, mention) else return
    fail @invalid(if note is some(label) { "note {label} {fault}" } else { "it {fault}" })
  })
}

// The headings that were there keep their codes, and one that had children still has.
spec fn is_grown_from(tree: Tariff, before: Tariff) -> Bool {
  tree.headings.size >= before.headings.size and every at, heading in before.headings {
    tree.headings[at].terms.code == heading.terms.code
      and tree.headings[at].children.size >= heading.children.size
  }
}

fn add_headings(edit tree: Tariff, entries: [Entry], parent: HeadingId?) {
  claim if succeeds {
    is_grown_from(tree, old tree) and has_leaves_of(tree, (old tree).headings.size, entries)
  }

  claim if succeeds and parent is some(above) and not entries.is_empty() {
    Int(above) < tree.headings.size and not tree.headings[above].children.is_empty()
  }

  for entry in entries {
    if tree.find(entry.code) is not none { fail entry.invalid("another heading has the same code") }

    id = tree.add(entry.terms(), parent)
    add_headings(edit tree, entry.children, id)
  }
}

fn add_notes(edit tree: Tariff, entries: [Entry]) {
  claim is_grown_from(tree, old tree) and tree.headings.size == (old tree).headings.size

  for entry in entries {
    id = tree.find(entry.code) else panic("every heading has been added")
    for note in entry.notes { tree.add_note(id, entry.resolve(note, tree)) }
    add_notes(edit tree, entry.children)
  }
}

fn Entry.resolve(self, note: NoteEntry, tree: Tariff) -> Note {
  if note.when is none and note.sets is none {
    fail @invalid("note {note.label} needs \"when\" or \"sets\"")
  }

  var send_to: HeadingId? = none
  if note.send_to is some(code) {
    send_to = tree.find(code)
      else fail @invalid("note {note.label} sends goods to {code}, which isn't in the tariff")
  }

  Note {
    label: note.label,
    text: note.text,
    scope: Scope { articles: note.when, sets: note.sets },
    send_to,
  }
}

fn Entry.terms(self) -> Terms {
  if @other and @when is not none { fail @invalid(`it can't have both "when" and "other"`) }

  // Such a heading would match nothing, and its goods would quietly get another code.
  if not @other and @when is none and @sets is none {
    fail @invalid(`it needs "when", "sets" or "other"`)
  }

  scope = Scope { articles: @when, sets: @sets }
  Terms { code: @code, title: @title, scope, is_other: @other, specificity: @specificity }
}

fn Entry.invalid(self, reason: Str) -> Invalid { Invalid { place: "heading {@code}", reason } }
