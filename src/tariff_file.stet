// Reads a tariff from JSON, in which each heading holds those below it.
import json { Json }
import ./condition { Condition }
import ./input { Invalid }
import ./product { Amount }
import ./tariff { HeadingId, Note, Scope, Tariff, Terms, TieBreaker }

type Code = Text where not it.is_blank(), "can't be blank"
type TopLevel = List<Entry> where not it.is_empty(), "needs at least one heading"

data Document is Json { country: Code, tie_breakers: List<TieBreaker>, headings: TopLevel }

data Entry {
  code: Code,
  title: Text,
  when: Condition?,
  sets: Condition?,
  other: Bool = false,
  specificity: Amount = 0,
  notes: List<NoteEntry> = [],
  children: List<Entry> = [],
}

data NoteEntry { label: Text, text: Text = "", when: Condition?, sets: Condition?, send_to: Code? }

type Codes = Map<Text, HeadingId>

// Fails with `Invalid` unless the whole tariff makes sense.
pub fn read_tariff(source: [u8]) -> Tariff {
  document = input.decode<Document>(source)
  var tree = Tariff(document.country, document.tie_breakers), codes = Codes()
  add_headings(edit tree, edit codes, document.headings, none)

  // A note may name a later heading, so the notes wait until every heading is there.
  add_notes(edit tree, codes, document.headings)
  tree
}

fn add_headings(edit tree: Tariff, edit codes: Codes, entries: [Entry], parent: HeadingId?) {
  for entry in entries {
    if codes.has(entry.code) { fail entry.invalid("another heading has the same code") }

    id = tree.add(entry.terms(), parent)
    codes[entry.code] = id
    add_headings(edit tree, edit codes, entry.children, id)
  }
}

fn add_notes(edit tree: Tariff, codes: Codes, entries: [Entry]) {
  for entry in entries {
    id = codes.get(entry.code) else panic("every heading has been added")
    for note in entry.notes { tree.add_note(id, entry.resolve(note, codes)) }
    add_notes(edit tree, codes, entry.children)
  }
}

fn Entry.resolve(self, note: NoteEntry, codes: Codes) -> Note {
  if note.when is none and note.sets is none {
    fail @invalid("note {note.label} needs \"when\" or \"sets\"")
  }

  var send_to: HeadingId? = none
  if note.send_to is some(code) {
    send_to = codes.get(code)
      else fail @invalid("note {note.label} sends goods to {code}, which isn't in the tariff")
  }

  Note {
    label: note.label,
    text: note.text,
    scope: Scope { articles: note.when, sets: note.sets },
    send_to,
  }
}

fn Entry.terms(self) -> Terms {
  if @other and @when is not none { fail @invalid(`it can't have both "when" and "other"`) }

  // Such a heading would match nothing, and its goods would quietly get another code.
  if not @other and @when is none and @sets is none {
    fail @invalid(`it needs "when", "sets" or "other"`)
  }

  scope = Scope { articles: @when, sets: @sets }
  Terms { code: @code, title: @title, scope, is_other: @other, specificity: @specificity }
}

fn Entry.invalid(self, reason: Str) -> Invalid { Invalid { place: "heading {@code}", reason } }
