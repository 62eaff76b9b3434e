// Reads a tariff from JSON, in which each heading holds those below it.
import json { Json }
import ./condition { Condition }
import ./input { Invalid }
import ./names { Name }
import ./product { Amount }
import ./tariff { HeadingId, Tariff, Terms, TieBreaker }

type Code = Text where not it.is_blank(), "can't be blank"
type TopLevel = List<Entry> where not it.is_empty(), "needs at least one heading"

data Document is Json { country: Name, tie_breakers: List<TieBreaker>, headings: TopLevel }

data Entry {
  code: Code,
  title: Text,
  when: Condition?,
  other: Bool = false,
  specificity: Amount = 0,
  children: List<Entry> = [],
}

// Fails with `Invalid` unless the whole tariff makes sense.
pub fn read_tariff(source: [u8]) -> Tariff {
  document = input.decode<Document>(source)
  var codes = Set<Text>()
  collect_codes(document.headings, edit codes)

  var tree = Tariff(document.country, document.tie_breakers)
  add_level(edit tree, document.headings, none)
  tree
}

fn collect_codes(entries: [Entry], edit codes: Set<Text>) {
  for entry in entries {
    if not codes.add(entry.code) { fail entry.invalid("another heading has the same code") }
    collect_codes(entry.children, edit codes)
  }
}

fn add_level(edit tree: Tariff, entries: [Entry], parent: HeadingId?) {
  for entry in entries {
    id = tree.add(entry.terms(), parent)
    add_level(edit tree, entry.children, id)
  }
}

fn Entry.terms(self) -> Terms {
  if @other and @when is not none { fail @invalid(`it can't have both "when" and "other"`) }

  // Such a heading would match nothing, and its goods would quietly get another code.
  if not @other and @when is none { fail @invalid(`it needs "when" or "other"`) }

  Terms { code: @code, title: @title, when: @when, is_other: @other, specificity: @specificity }
}

fn Entry.invalid(self, reason: Str) -> Invalid { Invalid { place: "heading {@code}", reason } }
