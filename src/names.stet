// The names that a tariff and a product use for the same material, function or fact.
import unicode

// The two are written by different people, so "Cotton" and " cotton" are the same name. Otherwise
// a capital letter would quietly put a shirt under "Other".
pub type Name { key: Text }
pub Name is Equal

pub fn Name.new(spelling: Str) -> Name { Name { key: with_one_i(unicode.name_key(spelling)) } }

const dot_above = '\u{307}'

// The capital I is that of i in English and of ı in Turkish, where that of i is İ. So all four are
// one letter. In a key, İ has become an i and a separate dot, which may follow another accent.
fn with_one_i(take key: Text) -> Text {
  if key.is_ascii() or not key.chars.any(c => c == 'ı' or c == dot_above) { return key }

  var plain = "", is_on_i = false
  for c in unicode.nfd(key.replace("ı", "i")).chars {
    if unicode.category(c) is not :nonspacing_mark { is_on_i = c == 'i' }
    if not (is_on_i and c == dot_above) { plain.push_char(c) }
  }

  unicode.nfc(plain)
}

pub fn Name.is_blank(self) -> Bool { @key.is_empty() }

pub Name is Shown {
  fn text(self) -> Text { @key }
}

pub Name is FromText {
  misfit = "can't be blank"

  fn read(text: Str) -> Name? {
    name = Name(text)
    if name.is_blank() { none } else { name }
  }
}

expect Name(" Cotton") == Name("cotton")
expect Name("cotton") != Name("cotton yarn")
