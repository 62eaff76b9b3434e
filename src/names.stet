// The names that a tariff and a product use for the same material, function or fact.
import unicode

// The two are written by different people, so "Cotton" and " cotton" are the same name. Otherwise
// a capital letter would quietly put a shirt under "Other".
pub type Name { key: Text }

pub fn Name.new(spelling: Str) -> Name { Name { key: unicode.name_key(spelling) } }

pub Name is Shown {
  fn text(self) -> Text { @key }
}

pub Name is FromText {
  misfit = "can't be blank"

  fn read(text: Str) -> Name? {
    name = Name(text)
    if name.key.is_empty() { none } else { name }
  }
}

expect Name(" Cotton") == Name("cotton")
expect Name("cotton") != Name("cotton yarn")
