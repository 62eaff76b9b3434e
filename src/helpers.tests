// Short ways to write a case and its answer.
import ./classification { Outcome }
import ./classify { classify }
import ./families { Families }
import ./goods { Goods }
import ./input { Invalid }
import ./names { Name }
import ./product { read_product }
import ./tariff { Tariff, TieBreaker }
import ./tariff_file { read_tariff }

pub fn tariff_of(headings: Str, order: [TieBreaker] = []) -> Tariff {
  names = order.map(rule => "\"{rule.name}\"").join(", ")
  read_tariff(`{"country": "XA", "tie_breakers": [` + names + `], "headings": [` + headings + "]}")
}

pub fn families_of(list: Str) -> Families { Families.of(input.decode<Map<Name, List<Name>>>(list)) }

// Returns why the input is refused, or "accepted".
pub fn refusal<T>(read: fn() -> T fails Invalid) -> Text {
  _ = read() catch e { return "{e}" }
  "accepted"
}

// Classifies a product with these JSON fields.
pub fn answer(tree: Tariff, fields: Str) -> Text {
  goods = read_product(`{"name": "it", ` + fields + "}")
  in_short(tree, classify(tree, Goods(goods)).outcome)
}

fn in_short(tree: Tariff, outcome: Outcome) -> Text {
  match outcome {
    :code(leaf) => tree.terms(leaf).code
    :question(question) => {
      codes = question.candidates.map(id => tree.terms(id).code).join(" ")
      "{question.missing.need}? {codes}"
    }
    :circular(notes) => "circular " + notes.map(id => tree.note(id).label).join(" ")
    :no_match(some(heading)) => "no match under {tree.terms(heading).code}"
    :no_match(none) => "no match"
  }
}
