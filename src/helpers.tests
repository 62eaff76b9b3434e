// Short ways to write a case and its answer.
import ./classification { Outcome }
import ./classify { classify }
import ./families { Families }
import ./goods { Goods }
import ./input { Invalid }
import ./names { Name }
import ./product { read_product }
import ./tariff { Tariff, TieBreaker }
import ./tariff_file { read_tariff }

pub fn tariff_of(headings: Str, order: [TieBreaker] = []) -> Tariff {
  names = order.map(rule => "\"{rule.name}\"").join(", ")
  read_tariff(`{"country": "XA", "tie_breakers": [` + names + `], "headings": [` + headings + "]}")
}

pub fn families_of(list: Str) -> Families { Families.of(input.decode<Map<Name, List<Name>>>(list)) }

// Returns why the input is refused, or "accepted".
pub fn refusal<T>(read: fn() -> T fails Invalid) -> Text {
  _ = read() catch e { return "{e}" }
  "accepted"
}

// Classifies a product with these JSON fields. A question is followed by its candidates, and a
// circle by its notes.
pub fn answer(tree: Tariff, fields: Str) -> Text {
  goods = read_product(`{"name": "it", ` + fields + "}")
  outcome = classify(tree, Goods(goods)).outcome
  details = match outcome {
    :question(question) => question.candidates.map(id => tree.terms(id).code)
    :circular(notes) => notes.map(id => tree.note(id).label)
    :code(_) | :no_match(_) => return in_short(tree, outcome)
  }

  "{in_short(tree, outcome)} {details.join(" ")}"
}

pub fn in_short(tree: Tariff, outcome: Outcome) -> Text {
  match outcome {
    :code(leaf) => tree.terms(leaf).code
    :question(question) => "{question.missing.need}?"
    :circular(_) => "circular"
    :no_match(some(heading)) => "no match under {tree.terms(heading).code}"
    :no_match(none) => "no match"
  }
}

// Returns every way to fill in the unknown shares with multiples of `step`, so that they all add up
// to `total`.
pub fn fillings(shares: [Int?], total: Int, step: Int = 1) -> List<List<Int>> {
  if shares.is_empty() {
    return if total == 0 { [[]] } else { [] }
  }

  var found = List<List<Int>>()
  for count in 1..=total / step {
    share = count * step
    if (shares[0] else share) != share { continue }
    for rest in fillings(shares[1..], total - share, step) { found.push([share] + rest) }
  }

  found
}
