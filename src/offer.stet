// Finds all the words that a question about a word should offer. A seller who isn't shown the
// tariff's word answers with one of their own, and gets "other".
import ./actual { any_words_will_do, as_product, is_left_out }
import ./classification { Question }
import ./condition { Condition }
import ./goods { Goods }
import ./missing { Hop, Need }
import ./names { Name }
import ./tariff { Tariff }

// Adds each word that a candidate or its notes name for the same fact of the same product.
pub fn with_every_word(tree: Tariff, goods: Goods, take question: Question) -> Question {
  claim if is_left_out(tree.families, goods, (old question).missing) {
    is_left_out(tree.families, goods, result.missing)
  }

  :choice(fact, options) = question.missing.need else return question
  wanted = Wanted { goods, path: question.missing.path, fact }
  var words = Set.of(options)
  for id in question.candidates {
    if tree.terms(id).scope.condition_for(goods.own) is some(condition) {
      wanted.collect(condition, [], edit words)
    }

    for note in tree.headings[id].notes {
      if note.scope.condition_for(goods.own) is some(condition) {
        wanted.collect(condition, [], edit words)
      }
    }
  }

  need = Need.choice(fact, words.keys())
  proof any_words_will_do(
    tree.families,
    as_product(goods),
    question.missing.path,
    question.missing.need,
    need,
  )
  question.missing.need = need
  question
}

// A fact of the product at the end of `path`.
data Wanted { goods: Goods, path: [Hop], fact: read Name }

// A condition turns from a product to any of its components, or to what it's a part of.
type Turn = component | part_of

// `turns` lead from the goods to the products that the condition speaks of.
fn Wanted.collect(self, condition: Condition, turns: [Turn], edit words: Set<Name>) {
  match condition {
    :all_of(parts) | :any_of(parts) => for part in parts { @collect(part, turns, edit words) }
    :negated(inner) => @collect(inner, turns, edit words)
    :component(inner) => @collect(inner, turns + [:component], edit words)
    :part_of(inner) => @collect(inner, turns + [:part_of], edit words)
    :choice(test) => if test.of == @fact and reaches(@goods, turns, @path) {
      words.extend(test.among)
    }
    :material(_) | :share(_) | :heaviest(_) | :function(_) | :flag(_) | :number(_) => {}
  }
}

// Whether the turns can lead from the goods to the product that's written at `path`.
fn reaches(goods: Goods, turns: [Turn], path: [Hop]) -> Bool {
  decreases turns.size

  turn = turns.first() else return path.is_empty()
  hop = path.first() else return false
  match (turn, hop) {
    (:part_of, :part_of) => goods.host() is some(host) and reaches(host, turns[1..], path[1..])
    (:part_of, :component(_)) => false
    (:component, :component(at)) => {
      goods.own.components is some(all) and reaches(goods.component(all[at]), turns[1..], path[1..])
    }

    // What a box is a part of is also reached through an item that inherits it.
    (:component, :part_of) => {
      goods.own.components is some(all)
        and all.any(
          each => each.part_of is none and reaches(goods.component(each), turns[1..], path)
        )
    }
  }
}
