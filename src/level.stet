// Decides where goods go from one level of a tariff. No heading on another level has a say.
import ./classification { Basis, Question, Step }
import ./condition { Truth }
import ./missing { Missing }
import ./product { Product }
import ./tariff { HeadingId, Tariff, Terms }

pub type Move = enter(HeadingId) | ask(Question) | stuck

// A heading that takes the goods, or that may once `doubt` is settled.
data Contender { heading: HeadingId, basis: Basis, doubt: Missing? }

pub fn decide(tree: Tariff, goods: Product, level: [HeadingId], edit steps: List<Step>) -> Move {
  var contenders = survey(tree, goods, level, :described)
  if contenders.is_empty() { contenders = survey(tree, goods, level, :other) }
  if contenders.is_empty() { return :stuck }

  var left = copy contenders
  ruled = left.filter(each => goods.has_ruling(tree.country, tree.terms(each.heading).code))
  is_ruled = left.size > 1 and ruled.size == 1
  if is_ruled { left = ruled }

  for contender in left {
    if contender.doubt is some(missing) {
      return :ask(Question { missing, candidates: still_open(tree, level, contenders) })
    }
  }

  if left.size > 1 {
    missing = Missing { need: :ruling, subject: goods.name }
    return :ask(Question { missing, candidates: left.map(each => each.heading) })
  }

  winner = left[0]
  if is_ruled { steps.push(:ruled(winner.heading)) }
  steps.push(:entered(winner.heading, winner.basis))
  :enter(winner.heading)
}

fn survey(tree: Tariff, goods: Product, level: [HeadingId], basis: Basis) -> List<Contender> {
  var contenders = List<Contender>()
  for heading in level {
    match takes(tree.terms(heading), goods, basis) {
      :yes => contenders.push(Contender { heading, basis, doubt: none })
      :unknown(missing) => contenders.push(Contender { heading, basis, doubt: missing })
      :no => {}
    }
  }

  contenders
}

fn takes(terms: Terms, goods: Product, basis: Basis) -> Truth {
  match basis {
    :described => (terms.when else return :no).judge(goods)
    :other => Truth.of(terms.is_other)
  }
}

// If no contender is sure, the goods may yet fall to an "other" heading.
fn still_open(tree: Tariff, level: [HeadingId], contenders: [Contender]) -> List<HeadingId> {
  may_fall_through = contenders.all(each => each.doubt is not none)
  level.filter(id => {
    contenders.any(each => each.heading == id) or (may_fall_through and tree.terms(id).is_other)
  })
}
