// Decides where goods go from one level of a tariff. No heading on another level has a say.
import ./classification { Basis, Question, Step }
import ./condition { Truth }
import ./contest { Contender }
import ./product { Product }
import ./tariff { HeadingId, Tariff, Terms }

pub type Move = enter(HeadingId) | ask(Question) | stuck

pub fn decide(tree: Tariff, goods: Product, level: [HeadingId], edit steps: List<Step>) -> Move {
  var contenders = survey(tree, goods, level, :described)
  if contenders.is_empty() { contenders = survey(tree, goods, level, :other) }
  if contenders.is_empty() { return :stuck }

  contested = contest.hold(tree, goods, contenders)
  for contender in contested.left {
    if contender.doubt is some(missing) {
      return :ask(Question { missing, candidates: still_open(tree, level, contenders) })
    }
  }

  steps.extend(contested.steps)
  if contested.missing is some(missing) {
    return :ask(Question { missing, candidates: contested.left.map(each => each.heading) })
  }

  winner = contested.left[0]
  steps.push(:entered(winner.heading, winner.basis))
  :enter(winner.heading)
}

fn survey(tree: Tariff, goods: Product, level: [HeadingId], basis: Basis) -> List<Contender> {
  var contenders = List<Contender>()
  for heading in level {
    match takes(tree.terms(heading), goods, basis) {
      :yes => contenders.push(Contender { heading, basis, doubt: none })
      :unknown(missing) => contenders.push(Contender { heading, basis, doubt: missing })
      :no => {}
    }
  }

  contenders
}

fn takes(terms: Terms, goods: Product, basis: Basis) -> Truth {
  match basis {
    :described => (terms.when else return :no).judge(goods)
    :other => Truth.of(terms.is_other)
  }
}

// If no contender is sure, the goods may yet fall to an "other" heading.
fn still_open(tree: Tariff, level: [HeadingId], contenders: [Contender]) -> List<HeadingId> {
  may_fall_through = contenders.all(each => each.doubt is not none)
  level.filter(id => {
    contenders.any(each => each.heading == id) or (may_fall_through and tree.terms(id).is_other)
  })
}
