// Narrows the headings that compete for some goods, by the tariff's tie-breakers in their order.
import ./classification { Round, Score, Step }
import ./contender { Contender }
import ./missing { Missing }
import ./product { Product }
import ./scoring
import ./tariff { Tariff }

// `missing` is what stopped the contest, and is none if it was decided.
pub data Contest { left: List<Contender>, steps: List<Step>, missing: Missing? }

pub fn hold(tree: Tariff, goods: Product, contenders: [Contender]) -> Contest {
  // Only headings at the same level compete with each other.
  proved require every rival in contenders {
    Int(contenders[0].heading) < tree.headings.size
      and tree.is_child(rival.heading, tree.headings[contenders[0].heading].parent)
  }

  claim every rival in result.left { contenders.has(rival) }

  var left = copy contenders, steps = List<Step>()
  for rule in tree.tie_breakers {
    if is_decided(left) { break }

    points = scoring.points(rule, tree, goods, left) catch missing {
      return Contest { left, steps, missing }
    }

    best = points.max() else panic("an undecided contest has contenders")
    var round = Round { rule, kept: [], dropped: [] }, kept = List<Contender>()
    for at, contender in left {
      score = Score { heading: contender.heading, points: points[at] }
      if score.points == best {
        round.kept.push(score)
        kept.push(contender)
      } else {
        round.dropped.push(score)
      }
    }

    steps.push(:tie_break(round))
    left = kept
  }

  if is_decided(left) { return Contest { left, steps, missing: none } }

  ruled = left.filter(each => goods.has_ruling(tree.country, tree.terms(each.heading).code))
  if ruled.is_empty() or not is_decided(ruled) {
    return Contest { left, steps, missing: Missing { need: :ruling, subject: goods.name } }
  }

  steps.push(:ruled(ruled[0].heading))
  Contest { left: ruled, steps, missing: none }
}

// Headings whose notes all send the goods to one place have nothing to compete for.
fn is_decided(left: [Contender]) -> Bool {
  left.all(each => each.destination == left[0].destination)
}
