// Narrows the headings that compete for some goods, by the tariff's tie-breakers in their order.
import ./classification { Basis, Round, Score, Step }
import ./missing { Missing }
import ./product { Product }
import ./scoring
import ./tariff { HeadingId, NoteId, Tariff }

// What isn't known about a heading's description, or about one of its notes.
pub data Doubt { missing: Missing, note: NoteId? }

// A heading that takes the goods, or that may once `doubt` is settled. One that's in doubt competes
// like the rest, so that nobody is asked about a heading that would lose anyway.
pub data Contender {
  heading: HeadingId,
  basis: Basis,
  doubt: Doubt?,
  destination: HeadingId,  // This is the heading itself, or where `sent_by` leads on this level.
  sent_by: NoteId?,
}

// `missing` is what stopped the contest, and is none if it was decided.
pub data Contest { left: List<Contender>, steps: List<Step>, missing: Missing? }

pub fn hold(tree: Tariff, goods: Product, contenders: [Contender]) -> Contest {
  var left = copy contenders, steps = List<Step>()
  for rule in tree.tie_breakers {
    if is_decided(left) { break }

    points = scoring.points(rule, tree, goods, left.map(each => each.heading)) catch missing {
      return Contest { left, steps, missing }
    }

    best = points.max() else panic("an undecided contest has contenders")
    var round = Round { rule, kept: [], dropped: [] }, kept = List<Contender>()
    for at, contender in left {
      score = Score { heading: contender.heading, points: points[at] }
      if score.points == best {
        round.kept.push(score)
        kept.push(contender)
      } else {
        round.dropped.push(score)
      }
    }

    steps.push(:tie_break(round))
    left = kept
  }

  if is_decided(left) { return Contest { left, steps, missing: none } }

  ruled = left.filter(each => goods.has_ruling(tree.country, tree.terms(each.heading).code))
  if ruled.is_empty() or not is_decided(ruled) {
    return Contest { left, steps, missing: Missing { need: :ruling, subject: goods.name } }
  }

  steps.push(:ruled(ruled[0].heading))
  Contest { left: ruled, steps, missing: none }
}

// Headings whose notes all send the goods to one place have nothing to compete for.
fn is_decided(left: [Contender]) -> Bool {
  left.all(each => each.destination == left[0].destination)
}
