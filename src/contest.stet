// Narrows the headings that compete for some goods, by the tariff's tie-breakers in their order.
import ./actual { is_left_out }
import ./classification { Round, Score, Step }
import ./contender { Contender }
import ./goods { Goods }
import ./missing { Missing, lacks }
import ./names { Name }
import ./product { Number }
import ./rules { Case, keeps_up, outranks, rank }
import ./scoring { is_fair }
import ./tariff { HeadingId, Tariff, TieBreaker }

part proofs/contest

// `missing` is what stopped the contest, and is none if it was decided.
pub data Contest {
  left: List<Contender>,
  rounds: List<Round>,
  is_ruled: Bool = false,  // The product's ruling decided it.
  missing: Missing? = none,
}

spec fn has_score(scores: [Score], heading: HeadingId) -> Bool {
  any score in scores { score.heading == heading }
}

// Those that are kept tie with each other, and beat all of those that are dropped.
spec fn keeps_the_best(round: Round) -> Bool {
  every best in round.kept {
    (every other in round.kept { other.points == best.points })
      and every other in round.dropped { other.points < best.points }
  }
}

// Each sure rival that's left outranks all those that aren't, however the unknown facts turn out.
pub spec fn beat_the_rest(
  tree: Tariff,
  goods: Goods,
  left: [Contender],
  contenders: [Contender],
) -> Bool {
  every case: Case {
    if case.is_of(goods) and every rival in contenders { rival.fits(tree, case) } {
      every winner in left {
        every loser in contenders {
          if winner.doubt is none and not left.has(loser) {
            outranks(tree, case, winner.heading, loser.heading)
          }
        }
      }
    }
  }
}

pub fn hold(tree: Tariff, goods: Goods, contenders: [Contender]) -> Contest {
  // Only headings at the same level compete with each other.
  proved require every rival in contenders {
    Int(contenders[0].heading) < tree.headings.size
      and tree.is_child(rival.heading, tree.headings[contenders[0].heading].parent)
  }

  claim every rival in result.left { contenders.has(rival) }
  claim result.left.is_empty() == contenders.is_empty()
  claim beat_the_rest(tree, goods, result.left, contenders)
  claim if result.missing is none {
    every rival in result.left { rival.destination == result.left[0].destination }
  }

  claim if result.missing is some(gap) { is_left_out(tree.families, goods, gap) }

  // The tie-breakers are used in the tariff's order with none skipped, and whoever is left was
  // among the best under every one.
  claim result.rounds.size <= tree.tie_breakers.size
  claim every at, round in result.rounds {
    round.rule == tree.tie_breakers[at] and keeps_the_best(round)
  }

  claim every round in result.rounds {
    every rival in result.left { has_score(round.kept, rival.heading) }
  }

  claim if result.is_ruled { result.rounds.size == tree.tie_breakers.size }

  var left = copy contenders, rounds = List<Round>()
  for at, rule in tree.tie_breakers {
    invariant rounds.size == at

    // Those that are left are level so far, and ahead of all that were dropped.
    invariant is_standing(tree, goods, left, contenders, at)

    if is_decided(left) { return Contest { left, rounds } }

    points = scoring.points(rule, tree, goods, left) catch missing {
      return Contest { left, rounds, missing }
    }

    (round, kept) = play(rule, left, points)
    proof round_is_fair(tree, goods, contenders, at, left, points, kept)
    rounds.push(round)
    left = kept
  }

  if is_decided(left) { return Contest { left, rounds } }

  ruled = left.filter(each => goods.own.has_ruling(tree.country, tree.terms(each.heading).code))
  if ruled.is_empty() or not is_decided(ruled) {
    return Contest { left, rounds, missing: lacks(goods, :ruling) }
  }

  proof ruling_is_fair(tree, goods, contenders, left, ruled)
  Contest { left: ruled, rounds, is_ruled: true }
}

// Returns the record of one tie-breaker, and the rivals with the most points.
fn play(rule: TieBreaker, rivals: [Contender], points: [Number]) -> (Round, List<Contender>) {
  require not rivals.is_empty(), points.size == rivals.size
  claim result.0.rule == rule and keeps_the_best(result.0) and not result.1.is_empty()
  claim every rival in result.1 {
    rivals.has(rival) and has_score(result.0.kept, rival.heading)
  }

  // The rivals that are kept are exactly those with the most points.
  claim every at, rival in rivals {
    if points.all(other => other <= points[at]) { result.1.has(rival) }
  }

  claim every winner in result.1 {
    any at, rival in rivals { rival == winner and points.all(other => other <= points[at]) }
  }

  best = points.max() else panic("there are rivals")
  var round = Round { rule, kept: [], dropped: [] }, kept = List<Contender>()
  for at, rival in rivals {
    invariant if points[..at].has(best) { not kept.is_empty() }
    invariant every each in round.dropped { each.points < best }

    score = Score { heading: rival.heading, points: points[at] }
    if score.points == best {
      round.kept.push(score)
      kept.push(rival)
    } else {
      round.dropped.push(score)
    }
  }

  (round, kept)
}

// Returns the first of those that are left, if the contest was decided.
pub fn Contest.winner(self) -> read Contender? {
  if @missing is not none { return none }
  @left.first()
}

pub fn Contest.steps(self) -> List<Step> {
  var steps = @rounds.map(round => Step.tie_break(round))
  if @is_ruled { steps.push(:ruled(@left[0].heading)) }
  steps
}

// Headings whose notes all send the goods to one place have nothing to compete for.
fn is_decided(left: [Contender]) -> Bool {
  left.all(each => each.destination == left[0].destination)
}
