// Why those that are left outrank the rest.
part of contest

// The state of a contest after this many tie-breakers.
spec fn is_standing(
  tree: Tariff,
  goods: Goods,
  left: [Contender],
  contenders: [Contender],
  played: Int,
) -> Bool {
  (every rival in left { contenders.has(rival) })
    and beat_the_rest(tree, goods, left, contenders)
    and every case: Case {
      if case.is_of(goods) and every rival in contenders { rival.fits(tree, case) } {
        every sure in left {
          every other in left {
            if sure.doubt is none { keeps_up(tree, case, sure.heading, other.heading, played) }
          }
        }
      }
    }
}

proof fn round_is_fair(
  tree: Tariff,
  goods: Goods,
  contenders: [Contender],
  played: Int,
  left: [Contender],
  points: [Number],
  kept: [Contender],
) {
  require 0 <= played < tree.tie_breakers.size, is_standing(tree, goods, left, contenders, played)
  require is_fair(tree, goods, tree.tie_breakers[played], left, points)
  require every at, rival in left {
    if every other in points { other <= points[at] } { kept.has(rival) }
  }

  require every winner in kept {
    any at, rival in left {
      rival == winner and every other in points { other <= points[at] }
    }
  }

  claim is_standing(tree, goods, kept, contenders, played + 1)

  prove every case: Case {
    every winner in kept {
      every other in left {
        if case.is_of(goods)
            and winner.doubt is none
            and every rival in contenders { rival.fits(tree, case) } {
          rank(tree, case, played, winner.heading) >= rank(tree, case, played, other.heading)
            and (kept.has(other)
              or rank(tree, case, played, winner.heading) > rank(tree, case, played, other.heading))
        }
      }
    }
  }
}

spec fn is_ruled(tree: Tariff, goods: Goods, rival: Contender) -> Bool {
  Int(rival.heading) < tree.headings.size
    and goods.own.rulings.get(Name(tree.country)) is some(codes)
    and codes.has(tree.headings[rival.heading].terms.code)
}

proof fn ruling_is_fair(
  tree: Tariff,
  goods: Goods,
  contenders: [Contender],
  left: [Contender],
  ruled: [Contender],
) {
  require is_standing(tree, goods, left, contenders, tree.tie_breakers.size)
  require every rival in ruled { left.has(rival) and is_ruled(tree, goods, rival) }
  require every rival in left {
    if is_ruled(tree, goods, rival) { ruled.has(rival) }
  }

  claim beat_the_rest(tree, goods, ruled, contenders)

  spec last = tree.tie_breakers.size
  prove every case: Case {
    every winner in ruled {
      every other in left {
        if case.is_of(goods) and not ruled.has(other) {
          rank(tree, case, last, winner.heading) > rank(tree, case, last, other.heading)
        }
      }
    }
  }
}
