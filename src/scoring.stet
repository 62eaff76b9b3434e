// What each tie-breaker measures. Every one gives a heading points, and the most points win.
import ./actual { is_left_out }
import ./condition { Ground }
import ./contender { Contender }
import ./families { Families }
import ./goods { Goods }
import ./missing { Need, lacks }
import ./names { Name }
import ./product { Number, share_of, total_share, units }
import ./rules { Case, held, is_ground, item_total, matches_by, merit }
import ./tariff { Tariff, TieBreaker }

part proofs/scoring

// A sure rival that's level with another or ahead of it is really so, however the facts turn out.
pub spec fn is_fair(
  tree: Tariff,
  goods: Goods,
  rule: TieBreaker,
  rivals: [Contender],
  points: [Number],
) -> Bool {
  points.size == rivals.size and every case: Case {
    if case.is_of(goods) and every rival in rivals { rival.fits(tree, case) } {
      every i, sure in rivals {
        every j, other in rivals {
          if sure.doubt is none {
            (if points[j] <= points[i] {
              merit(tree, case, rule, other.heading) <= merit(tree, case, rule, sure.heading)
            })
              and if points[j] < points[i] {
                merit(tree, case, rule, other.heading) < merit(tree, case, rule, sure.heading)
              }
          }
        }
      }
    }
  }
}

// Returns the points of each rival, in order. Fails with `Missing` if they aren't known.
pub fn points(rule: TieBreaker, tree: Tariff, goods: Goods, rivals: [Contender]) -> List<Number> {
  claim if fails gap { is_left_out(tree.families, goods, gap) }
  claim if succeeds { is_fair(tree, goods, rule, rivals, result) }

  match rule {
    :most_specific => rivals.map(rival => specificity(tree, rival))
    :essential_character => essential_points(tree, goods, rivals)
    :greatest_weight if goods.own.is_set => item_points(tree, goods, rivals, rule)
    :greatest_weight => material_points(tree, goods, rivals)
    :greatest_value if goods.own.is_set => item_points(tree, goods, rivals, rule)
    :greatest_value => tie(rivals)
    :first_in_order => rivals.map(rival => Number(-Int(rival.heading)))
    :last_in_order => rivals.map(rival => Number(Int(rival.heading)))
  }
}

// Headings that only hold items of a set are equally specific, and less so than any that describes
// the whole set.
fn specificity(tree: Tariff, rival: Contender) -> Number {
  if rival.basis is :holds(_) { -1 } else { tree.terms(rival.heading).specificity }
}

fn essential_points(tree: Tariff, goods: Goods, rivals: [Contender]) -> List<Number> {
  claim if fails gap { is_left_out(tree.families, goods, gap) }
  claim if succeeds { is_fair(tree, goods, :essential_character, rivals, result) }

  grounds = rivals.map(rival => character_of(tree, goods, rival))
  prove every case: Case {
    every at, rival in rivals {
      if case.is_of(goods) and rival.fits(tree, case) {
        bounds(tree, case, :essential_character, rival, character_points(case, grounds[at]))
          and if grounds[at] == grounds[0] {
            character_points(case, grounds[at]) == character_points(case, grounds[0])
          }
      }
    }
  } by {
    character_bounds(tree, case, rival, grounds[at], grounds[0])
  }

  if are_alike(grounds) { return tie(rivals) }

  essential = goods.own.essential else {
    options = Set.of(grounds.flat_map(names => names.keys())).keys()
    fail lacks(goods, :essential(options))
  }

  grounds.map(names => Number(if essential.any(name => names.has(name)) { 1 } else { 0 }))
}

// Returns the items, or the materials and functions, by which a heading matches.
fn character_of(tree: Tariff, goods: Goods, rival: Contender) -> Set<Name> {
  claim if fails gap { is_left_out(tree.families, goods, gap) }
  claim if succeeds {
    every case: Case {
      if case.is_of(goods) and rival.fits(tree, case) { has_character(tree, case, rival, result) }
    }
  }

  if goods.own.is_set {
    positions = held_by(rival, goods)
    names = positions.map(at => Name(goods.own.items()[at].name))
    prove every case: Case {
      if case.is_of(goods) and rival.fits(tree, case) {
        (every at in held(tree, case, rival.heading) { positions.has(at) })
          and (if rival.doubt is none { positions == held(tree, case, rival.heading) })
          and every i, at in positions {
            case.items().get(at) is some(item) and item.name == names[i]
          }
      }
    }

    return Set.of(names)
  }

  grounds_of(tree, goods, rival, :materials).union(grounds_of(tree, goods, rival, :functions))
}

fn material_points(tree: Tariff, goods: Goods, rivals: [Contender]) -> List<Number> {
  claim if fails gap { is_left_out(tree.families, goods, gap) }
  claim if succeeds and not goods.own.is_set {
    is_fair(tree, goods, :greatest_weight, rivals, result)
  }

  grounds = rivals.map(rival => grounds_of(tree, goods, rival, :materials))
  prove every case: Case {
    every at, rival in rivals {
      if not goods.own.is_set and case.is_of(goods) and rival.fits(tree, case) {
        bounds(tree, case, :greatest_weight, rival, weight_of(case, grounds[at]))
          and (if case.goods.materials is some(all) {
            weight_of(case, grounds[at]) == total_share(all, grounds[at].keys())
          })
          and if grounds[at] == grounds[0] {
            weight_of(case, grounds[at]) == weight_of(case, grounds[0])
          }
      }
    }
  } by {
    some_materials_weigh_less(tree, case, rival, grounds[at])
    alike_weigh_the_same(case, grounds[at], grounds[0])
  }

  if are_alike(grounds) { return tie(rivals) }

  materials = goods.own.materials else panic("a heading rests only on materials that are known")
  grounds.map(names => {
    :exactly(share) = share_of(materials, names.keys()) else fail lacks(goods, :shares)
    share
  })
}

fn item_points(_tree: Tariff, set: Goods, rivals: [Contender], rule: TieBreaker) -> List<Number> {
  claim if fails gap { is_left_out(_tree.families, set, gap) }
  claim if succeeds and set.own.is_set and rule is :greatest_weight | :greatest_value {
    is_fair(_tree, set, rule, rivals, result)
  }

  holdings = rivals.map(rival => held_by(rival, set))
  prove every case: Case {
    every at, rival in rivals {
      if set.own.is_set
          and rule is :greatest_weight | :greatest_value
          and case.is_of(set)
          and rival.fits(_tree, case) {
        bounds(
          _tree,
          case,
          rule,
          rival,
          item_total(case.items(), holdings[at], rule == :greatest_weight),
        )
      }
    }
  } by {
    some_items_weigh_less(_tree, case, rival, rule == :greatest_weight)
  }

  if are_alike(holdings) { return tie(rivals) }
  holdings.map(positions => total_of(set, positions, is_by_weight: rule == :greatest_weight))
}

// Returns the weight or the value of some of a set's items.
fn total_of(set: Goods, positions: [Int], is_by_weight: Bool) -> Number {
  claim if fails gap {
    every families: Families { is_left_out(families, set, gap) }
  }

  claim if succeeds and set.own.is_set {
    every case: Case {
      if case.is_of(set) {
        result.units == item_total(case.items(), positions, is_by_weight)
      }
    }
  }

  var total: Number = 0
  for done, at in positions {
    invariant every case: Case {
      if set.own.is_set and case.is_of(set) {
        total.units == item_total(case.items(), positions[..done], is_by_weight)
      }
    }

    item = set.own.items()[at]
    (amount, need) = if is_by_weight {
      (item.weight, Need.weight)
    } else {
      (item.value, Need.value)
    }

    total += amount else fail lacks(set.component(item), need).behind(:component(at))
  }

  total
}

// Only a description gives grounds, so a heading that takes the goods as "other" has none.
fn grounds_of(tree: Tariff, goods: Goods, rival: Contender, kind: Ground) -> Set<Name> {
  claim if fails gap { is_left_out(tree.families, goods, gap) }
  claim if succeeds and not goods.own.is_set {
    every case: Case {
      if case.is_of(goods) and rival.fits(tree, case) {
        has_grounds(tree, case, rival, kind, result)
      }
    }
  }

  if rival.basis is not :described { return Set() }
  description = tree.terms(rival.heading).scope.articles else return Set()
  description.grounds(tree.families, goods, kind)
}

// A heading that takes the set as a whole holds all of its items.
fn held_by(rival: Contender, set: Goods) -> List<Int> {
  claim if set.own.is_set {
    every case: Case {
      if case.is_of(set) { result == holding(rival, case.codes.size) }
    }
  }

  if rival.basis is :holds(positions) { return positions }
  List.filled_by(set.own.items().size, at => at)
}

// Headings that rest on the same things tie whatever those weigh, so there's nothing to ask.
fn are_alike<T: Equal>(grounds: [T]) -> Bool { grounds.all(each => each == grounds[0]) }

fn tie(rivals: [Contender]) -> List<Number> { List.filled(rivals.size, Number(0)) }
