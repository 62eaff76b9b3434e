// The rules of classifying, for goods about which everything is known. The claims judge the code by
// these, so they follow README.md and NOTES.md, and mustn't call any of that code.
import ./actual { Actual, fills_in }
import ./condition { Ground, rests_on }
import ./exclusion { is_excluded, sends_to }
import ./goods { Goods }
import ./names { Name }
import ./product { Product, units }
import ./tariff { HeadingId, Tariff, TieBreaker }

// The actual goods. If they're a set, `codes` has the leaf that each item gets by itself.
pub spec data Case { goods: Actual, codes: List<HeadingId> }

pub spec fn Case.items(self) -> [Actual] {
  if @goods.is_set and @goods.components is some(items) { items } else { [] }
}

// It's one way that `goods` could turn out.
pub spec fn Case.is_of(self, goods: Goods) -> Bool {
  fills_in(@goods, goods) and @codes.size == @items().size
}

pub spec fn is_described(tree: Tariff, case: Case, id: HeadingId) -> Bool {
  Int(id) < tree.headings.size and tree.headings[id].terms.scope.includes(tree.families, case.goods)
}

// The positions of the items whose own codes are at or under the heading.
pub spec fn items_under(tree: Tariff, codes: [HeadingId], id: HeadingId) -> [Int] {
  range_list(0, codes.size).filter(at => 0 <= at < codes.size and tree.is_within(codes[at], id))
}

// It takes a set only for the items that it holds, and not as a whole.
pub spec fn only_holds_items(tree: Tariff, case: Case, id: HeadingId) -> Bool {
  not is_described(tree, case, id) and not items_under(tree, case.codes, id).is_empty()
}

// The positions of the items that count for a heading in a tie-breaker.
pub spec fn held(tree: Tariff, case: Case, id: HeadingId) -> [Int] {
  if only_holds_items(tree, case, id) {
    items_under(tree, case.codes, id)
  } else {
    range_list(0, case.codes.size)
  }
}

// This material or function is a reason why the heading describes an article.
pub spec fn is_ground(tree: Tariff, case: Case, id: HeadingId, kind: Ground, name: Name) -> Bool {
  Int(id) < tree.headings.size
    and tree.headings[id].terms.scope.articles is some(condition)
    and rests_on(tree.families, case.goods, condition, kind, name)
}

pub spec fn matches_by(tree: Tariff, case: Case, id: HeadingId, name: Name) -> Bool {
  if case.goods.is_set {
    any at in held(tree, case, id) { case.items().get(at) is some(item) and item.name == name }
  } else {
    is_ground(tree, case, id, :materials, name) or is_ground(tree, case, id, :functions, name)
  }
}

// The name is that of exactly one item of a set, or else of a material or function that was given.
pub spec fn names_something(goods: Product, name: Name) -> Bool {
  if goods.is_set {
    items = goods.components else return false
    return any at, item in items {
      Name(item.name) == name
        and every other, each in items { other == at or Name(each.name) != name }
    }
  }

  (goods.materials is some(made_of) and made_of.has(name))
    or (goods.functions is some(does) and does.has(name))
}

pub spec fn material_weight(tree: Tariff, case: Case, id: HeadingId) -> Int {
  materials = case.goods.materials else return 0
  materials.entry_list().sum(entry => {
    if is_ground(tree, case, id, :materials, entry.key) { units(entry.value) } else { 0 }
  })
}

pub spec fn item_total(items: [Actual], positions: [Int], is_by_weight: Bool) -> Int {
  positions.sum(at => {
    if items.get(at) is some(item) {
      units(if is_by_weight { item.weight } else { item.value })
    } else {
      0
    }
  })
}

// What a tie-breaker gives a heading. Only the order of these numbers matters.
pub spec fn merit(tree: Tariff, case: Case, rule: TieBreaker, id: HeadingId) -> Int {
  opaque

  match rule {
    :most_specific => {
      if only_holds_items(tree, case, id) or Int(id) >= tree.headings.size { return -1 }
      units(tree.headings[id].terms.specificity)
    }
    :essential_character => {
      names = case.goods.essential else return 0
      if any name in names { matches_by(tree, case, id, name) } { 1 } else { 0 }
    }
    :greatest_weight if not case.goods.is_set => material_weight(tree, case, id)
    :greatest_weight | :greatest_value => {
      item_total(case.items(), held(tree, case, id), rule == :greatest_weight)
    }
    :first_in_order => -Int(id)
    :last_in_order => Int(id)
  }
}

// What the heading gets from the tie-breaker at this position, or after them all from a ruling.
pub spec fn rank(tree: Tariff, case: Case, position: Int, id: HeadingId) -> Int {
  opaque

  if tree.tie_breakers.get(position) is some(rule) { return merit(tree, case, rule, id) }

  codes = case.goods.rulings.get(Name(tree.country)) else return 0
  if Int(id) < tree.headings.size and codes.has(tree.headings[id].terms.code) { 1 } else { 0 }
}

pub spec fn keeps_up(
  tree: Tariff,
  case: Case,
  id: HeadingId,
  other: HeadingId,
  count: Int,
) -> Bool {
  every position in 0..count {
    rank(tree, case, position, id) >= rank(tree, case, position, other)
  }
}

// The first tie-breaker that separates them, or else a ruling, prefers `winner`.
pub spec fn outranks(tree: Tariff, case: Case, winner: HeadingId, loser: HeadingId) -> Bool {
  any position in 0..=tree.tie_breakers.size {
    keeps_up(tree, case, winner, loser, position)
      and rank(tree, case, position, winner) > rank(tree, case, position, loser)
  }
}

pub spec fn matches(tree: Tariff, case: Case, id: HeadingId) -> Bool {
  is_described(tree, case, id) or not items_under(tree, case.codes, id).is_empty()
}

// A note excludes the goods from it, and names no other place.
pub spec fn is_barred(tree: Tariff, case: Case, id: HeadingId) -> Bool {
  is_excluded(tree, case.goods, id) and sends_to(tree, case.goods, id) is none
}

// It's on the level under `parent`, and takes the goods, if only to send them on.
pub spec fn takes(tree: Tariff, case: Case, parent: HeadingId?, id: HeadingId) -> Bool {
  is_left_over = every other: HeadingId {
    if tree.is_child(other, parent) and matches(tree, case, other) { is_barred(tree, case, other) }
  }

  tree.is_child(id, parent)
    and not is_barred(tree, case, id)
    and (matches(tree, case, id) or (tree.headings[id].terms.is_other and is_left_over))
}

// It competes for the goods. A note that sends them on beats every description on the level.
pub spec fn is_rival(tree: Tariff, case: Case, parent: HeadingId?, id: HeadingId) -> Bool {
  opaque

  claim if result { tree.is_child(id, parent) }

  takes(tree, case, parent, id)
    and (is_excluded(tree, case.goods, id) or every other: HeadingId {
      if takes(tree, case, parent, other) { not is_excluded(tree, case.goods, other) }
    })
}
