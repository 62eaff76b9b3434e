// Why the points are fair. A rival is scored as if its description held, which is exact for a sure
// one, and never too little for one in doubt.
part of scoring

spec fn bounds(tree: Tariff, case: Case, rule: TieBreaker, rival: Contender, amount: Int) -> Bool {
  merit(tree, case, rule, rival.heading) <= amount
    and if rival.doubt is none { merit(tree, case, rule, rival.heading) == amount }
}

// These are all the names that the rival may rest on, and a sure one does rest on them all.
spec fn has_grounds(
  tree: Tariff,
  case: Case,
  rival: Contender,
  kind: Ground,
  names: Set<Name>,
) -> Bool {
  every name: Name {
    if is_ground(tree, case, rival.heading, kind, name) {
      names.has(name)
    } else {
      rival.doubt is not none or not names.has(name)
    }
  }
}

// The same, for whatever may give the goods their essential character.
spec fn has_character(tree: Tariff, case: Case, rival: Contender, names: Set<Name>) -> Bool {
  every name: Name {
    if matches_by(tree, case, rival.heading, name) {
      names.has(name)
    } else {
      rival.doubt is not none or not names.has(name)
    }
  }
}

spec fn holding(rival: Contender, count: Int) -> [Int] {
  if rival.basis is :holds(positions) { positions } else { range_list(0, count) }
}

proof fn some_items_weigh_less(tree: Tariff, case: Case, rival: Contender, is_by_weight: Bool) {
  require rival.fits(tree, case)

  spec actual = held(tree, case, rival.heading)
  spec scored = holding(rival, case.codes.size)

  claim item_total(case.items(), actual, is_by_weight)
    <= item_total(case.items(), scored, is_by_weight)
  claim if rival.doubt is none { actual == scored }
}

spec fn character_points(case: Case, names: Set<Name>) -> Int {
  if case.goods.essential is some(essential) and any name in essential { names.has(name) } {
    1
  } else {
    0
  }
}

proof fn character_bounds(
  tree: Tariff,
  case: Case,
  rival: Contender,
  names: Set<Name>,
  other: Set<Name>,
) {
  require has_character(tree, case, rival, names)

  claim bounds(tree, case, :essential_character, rival, character_points(case, names))
  claim if names == other {
    character_points(case, names) == character_points(case, other)
  }
}

spec fn weight_of(case: Case, names: Set<Name>) -> Int {
  materials = case.goods.materials else return 0
  materials.entry_list().sum(entry => if names.has(entry.key) { units(entry.value) } else { 0 })
}

proof fn some_materials_weigh_less(tree: Tariff, case: Case, rival: Contender, names: Set<Name>) {
  require not case.goods.is_set, has_grounds(tree, case, rival, :materials, names)

  claim bounds(tree, case, :greatest_weight, rival, weight_of(case, names))
  claim if case.goods.materials is some(all) {
    weight_of(case, names) == total_share(all, names.keys())
  }
}

proof fn alike_weigh_the_same(case: Case, a: Set<Name>, b: Set<Name>) {
  claim if a == b { weight_of(case, a) == weight_of(case, b) }
}
