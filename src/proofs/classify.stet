// Why the outcome is the one that the rules give.
part of classify

spec fn ending_of(outcome: Outcome) -> Ending? {
  match outcome {
    :code(leaf) => :code(leaf)
    :no_match(under) => :dead_end(under)
    :circular(_) | :question(_) => none
  }
}

// The rules give the outcome to goods that start from `at`, once a set's items have their codes.
spec fn is_right_from(
  tree: Tariff,
  goods: Goods,
  contents: Contents,
  at: HeadingId?,
  outcome: Outcome,
) -> Bool {
  ending = ending_of(outcome) else return true
  every case: Case {
    if is_possible(tree, goods, contents, case) { must_end(tree, case, at, ending) }
  }
}

spec fn leads_alike(
  tree: Tariff,
  goods: Goods,
  contents: Contents,
  a: HeadingId?,
  b: HeadingId?,
) -> Bool {
  every case: Case {
    if is_possible(tree, goods, contents, case) { same_fate(tree, case, a, b) }
  }
}

// No note at or above `at` covers the goods.
spec fn is_passed(tree: Tariff, goods: Goods, at: HeadingId?) -> Bool {
  every case: Case {
    if case.is_of(goods) { obstacle(tree, case, at) is none }
  }
}

proof fn leaf_is_the_code(tree: Tariff, goods: Goods, contents: Contents, leaf: HeadingId) {
  require tree.is_leaf(leaf), is_passed(tree, goods, leaf)
  claim is_right_from(tree, goods, contents, leaf, :code(leaf))
}

proof fn no_rival_is_a_dead_end(tree: Tariff, goods: Goods, at: HeadingId?) {
  require is_passed(tree, goods, at), if at is some(id) { not tree.is_leaf(id) }
  claim every case: Case {
    if case.is_of(goods) and every id: HeadingId { not is_rival(tree, case, at, id) } {
      must_end(tree, case, at, :dead_end(at))
    }
  }
}

proof fn notes_above_are_heard(
  tree: Tariff,
  goods: Goods,
  at: HeadingId?,
  next: HeadingId,
  via: HeadingId?,
) {
  require is_passed(tree, goods, at),
    tree.is_child(next, at),
    via is some(goal) and tree.is_within(goal, next)
  claim every case: Case {
    if case.is_of(goods) and is_excluded(tree, case.goods, next) {
      match sends_to(tree, case.goods, next) {
        some(to) => same_fate(tree, case, via, to)
        none => must_end(tree, case, via, :dead_end(at))
      }
    }
  } by {
    note_is_followed(tree, case, at, next, via else next)
  }
}

proof fn item_is_stuck(tree: Tariff, set: Goods, position: Int, item: Product, outcome: Outcome) {
  require set.own.is_set,
    set.own.components is some(items) and identical(items.get(position), some(item))
  require outcome is :no_match(_), is_right(tree, set.component(item), outcome)
  claim is_right(tree, set, outcome)

  prove every actual: Actual {
    if fills_in(actual, set) {
      actual.components is some(all)
        and 0 <= position < all.size
        and fills_in(inside(actual, all[position]), set.component(item))
    }
  }
}

spec fn have_codes(tree: Tariff, set: Goods, items: [Product], codes: Group) -> Bool {
  codes.headings.size == items.size and every at, item in items {
    is_right(tree, set.component(item), :code(codes.headings[at]))
  }
}

// Each item of the set has the right code, and is listed under it.
spec fn are_placed(tree: Tariff, set: Goods, contents: Contents) -> Bool {
  set.own.components is some(items) and any codes: Group {
    have_codes(tree, set, items, codes) and lists_items(tree, contents, codes.headings)
  }
}

spec fn is_added(
  tree: Tariff,
  before: Contents,
  after: Contents,
  position: Int,
  leaf: HeadingId,
) -> Bool {
  every id: HeadingId {
    if tree.is_within(leaf, id) {
      after.get(id) is some(items) and items == (before.get(id) else []) + [position]
    } else {
      after.get(id) == before.get(id)
    }
  }
}

proof fn one_more_code(tree: Tariff, codes: [HeadingId], leaf: HeadingId, id: HeadingId) {
  claim items_under(tree, codes + [leaf], id)
    == if tree.is_within(leaf, id) {
      items_under(tree, codes, id) + [codes.size]
    } else {
      items_under(tree, codes, id)
    }

  spec more = codes + [leaf]
  filter_same(
    range_list(0, codes.size),
    at => 0 <= at < more.size and tree.is_within(more[at], id),
    at => 0 <= at < codes.size and tree.is_within(codes[at], id),
  )
}

proof fn one_more_item(
  tree: Tariff,
  before: Contents,
  after: Contents,
  codes: [HeadingId],
  position: Int,
  leaf: HeadingId,
) {
  require is_added(tree, before, after, position, leaf)
  claim if lists_items(tree, before, codes) and position == codes.size {
    lists_items(tree, after, codes + [leaf])
  }

  prove every id: HeadingId {
    items_under(tree, codes + [leaf], id)
      == if tree.is_within(leaf, id) {
        items_under(tree, codes, id) + [codes.size]
      } else {
        items_under(tree, codes, id)
      }
  } by {
    one_more_code(tree, codes, leaf, id)
  }
}

proof fn is_right_with(
  tree: Tariff,
  goods: Goods,
  contents: Contents,
  start: HeadingId?,
  outcome: Outcome,
  codes: Group,
) {
  require if goods.own.is_set {
    goods.own.components is some(items) and have_codes(tree, goods, items, codes)
  } else {
    codes.headings.is_empty()
  }

  require lists_items(tree, contents, codes.headings),
    is_start(tree, goods, contents, start),
    is_right_from(tree, goods, contents, start, outcome)
  require if outcome is :code(leaf) { tree.is_leaf(leaf) }
  claim is_right(tree, goods, outcome)

  if ending_of(outcome) is some(ending) {
    prove every actual: Actual {
      if fills_in(actual, goods) {
        (if outcome is :code(leaf) { code_of(tree, actual) == leaf })
          and if outcome is :no_match(under) { is_dead_end(tree, actual, under) }
      }
    } by {
      spec case = Case { goods: actual, codes: codes.headings }
      prove case.is_of(goods)
      prove every at, item in case.items() {
        goods.own.components is some(items)
          and at < items.size
          and fills_in(inside(actual, item), goods.component(items[at]))
      }

      case_is_complete(tree, case, start, ending)
    }
  }
}

proof fn items_come_first(
  tree: Tariff,
  goods: Goods,
  contents: Contents,
  start: HeadingId?,
  outcome: Outcome,
) {
  require if goods.own.is_set { are_placed(tree, goods, contents) } else { contents.is_empty() }
  require is_start(tree, goods, contents, start),
    is_right_from(tree, goods, contents, start, outcome),
    if outcome is :code(leaf) { tree.is_leaf(leaf) }
  claim is_right(tree, goods, outcome)

  if goods.own.is_set {
    // The codes are those that `are_placed` says there are.
    prove every codes: Group {
      if goods.own.components is some(items)
          and have_codes(tree, goods, items, codes)
          and lists_items(tree, contents, codes.headings) {
        is_right(tree, goods, outcome)
      }
    } by {
      is_right_with(tree, goods, contents, start, outcome, codes)
    }
  } else {
    is_right_with(tree, goods, contents, start, outcome, Group { headings: [] })
  }
}

proof fn essential_is_given(goods: Product) {
  claim if goods.essential is some(names) and (goods.components is not none or not goods.is_set) {
    every name in names { names_something(goods, name) }
  }
}
