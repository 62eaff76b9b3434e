// What each kind of move does to the goods' fate.
part of fate

proof fn one_move(tree: Tariff, case: Case, at: HeadingId?, ending: Ending) {
  claim can_end(tree, case, at, ending)
    == (stops(tree, case, at, ending) or any next: HeadingId {
      may_move(tree, case, at, next) and can_end(tree, case, next, ending)
    })

  prove every next: HeadingId {
    every moves: Moves {
      if may_move(tree, case, at, next) and ends_within(tree, case, next, ending, moves.count) {
        can_end(tree, case, at, ending)
      }
    }
  } by {
    ends_after(tree, case, at, ending, Moves { count: max(moves.count, 0) + 1 })
  }
}

proof fn ends_after(tree: Tariff, case: Case, at: HeadingId?, ending: Ending, moves: Moves) {
  claim if ends_within(tree, case, at, ending, moves.count) { can_end(tree, case, at, ending) }
}

// The goods have got to the level under `parent`, and this heading on it excludes them.
pub spec fn blocks(tree: Tariff, case: Case, parent: HeadingId?, id: HeadingId) -> Bool {
  obstacle(tree, case, parent) is none
    and tree.is_child(id, parent)
    and is_excluded(tree, case.goods, id)
}

pub proof fn note_is_met(
  tree: Tariff,
  case: Case,
  parent: HeadingId?,
  id: HeadingId,
  at: HeadingId,
) {
  decreases Int(at)
  claim if blocks(tree, case, parent, id) and tree.is_within(at, id) {
    obstacle(tree, case, at) == id
  }

  if Int(at) < tree.headings.size and tree.headings[at].parent is some(above) {
    note_is_met(tree, case, parent, id, above)
  }
}

pub proof fn note_is_followed(
  tree: Tariff,
  case: Case,
  parent: HeadingId?,
  id: HeadingId,
  at: HeadingId,
) {
  claim if blocks(tree, case, parent, id) and tree.is_within(at, id) {
    match sends_to(tree, case.goods, id) {
      some(to) => same_fate(tree, case, at, to)
      none => must_end(tree, case, at, :dead_end(parent))
    }
  }

  note_is_met(tree, case, parent, id, at)
  prove every ending: Ending {
    if obstacle(tree, case, at) == id and tree.is_child(id, parent) {
      can_end(tree, case, at, ending) == match sends_to(tree, case.goods, id) {
        some(to) => can_end(tree, case, to, ending)
        none => ending == :dead_end(parent)
      }
    }
  } by {
    one_move(tree, case, at, ending)
  }
}

proof fn stays_trapped(
  tree: Tariff,
  case: Case,
  parent: HeadingId?,
  group: Group,
  at: HeadingId,
  ending: Ending,
  moves: Int,
) {
  require obstacle(tree, case, parent) is none,
    is_trap(tree, case, parent, group),
    group.holds(tree, at)
  decreases max(moves, 0)
  claim not ends_within(tree, case, at, ending, moves)

  if group.headings.first_where(id => tree.is_within(at, id)) is some(id) {
    note_is_met(tree, case, parent, id, at)
    if moves > 0 and sends_to(tree, case.goods, id) is some(to) {
      stays_trapped(tree, case, parent, group, to, ending, moves - 1)
    }
  }
}

// Goods have no ending at a level with a trap, or inside the trap.
pub proof fn trap_has_no_end(
  tree: Tariff,
  case: Case,
  parent: HeadingId?,
  group: Group,
  at: HeadingId,
) {
  require obstacle(tree, case, parent) is none,
    is_trap(tree, case, parent, group),
    group.holds(tree, at)
  claim every ending: Ending {
    not can_end(tree, case, parent, ending) and not can_end(tree, case, at, ending)
  }

  prove every ending: Ending {
    every moves: Moves { not ends_within(tree, case, at, ending, moves.count) }
  } by {
    stays_trapped(tree, case, parent, group, at, ending, moves.count)
  }
}

// Finds a rival that none of `ids` outranks, given any rival to start from.
spec fn best_of(
  tree: Tariff,
  case: Case,
  parent: HeadingId?,
  ids: [HeadingId],
  start: HeadingId,
) -> HeadingId {
  last = ids.last() else return start
  best = best_of(tree, case, parent, ids[..ids.size - 1], start)
  if is_rival(tree, case, parent, last) and outranks(tree, case, last, best) { last } else { best }
}

proof fn best_is_found(
  tree: Tariff,
  case: Case,
  parent: HeadingId?,
  ids: [HeadingId],
  start: HeadingId,
) {
  require is_rival(tree, case, parent, start)

  spec best = best_of(tree, case, parent, ids, start)

  claim is_rival(tree, case, parent, best)
  claim every id in ids {
    if is_rival(tree, case, parent, id) { not outranks(tree, case, id, best) }
  }

  if ids.last() is some(last) {
    best_is_found(tree, case, parent, ids[..ids.size - 1], start)
    spec before = best_of(tree, case, parent, ids[..ids.size - 1], start)
    prove every id in ids {
      if outranks(tree, case, id, last) and outranks(tree, case, last, before) {
        outranks(tree, case, id, before)
      }
    }
  }
}

// If every best rival leads where `to` does, and any trap holds `to`, then so does the level.
pub proof fn level_is_decided(
  tree: Tariff,
  case: Case,
  parent: HeadingId?,
  rival: HeadingId,
  to: HeadingId,
) {
  require obstacle(tree, case, parent) is none, is_rival(tree, case, parent, rival)
  require every id: HeadingId {
    if is_best(tree, case, parent, id) { same_fate(tree, case, id, to) }
  }

  require every group: Group {
    if is_trap(tree, case, parent, group) { group.holds(tree, to) }
  }

  claim same_fate(tree, case, parent, to)

  prove every group: Group {
    if is_trap(tree, case, parent, group) { same_fate(tree, case, parent, to) }
  } by {
    trap_has_no_end(tree, case, parent, group, to)
  }

  spec level = tree.level(parent)
  best_is_found(tree, case, parent, level, rival)
  prove every ending: Ending {
    if every group: Group { not is_trap(tree, case, parent, group) } {
      can_end(tree, case, parent, ending) == can_end(tree, case, to, ending)
    }
  } by {
    one_move(tree, case, parent, ending)
  }
}

proof fn all_are_kept(of_items: [HeadingId?], codes: [HeadingId]) {
  require of_items.size == codes.size, every at, code in codes { of_items[at] == code }
  claim not of_items.has(none) and of_items.filter_map(code => code) == codes

  if codes.size > 0 {
    all_are_kept(of_items[..codes.size - 1], codes[..codes.size - 1])
  }
}

proof fn code_comes_from_items(tree: Tariff, actual: Actual) {
  claim if actual.is_set and actual.components is some(items) {
    code_of(tree, actual)
      == code_given(tree, actual, items.map(item => code_of(tree, inside(actual, item))))
  }
}

// If a case has its items' own codes, its ending is the goods' ending.
pub proof fn case_is_complete(tree: Tariff, case: Case, start: HeadingId?, ending: Ending) {
  require has_own_codes(tree, case),
    starts_at(tree, case, start),
    must_end(tree, case, start, ending)
  claim match ending {
    :code(leaf) => if Int(leaf) < tree.headings.size { code_of(tree, case.goods) == leaf }
    :dead_end(under) => is_dead_end(tree, case.goods, under)
  }

  spec of_items = case.items().map(item => code_of(tree, inside(case.goods, item)))
  all_are_kept(of_items, case.codes)
  code_comes_from_items(tree, case.goods)
  if ending is :code(leaf) and Int(leaf) < tree.headings.size {
    spec all = range_list(0, tree.headings.size).map(at => HeadingId.at(tree.headings, at))
    prove all[Int(leaf)] == leaf
  }
}

proof fn ends_by_way_of(
  tree: Tariff,
  case: Case,
  at: HeadingId?,
  goal: HeadingId?,
  ending: Ending,
  moves: Int,
) {
  require can_end(tree, case, goal, ending)
  decreases max(moves, 0)
  claim if gets_within(tree, case, at, goal, moves) { can_end(tree, case, at, ending) }

  one_move(tree, case, at, ending)
  if moves > 0 {
    prove every next: HeadingId {
      if gets_within(tree, case, next, goal, moves - 1) { can_end(tree, case, next, ending) }
    } by {
      ends_by_way_of(tree, case, next, goal, ending, moves - 1)
    }
  }
}

// The top leads to every ending that a start on the way does, so that start can't add another.
pub proof fn shortcut_ends_alike(tree: Tariff, case: Case, start: HeadingId, code: HeadingId) {
  require has_own_codes(tree, case),
    names_start(tree, case.goods, start),
    goes_through(tree, case, start)
  require must_end(tree, case, none, :code(code))
  claim if code_of(tree, case.goods) is some(leaf) { leaf == code }
  claim case.goods.is_set or every under: HeadingId? { not is_dead_end(tree, case.goods, under) }

  prove every ending: Ending {
    every moves: Moves {
      if can_end(tree, case, start, ending) and gets_within(tree, case, none, start, moves.count) {
        can_end(tree, case, none, ending)
      }
    }
  } by {
    ends_by_way_of(tree, case, none, start, ending, moves.count)
  }

  prove every ending: Ending {
    if is_fated(tree, case, ending) { ending == :code(code) }
  }

  spec of_items = case.items().map(item => code_of(tree, inside(case.goods, item)))
  all_are_kept(of_items, case.codes)
  code_comes_from_items(tree, case.goods)
}

proof fn keeps_circling(
  tree: Tariff,
  case: Case,
  among: Group,
  at: HeadingId?,
  ending: Ending,
  moves: Int,
) {
  require is_circling(tree, case, among), goes_on(tree, case, among, at)
  decreases max(moves, 0)
  claim not ends_within(tree, case, at, ending, moves)

  if moves > 0 {
    prove every next in among.headings { not ends_within(tree, case, next, ending, moves - 1) } by {
      keeps_circling(tree, case, among, next, ending, moves - 1)
    }
  }
}

pub proof fn circling_has_no_end(tree: Tariff, case: Case, among: Group) {
  require has_own_codes(tree, case), is_circling(tree, case, among)
  claim code_of(tree, case.goods) is none
  claim case.goods.is_set or every under: HeadingId? { not is_dead_end(tree, case.goods, under) }

  prove every start: HeadingId? {
    every ending: Ending {
      every moves: Moves {
        if starts_at(tree, case, start) { not ends_within(tree, case, start, ending, moves.count) }
      }
    }
  } by {
    keeps_circling(tree, case, among, start, ending, moves.count)
  }

  prove every ending: Ending { not is_fated(tree, case, ending) }

  spec of_items = case.items().map(item => code_of(tree, inside(case.goods, item)))
  all_are_kept(of_items, case.codes)
  code_comes_from_items(tree, case.goods)
}
