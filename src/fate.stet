// Where the rules lead goods about which everything is known. Only claims use this module.
//
// Goods are always at a heading, or at none when they're at the top. They get to one by starting
// there, by winning its level, or by a note that names it.
import ./actual { Actual, actual_count_of, inside }
import ./exclusion { is_excluded, sends_to }
import ./rules { Case, is_rival, items_under, keeps_up, outranks, rank }
import ./tariff { HeadingId, Tariff }

part proofs/fate

pub spec type Ending = code(HeadingId) | dead_end(under: HeadingId?)

// These let a claim speak of any number of moves, and any group of headings.
spec data Moves { count: Int }
pub spec data Group { headings: List<HeadingId> }

// The goods give this heading's code as their start in this country.
pub spec fn names_start(tree: Tariff, actual: Actual, id: HeadingId) -> Bool {
  Int(id) < tree.headings.size
    and actual.start_at.get(tree.country_name) == tree.headings[id].terms.code
}

// A set's start has to hold one of its items, or have a condition on sets, met or not.
pub spec fn start_counts(tree: Tariff, case: Case, id: HeadingId) -> Bool {
  not case.goods.is_set
    or not items_under(tree, case.codes, id).is_empty()
    or (Int(id) < tree.headings.size and tree.headings[id].terms.scope.sets is not none)
}

// Goods start at the top, unless they name a start that counts. If no heading has the code that
// they give, they start nowhere.
pub spec fn starts_at(tree: Tariff, case: Case, at: HeadingId?) -> Bool {
  if at is some(id) {
    return names_start(tree, case.goods, id) and start_counts(tree, case, id)
  }

  not case.goods.start_at.has(tree.country_name) or any id: HeadingId {
    names_start(tree, case.goods, id) and not start_counts(tree, case, id)
  }
}

// The highest heading, at or above where the goods are, that has a note which covers them.
pub spec fn obstacle(tree: Tariff, case: Case, at: HeadingId?) -> HeadingId? {
  decreases if at is some(id) { Int(id) + 1 } else { 0 }

  id = at else return none
  if Int(id) >= tree.headings.size { return none }
  if obstacle(tree, case, tree.headings[id].parent) is some(above) { return above }
  if is_excluded(tree, case.goods, id) { id } else { none }
}

pub spec fn is_best(tree: Tariff, case: Case, parent: HeadingId?, id: HeadingId) -> Bool {
  is_rival(tree, case, parent, id) and every other: HeadingId {
    if is_rival(tree, case, parent, other) { not outranks(tree, case, other, id) }
  }
}

pub spec fn Group.holds(self, tree: Tariff, id: HeadingId) -> Bool {
  any heading in @headings { tree.is_within(id, heading) }
}

// They're rivals on one level, and each one's note sends the goods back into one of them.
pub spec fn is_trap(tree: Tariff, case: Case, parent: HeadingId?, group: Group) -> Bool {
  not group.headings.is_empty() and every id in group.headings {
    is_rival(tree, case, parent, id)
      and sends_to(tree, case.goods, id) is some(to)
      and group.holds(tree, to)
  }
}

// A note comes first. Otherwise the goods go down to the best rival, or to any of them in a tie.
// But no tie-breaker gets them past a circle among the rivals.
spec fn may_move(tree: Tariff, case: Case, at: HeadingId?, next: HeadingId) -> Bool {
  if obstacle(tree, case, at) is some(id) { return sends_to(tree, case.goods, id) == next }
  is_best(tree, case, at, next) and every group: Group { not is_trap(tree, case, at, group) }
}

pub spec fn stops(tree: Tariff, case: Case, at: HeadingId?, ending: Ending) -> Bool {
  if obstacle(tree, case, at) is some(id) {
    return sends_to(tree, case.goods, id) is none
      and ending is :dead_end(under)
      and tree.is_child(id, under)
  }

  if at is some(id) and tree.is_leaf(id) { return ending == :code(id) }
  ending == :dead_end(at) and every id: HeadingId { not is_rival(tree, case, at, id) }
}

spec fn ends_within(tree: Tariff, case: Case, at: HeadingId?, ending: Ending, moves: Int) -> Bool {
  decreases moves

  stops(tree, case, at, ending)
    or (moves > 0 and any next: HeadingId {
      may_move(tree, case, at, next) and ends_within(tree, case, next, ending, moves - 1)
    })
}

// Goods that are caught in a circle have no ending at all.
pub spec fn can_end(tree: Tariff, case: Case, at: HeadingId?, ending: Ending) -> Bool {
  opaque

  any moves: Moves { ends_within(tree, case, at, ending, moves.count) }
}

pub spec fn must_end(tree: Tariff, case: Case, at: HeadingId?, ending: Ending) -> Bool {
  every each: Ending { can_end(tree, case, at, each) == (each == ending) }
}

// It's the only ending that the goods can reach from where they start.
spec fn is_fated(tree: Tariff, case: Case, ending: Ending) -> Bool {
  any start: HeadingId? {
    starts_at(tree, case, start) and must_end(tree, case, start, ending)
  }
}

pub spec fn same_fate(tree: Tariff, case: Case, a: HeadingId?, b: HeadingId?) -> Bool {
  every ending: Ending {
    can_end(tree, case, a, ending) == can_end(tree, case, b, ending)
  }
}

spec fn gets_within(
  tree: Tariff,
  case: Case,
  at: HeadingId?,
  goal: HeadingId?,
  moves: Int,
) -> Bool {
  decreases moves

  at == goal
    or (moves > 0 and any next: HeadingId {
      may_move(tree, case, at, next) and gets_within(tree, case, next, goal, moves - 1)
    })
}

// From the top, the goods would get there by winning levels and following notes.
pub spec fn goes_through(tree: Tariff, case: Case, goal: HeadingId?) -> Bool {
  any moves: Moves { gets_within(tree, case, none, goal, moves.count) }
}

// The goods never stop, and wherever they move they stay among the same headings.
pub spec fn is_circling(tree: Tariff, case: Case, among: Group) -> Bool {
  (every start: HeadingId? {
    if starts_at(tree, case, start) { goes_on(tree, case, among, start) }
  }) and every id in among.headings { goes_on(tree, case, among, id) }
}

spec fn goes_on(tree: Tariff, case: Case, among: Group, at: HeadingId?) -> Bool {
  (every ending: Ending { not stops(tree, case, at, ending) }) and every next: HeadingId {
    if may_move(tree, case, at, next) { among.headings.has(next) }
  }
}

pub spec fn has_own_codes(tree: Tariff, case: Case) -> Bool {
  case.codes.size == case.items().size
    and every at, item in case.items() { code_of(tree, inside(case.goods, item)) == case.codes[at] }
}

// The code that the rules give the goods, if they give one. Each item of a set needs one first.
pub spec fn code_of(tree: Tariff, actual: Actual) -> HeadingId? {
  code_with(tree, actual, actual.components)
}

// The goods' components are passed beside them, which shows that the recursion ends.
spec fn code_with(tree: Tariff, actual: Actual, components: List<Actual>?) -> HeadingId? {
  if actual.is_set and components is some(items) {
    of_items = items.map(item => code_with(tree, inside(actual, item), item.components))
    return code_given(tree, actual, of_items)
  }

  code_given(tree, actual, [])
}

spec fn code_given(tree: Tariff, actual: Actual, of_items: [HeadingId?]) -> HeadingId? {
  if of_items.has(none) { return none }

  case = Case { goods: actual, codes: of_items.filter_map(code => code) }
  all = range_list(0, tree.headings.size).map(at => HeadingId.at(tree.headings, at))
  all.first_where(id => is_fated(tree, case, :code(id)))
}

// The rules leave the goods, or one of a set's items, with no heading under this one to take them.
pub spec fn is_dead_end(tree: Tariff, actual: Actual, under: HeadingId?) -> Bool {
  decreases actual_count_of(actual.components)

  if actual.is_set and actual.components is some(items) {
    of_items = items.map(item => code_of(tree, inside(actual, item)))
    return (any item in items { is_dead_end(tree, inside(actual, item), under) })
      or (not of_items.has(none)
        and is_fated(
          tree,
          Case { goods: actual, codes: of_items.filter_map(code => code) },
          :dead_end(under),
        ))
  }

  is_fated(tree, Case { goods: actual, codes: [] }, :dead_end(under))
}
