// Why a survey misses no heading that competes for the goods.
part of survey

// Unless it's in doubt, the heading does with the goods what the contender says.
spec fn is_routed(tree: Tariff, actual: Product, rival: Contender) -> Bool {
  if rival.sent_by is none {
    rival.destination == rival.heading
      and (rival.doubt is not none or not is_excluded(tree, actual, rival.heading))
  } else {
    rival.doubt is none and sends_to(tree, actual, rival.heading) == rival.destination
  }
}

spec fn is_true(tree: Tariff, case: Case, rival: Contender) -> Bool {
  rival.fits(tree, case)
    and is_routed(tree, case.goods, rival)
    and if rival.basis is :other {
      Int(rival.heading) < tree.headings.size and tree.headings[rival.heading].terms.is_other
    }
}

spec fn is_made_from(
  tree: Tariff,
  goods: Product,
  rival: Contender,
  heading: HeadingId,
  basis: Basis,
  described: Truth,
) -> Bool {
  rival.heading == heading
    and rival.basis == basis
    and (if described is :unknown(_) { rival.doubt is not none })
    and is_sound(tree, goods, rival)
    and every actual: Product {
      if fills_in(actual, goods) { is_routed(tree, actual, rival) }
    }
}

// If the heading turns out to take the goods, the survey has allowed for what it does with them.
spec fn Survey.allows_for(self, tree: Tariff, case: Case, id: HeadingId) -> Bool {
  if not is_excluded(tree, case.goods, id) {
    return any taker in @takers { taker.heading == id }
  }

  is_barred(tree, case, id)
    or @has_detour(tree, case, id)
    or any sender in @senders { sender.heading == id }
}

// All of its contenders are "other" headings, or none is.
spec fn Survey.is_true(self, tree: Tariff, case: Case, are_others: Bool) -> Bool {
  (every rival in @takers {
    is_true(tree, case, rival) and (rival.basis is :other) == are_others
  })
    and every rival in @senders {
      is_true(tree, case, rival) and (rival.basis is :other) == are_others
    }
}

spec fn Survey.is_sound(self, tree: Tariff, goods: Product, parent: HeadingId?) -> Bool {
  (every rival in @takers {
    tree.is_child(rival.heading, parent) and rival.sent_by is none and is_sound(tree, goods, rival)
  })
    and (every rival in @senders {
      tree.is_child(rival.heading, parent)
        and rival.sent_by is not none
        and is_sound(tree, goods, rival)
    })
    and every detour in @detours { is_left_out(goods, detour.doubt.missing) }
}

proof fn rivals_are_found(
  tree: Tariff,
  goods: Product,
  case: Case,
  parent: HeadingId?,
  found: Survey,
  are_others: Bool,
) {
  require found.is_sound(tree, goods, parent), found.is_true(tree, case, are_others)
  require are_others or not found.rivals().is_empty()
  require every id: HeadingId {
    if tree.is_child(id, parent)
        and (matches(tree, case, id) or (are_others and tree.headings[id].terms.is_other)) {
      found.allows_for(tree, case, id)
    }
  }

  claim found.has_the_rivals(tree, case, parent)

  prove every id: HeadingId {
    if found.is_firm() and takes(tree, case, parent, id) { found.allows_for(tree, case, id) }
  }

  // Only a detour can keep an "other" heading from taking the goods.
  prove every id: HeadingId {
    if are_others and takes(tree, case, parent, id) and matches(tree, case, id) {
      found.has_detour(tree, case, id) and is_rival(tree, case, parent, id)
    }
  }
}
