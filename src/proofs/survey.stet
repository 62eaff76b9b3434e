// Why a survey misses no heading that competes for the goods.
part of survey

// Unless it's in doubt, the heading does with the goods what the contender says.
spec fn is_routed(tree: Tariff, actual: Actual, rival: Contender) -> Bool {
  if rival.sent_by is none {
    rival.destination == rival.heading
      and (rival.doubt is not none or not is_excluded(tree, actual, rival.heading))
  } else {
    rival.doubt is none and sends_to(tree, actual, rival.heading) == rival.destination
  }
}

spec fn is_true(tree: Tariff, case: Case, rival: Contender) -> Bool {
  rival.fits(tree, case)
    and is_routed(tree, case.goods, rival)
    and if rival.basis is :other {
      Int(rival.heading) < tree.headings.size and tree.headings[rival.heading].terms.is_other
    }
}

spec fn is_made_from(tree: Tariff, goods: Goods, rival: Contender, source: Prospect) -> Bool {
  rival.heading == source.rival.heading
    and rival.basis == source.rival.basis
    and (if source.rival.doubt is not none { rival.doubt is not none })
    and is_sound(tree, goods, rival)
    and every actual: Actual {
      if fills_in(actual, goods) { is_routed(tree, actual, rival) }
    }
}

// If the heading turns out to take the goods, the survey has allowed for what it does with them.
spec fn Survey.allows_for(self, tree: Tariff, case: Case, id: HeadingId) -> Bool {
  if not is_excluded(tree, case.goods, id) {
    return any taker in @takers { taker.heading == id }
  }

  is_barred(tree, case, id)
    or @has_detour(tree, case, id)
    or any sender in @senders { sender.heading == id }
}

// All of its contenders are "other" headings, or none is.
spec fn Survey.is_true(self, tree: Tariff, case: Case, are_others: Bool) -> Bool {
  (every rival in @takers {
    is_true(tree, case, rival) and (rival.basis is :other) == are_others
  })
    and every rival in @senders {
      is_true(tree, case, rival) and (rival.basis is :other) == are_others
    }
}

spec fn Survey.is_sound(self, tree: Tariff, goods: Goods, parent: HeadingId?) -> Bool {
  (every rival in @takers {
    tree.is_child(rival.heading, parent) and rival.sent_by is none and is_sound(tree, goods, rival)
  })
    and (every rival in @senders {
      tree.is_child(rival.heading, parent)
        and rival.sent_by is not none
        and is_sound(tree, goods, rival)
    })
    and every detour in @detours { is_left_out(tree.families, goods, detour.doubt.missing) }
}

proof fn rivals_are_found(
  tree: Tariff,
  goods: Goods,
  case: Case,
  parent: HeadingId?,
  found: Survey,
  are_others: Bool,
) {
  require found.is_sound(tree, goods, parent), found.is_true(tree, case, are_others)
  require are_others or not found.rivals().is_empty()
  require every id: HeadingId {
    if tree.is_child(id, parent)
        and (matches(tree, case, id) or (are_others and tree.headings[id].terms.is_other)) {
      found.allows_for(tree, case, id)
    }
  }

  claim found.has_the_rivals(tree, case, parent)

  // Only a detour can keep an "other" heading from taking the goods.
  prove every id: HeadingId {
    if are_others and takes(tree, case, parent, id) and matches(tree, case, id) {
      found.has_detour(tree, case, id) and is_rival(tree, case, parent, id)
    }
  }
}

// The goods have got to the level under `parent`, and each of these headings on it sends them on.
spec fn is_onward(
  tree: Tariff,
  case: Case,
  parent: HeadingId?,
  onward: Map<HeadingId, HeadingId>,
) -> Bool {
  every id, to in onward {
    blocks(tree, case, parent, id) and sends_to(tree, case.goods, id) == to
  }
}

spec fn are_sending(tree: Tariff, case: Case, parent: HeadingId?, senders: [Contender]) -> Bool {
  every sender in senders {
    blocks(tree, case, parent, sender.heading)
      and sends_to(tree, case.goods, sender.heading) == sender.destination
  }
}

// Goods at `from` are passed on to `to`, so they have the same fate and can't have left a trap.
spec fn passes_on(
  tree: Tariff,
  case: Case,
  parent: HeadingId?,
  from: HeadingId,
  to: HeadingId,
) -> Bool {
  same_fate(tree, case, from, to) and every group: Group {
    if is_trap(tree, case, parent, group) and group.holds(tree, from) { group.holds(tree, to) }
  }
}

// The same, wherever the senders are those of `onward`.
spec fn leads_on(
  tree: Tariff,
  onward: Map<HeadingId, HeadingId>,
  from: HeadingId,
  to: HeadingId,
) -> Bool {
  every case: Case {
    every parent: HeadingId? {
      if is_onward(tree, case, parent, onward) { passes_on(tree, case, parent, from, to) }
    }
  }
}

// Goods at `from` are passed on to `end`, and no sender passes them any further.
spec fn is_end(
  tree: Tariff,
  onward: Map<HeadingId, HeadingId>,
  from: HeadingId,
  end: HeadingId,
) -> Bool {
  leads_on(tree, onward, from, end) and every id, _ in onward { not tree.is_within(end, id) }
}

spec fn are_ends(tree: Tariff, onward: Map<HeadingId, HeadingId>, ends: Ends) -> Bool {
  every from, end in ends { is_end(tree, onward, from, end) }
}

proof fn one_heading_a_level(
  tree: Tariff,
  parent: HeadingId?,
  at: HeadingId,
  a: HeadingId,
  b: HeadingId,
) {
  decreases Int(at)
  claim if tree.is_child(a, parent)
      and tree.is_child(b, parent)
      and tree.is_within(at, a)
      and tree.is_within(at, b) {
    a == b
  }

  if Int(at) < tree.headings.size and tree.headings[at].parent is some(above) {
    one_heading_a_level(tree, parent, above, a, b)
  }
}

proof fn sender_passes_on(
  tree: Tariff,
  case: Case,
  parent: HeadingId?,
  id: HeadingId,
  at: HeadingId,
  to: HeadingId,
) {
  require blocks(tree, case, parent, id),
    tree.is_within(at, id),
    sends_to(tree, case.goods, id) == to
  claim passes_on(tree, case, parent, at, to)

  note_is_followed(tree, case, parent, id, at)
  prove every other: HeadingId {
    if tree.is_child(other, parent) and tree.is_within(at, other) { other == id }
  } by {
    one_heading_a_level(tree, parent, at, other, id)
  }
}

// Each of these senders leads back into one of them.
spec fn is_closed(tree: Tariff, onward: Map<HeadingId, HeadingId>, group: Group) -> Bool {
  every id in group.headings { onward.get(id) is some(to) and group.holds(tree, to) }
}

// The sender is in a group that would be a trap, if all the senders were rivals.
spec fn is_endless(tree: Tariff, senders: [Contender], sender: Contender) -> Bool {
  any group: Group {
    group.holds(tree, sender.heading) and every id in group.headings {
      any each in senders { each.heading == id and group.holds(tree, each.destination) }
    }
  }
}

// `ended` is the sender, with the end of its chain as its destination.
spec fn is_ended(tree: Tariff, senders: [Contender], sender: Contender, ended: Contender) -> Bool {
  ended == Contender { ..sender, destination: ended.destination }
    and (every each in senders { not tree.is_within(ended.destination, each.heading) })
    and every case: Case {
      every parent: HeadingId? {
        if are_sending(tree, case, parent, senders) {
          passes_on(tree, case, parent, sender.heading, ended.destination)
        }
      }
    }
}

spec fn are_resolved(tree: Tariff, senders: [Contender], resolved: [Contender]) -> Bool {
  (resolved.size == senders.size
      and every at, sender in senders { is_ended(tree, senders, sender, resolved[at]) })
    or (resolved.size == 1 and senders.has(resolved[0]) and is_endless(tree, senders, resolved[0]))
}

proof fn detour_is_followed(
  tree: Tariff,
  case: Case,
  parent: HeadingId?,
  found: Survey,
  to: HeadingId,
) {
  require obstacle(tree, case, parent) is none,
    every detour in found.detours { detour.destination == to }
  claim every id: HeadingId {
    if is_rival(tree, case, parent, id) and found.has_detour(tree, case, id) {
      sends_to(tree, case.goods, id) == to and same_fate(tree, case, id, to)
    }
  }

  prove every id: HeadingId {
    if tree.is_child(id, parent) and sends_to(tree, case.goods, id) == to {
      same_fate(tree, case, id, to)
    }
  } by {
    note_is_followed(tree, case, parent, id, id)
  }
}

proof fn endless_sender_decides(
  tree: Tariff,
  case: Case,
  parent: HeadingId?,
  found: Survey,
  sender: Contender,
) {
  require obstacle(tree, case, parent) is none, found.has_the_rivals(tree, case, parent)
  require are_sending(tree, case, parent, found.senders),
    every each in found.senders { each.doubt is none }
  require found.senders.has(sender), is_endless(tree, found.senders, sender)
  require every detour in found.detours { detour.destination == sender.destination }
  claim same_fate(tree, case, parent, sender.heading)

  if every each in found.senders { is_rival(tree, case, parent, each.heading) } {
    prove every group: Group {
      if is_trap(tree, case, parent, group) and group.holds(tree, sender.heading) {
        same_fate(tree, case, parent, sender.heading)
      }
    } by {
      trap_has_no_end(tree, case, parent, group, sender.heading)
    }
  } else {
    detour_is_followed(tree, case, parent, found, sender.destination)
    note_is_followed(tree, case, parent, sender.heading, sender.heading)

    prove every group: Group {
      if is_trap(tree, case, parent, group) { group.holds(tree, sender.destination) }
    } by {
      prove is_rival(tree, case, parent, group.headings[0])
    }

    prove every id: HeadingId {
      if is_rival(tree, case, parent, id) { same_fate(tree, case, parent, sender.destination) }
    } by {
      level_is_decided(tree, case, parent, id, sender.destination)
    }
  }
}

// `rivals` are the survey's, once each has the end of its chain.
proof fn best_rival_decides(
  tree: Tariff,
  case: Case,
  parent: HeadingId?,
  found: Survey,
  rivals: [Contender],
  winner: Contender,
) {
  require obstacle(tree, case, parent) is none, found.has_the_rivals(tree, case, parent)
  require rivals.size == found.rivals().size,
    every at, rival in found.rivals() {
      rivals[at].heading == rival.heading
        and rivals[at].doubt == rival.doubt
        and passes_on(tree, case, parent, rival.heading, rivals[at].destination)
        and every each in found.rivals() {
          each.sent_by is none or not tree.is_within(rivals[at].destination, each.heading)
        }
    }

  require rivals.has(winner), is_ahead(tree, case, rivals, found.detours, winner)
  claim same_fate(tree, case, parent, winner.heading)

  spec to = winner.destination
  detour_is_followed(tree, case, parent, found, to)

  // A chain of sure notes leaves the senders, so any trap has a detour in it.
  prove every group: Group {
    if is_trap(tree, case, parent, group) { group.holds(tree, to) }
  } by {
    spec first = group.headings[0]
    prove is_rival(tree, case, parent, first) and group.holds(tree, first)
    prove found.has_detour(tree, case, first) or any at, rival in found.rivals() {
      rival.heading == first and group.holds(tree, rivals[at].destination)
    }
  }

  prove every id: HeadingId {
    if is_rival(tree, case, parent, id) { same_fate(tree, case, parent, to) }
  } by {
    level_is_decided(tree, case, parent, id, to)
  }
}

proof fn survey_is_right(
  tree: Tariff,
  goods: Goods,
  case: Case,
  parent: HeadingId?,
  found: Survey,
  resolved: Survey,
) {
  require obstacle(tree, case, parent) is none,
    found.is_sound(tree, goods, parent),
    found.has_the_rivals(tree, case, parent)
  require resolved.takers == found.takers,
    resolved.detours == found.detours,
    are_resolved(tree, found.senders, resolved.senders)
  claim resolved.is_right(tree, case, parent)

  prove are_sending(tree, case, parent, found.senders)
  prove every winner in resolved.rivals() {
    if is_ahead(tree, case, resolved.rivals(), resolved.detours, winner) {
      same_fate(tree, case, parent, winner.heading)
    }
  } by {
    if found.senders.has(winner) and is_endless(tree, found.senders, winner) {
      endless_sender_decides(tree, case, parent, found, winner)
    } else {
      best_rival_decides(tree, case, parent, found, resolved.rivals(), winner)
    }
  }
}
