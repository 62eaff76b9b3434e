// Sorts the prospects of one level by what they do with the goods, to find who competes for them.
import ./actual { Actual, fills_in, is_left_out }
import ./contender { Contender, Doubt }
import ./exclusion { is_binding, is_clear, is_excluded, sends_to }
import ./fate {
  Group, blocks, is_best, is_trap, level_is_decided, note_is_followed, obstacle, same_fate,
  trap_has_no_end,
}
import ./goods { Goods }
import ./prospect { Prospect, Prospects }
import ./rules { Case, is_barred, is_rival, items_under, matches, outranks, takes }
import ./tariff { HeadingId, NoteId, Tariff }

part proofs/survey

// For each heading, the positions of a set's items whose own codes are at or under it.
pub type Contents = Map<HeadingId, List<Int>>

// A note of `heading` that may send the goods to `destination`, once `doubt` is settled.
pub data Detour { heading: HeadingId, destination: HeadingId, doubt: Doubt }

pub data Survey {
  takers: List<Contender> = [],   // These take the goods, or may.
  senders: List<Contender> = [],  // These describe the goods, and surely send them elsewhere.
  detours: List<Detour> = [],
  exclusions: List<NoteId> = [],  // These notes beat their own heading's description.
}

// Returns the headings that compete. A note that sends the goods elsewhere beats every description
// on the level.
pub fn Survey.rivals(self) -> [Contender] {
  if @senders.is_empty() { @takers } else { @senders }
}

// A doubt is about something that's really left out. Without one, the heading either sends the
// goods on by a note of its own that covers them, or has no note that covers them.
pub spec fn is_sound(tree: Tariff, goods: Goods, rival: Contender) -> Bool {
  match (rival.doubt, rival.sent_by) {
    (some(doubt), note) => note is none and is_left_out(tree.families, goods, doubt.missing)
    (none, some(note)) => {
      note.heading == rival.heading
        and is_binding(tree, goods, note)
        and tree.note(note).send_to is not none
    }
    (none, none) => is_clear(tree, goods, rival.heading)
  }
}

// These are the contents of a set whose items have these codes.
pub spec fn lists_items(tree: Tariff, contents: Contents, codes: [HeadingId]) -> Bool {
  every id: HeadingId {
    under = items_under(tree, codes, id)
    if contents.get(id) is some(items) {
      items == under and not under.is_empty()
    } else {
      under.is_empty()
    }
  }
}

// `case` is one way that the goods could turn out, and its items have the codes that were found.
pub spec fn is_possible(tree: Tariff, goods: Goods, contents: Contents, case: Case) -> Bool {
  case.is_of(goods) and lists_items(tree, contents, case.codes)
}

// The heading sends the actual goods to where one of the detours leads.
pub spec fn Survey.has_detour(self, tree: Tariff, case: Case, id: HeadingId) -> Bool {
  any detour in @detours { sends_to(tree, case.goods, id) == detour.destination }
}

// If every rival is in doubt, the "other" headings haven't been looked at.
spec fn Survey.is_firm(self) -> Bool {
  @rivals().is_empty() or any rival in @rivals() { rival.doubt is none }
}

// Every heading that competes for the actual goods is one of its rivals, or on a detour. And each
// sure rival does compete, unless detours take the goods from them all.
spec fn Survey.has_the_rivals(self, tree: Tariff, case: Case, parent: HeadingId?) -> Bool {
  misses_none = every id: HeadingId {
    if is_rival(tree, case, parent, id) and not @has_detour(tree, case, id) {
      any rival in @rivals() {
        rival.heading == id and (rival.sent_by is not none) == is_excluded(tree, case.goods, id)
      }
    }
  }

  all_compete = every rival in @rivals() {
    if rival.doubt is none { is_rival(tree, case, parent, rival.heading) }
  }

  only_detours_compete = (any id: HeadingId { is_rival(tree, case, parent, id) })
    and every id: HeadingId {
      if is_rival(tree, case, parent, id) { @has_detour(tree, case, id) }
    }

  (every rival in @rivals() { is_true(tree, case, rival) })
    and if @is_firm() { misses_none and (all_compete or only_detours_compete) }
}

// It's sure, it outranks every rival that leads somewhere else, and no detour does.
pub spec fn is_ahead(
  tree: Tariff,
  case: Case,
  rivals: [Contender],
  detours: [Detour],
  winner: Contender,
) -> Bool {
  winner.doubt is none
    and (every detour in detours { detour.destination == winner.destination })
    and every rival in rivals {
      rival.destination == winner.destination or outranks(tree, case, winner.heading, rival.heading)
    }
}

// The rules take the actual goods wherever a rival that's ahead does. If it found nothing, there's
// nothing to find.
pub spec fn Survey.is_right(self, tree: Tariff, case: Case, parent: HeadingId?) -> Bool {
  (every rival in @rivals() {
    rival.fits(tree, case)
      and if is_ahead(tree, case, @rivals(), @detours, rival) {
        same_fate(tree, case, parent, rival.heading)
      }
  })
    and if @rivals().is_empty() and @detours.is_empty() {
      every id: HeadingId { not is_rival(tree, case, parent, id) }
    }
}

pub fn of_level(
  tree: Tariff,
  goods: Goods,
  contents: Contents,
  parent: HeadingId?,
  prospects: Prospects,
) -> Survey {
  proved require prospects.cover(tree, goods, contents, parent, tree.level(parent))

  claim every rival in result.rivals() {
    tree.is_child(rival.heading, parent) and is_sound(tree, goods, rival)
  }

  claim every detour in result.detours { is_left_out(tree.families, goods, detour.doubt.missing) }

  claim every case: Case {
    if is_possible(tree, goods, contents, case) and obstacle(tree, case, parent) is none {
      result.is_right(tree, case, parent)
    }
  }

  var found = sort_out(tree, goods, contents, parent, prospects)
  spec sorted = found
  found.senders = with_chains_resolved(tree, found.senders)
  prove every case: Case {
    if is_possible(tree, goods, contents, case) and obstacle(tree, case, parent) is none {
      found.is_right(tree, case, parent)
    }
  } by {
    survey_is_right(tree, goods, case, parent, sorted, found)
  }

  found
}

// Here a sender's destination is still the heading that its own note names.
fn sort_out(
  tree: Tariff,
  goods: Goods,
  contents: Contents,
  parent: HeadingId?,
  prospects: Prospects,
) -> Survey {
  proved require prospects.cover(tree, goods, contents, parent, tree.level(parent))

  claim result.is_sound(tree, goods, parent)
  claim every case: Case {
    if is_possible(tree, goods, contents, case) { result.has_the_rivals(tree, case, parent) }
  }

  var found = Survey {}
  for at, each in prospects.matching {
    invariant found.is_sound(tree, goods, parent)
    invariant every case: Case {
      if is_possible(tree, goods, contents, case) {
        found.is_true(tree, case, false) and every done in prospects.matching[..at] {
          found.allows_for(tree, case, done.rival.heading)
        }
      }
    }

    found.add(tree, goods, each)
  }

  is_left_over = found.takers.is_empty() and found.senders.is_empty()
  if is_left_over {
    for at, heading in prospects.others {
      invariant found.is_sound(tree, goods, parent)
      invariant every case: Case {
        if is_possible(tree, goods, contents, case) {
          found.is_true(tree, case, true) and every id in tree.level(parent) {
            found.allows_for(tree, case, id)
              or prospects.others[at..].has(id)
              or not (matches(tree, case, id) or tree.headings[id].terms.is_other)
          }
        }
      }

      found.add(tree, goods, prospect.of_other(tree, goods, heading))
    }
  }

  prove every case: Case {
    if is_possible(tree, goods, contents, case) { found.has_the_rivals(tree, case, parent) }
  } by {
    rivals_are_found(tree, goods, case, parent, found, is_left_over)
  }

  found
}

// One sender's note may lead into another sender, whose own note then passes the goods on, so each
// is given the end of its chain. A chain with no end is the only one kept: following it reports the
// circle, which no tie-breaker may hide.
fn with_chains_resolved(tree: Tariff, senders: [Contender]) -> List<Contender> {
  claim every each in result {
    any sender in senders {
      each.heading == sender.heading
        and each.sent_by == sender.sent_by
        and each.doubt == sender.doubt
    }
  }

  claim are_resolved(tree, senders, result)

  if senders.is_empty() { return [] }

  onward = Map.of(senders, each => (each.heading, each.destination))

  prove every case: Case {
    every parent: HeadingId? {
      if are_sending(tree, case, parent, senders) { is_onward(tree, case, parent, onward) }
    }
  }

  var resolved = List<Contender>(), ends = Ends()
  for at, sender in senders {
    invariant resolved.size == at
      and every i, each in resolved { is_ended(tree, senders, senders[i], each) }

    destination = chain_end(tree, onward, edit ends, sender.heading) else return [sender]
    resolved.push(Contender { ..sender, destination })
  }

  resolved
}

// Where the chain ends from each place that one has passed, so that no link is followed again.
type Ends = Map<HeadingId, HeadingId>

// A chain that passes more senders than there are has passed one twice, and has no end.
fn chain_end(
  tree: Tariff,
  onward: Map<HeadingId, HeadingId>,
  edit ends: Ends,
  start: HeadingId,
) -> HeadingId? {
  proved require are_ends(tree, onward, ends)

  claim are_ends(tree, onward, ends)
  claim if result is some(end) { is_end(tree, onward, start, end) }
  claim if result is none {
    any group: Group { group.holds(tree, start) and is_closed(tree, onward, group) }
  }

  var at = start, path = List<HeadingId>()
  spec var passed = Group { headings: [] }
  for count in 0..onward.size + 1 {
    invariant leads_on(tree, onward, start, at)
      and every id in path { leads_on(tree, onward, id, at) }
    invariant passed.headings.size == count
      and if count == 0 { at == start } else { passed.holds(tree, start) }
    invariant every id in passed.headings {
      onward.get(id) is some(to) and (to == at or passed.holds(tree, to))
    }

    // Once a sender is passed twice, those passed so far lead only to each other.
    invariant passed.headings.all_distinct(id => id)
      or any group: Group { group.holds(tree, start) and is_closed(tree, onward, group) }

    if ends.get(at) is some(end) { return remember(edit ends, path, end) }

    sender =
      tree.lineage(at).first_where(id => onward.has(id)) else return remember(edit ends, path, at)
    next = onward.get(sender) else panic("it was just found")
    prove every case: Case {
      every parent: HeadingId? {
        if is_onward(tree, case, parent, onward) { passes_on(tree, case, parent, at, next) }
      }
    } by {
      sender_passes_on(tree, case, parent, sender, at, next)
    }

    prove if passed.headings.has(sender) { is_closed(tree, onward, passed) }
    spec passed = Group { headings: passed.headings + [sender] }
    path.push(at)
    at = next
  }

  prove if passed.headings.all_distinct(id => id) { passed.headings.size <= onward.size } by {
    pigeonhole(passed.headings, id => id, onward.keys())
  }

  none
}

fn remember(edit ends: Ends, path: [HeadingId], end: HeadingId) -> HeadingId {
  claim result == end
  claim every id, to in ends { (path.has(id) and to == end) or (old ends).get(id) == to }

  for id in path { ends[id] = end }
  end
}

fn Survey.add(edit self, tree: Tariff, goods: Goods, each: Prospect) {
  proved require each.is_sound(tree, goods)

  claim every rival in @takers {
    (old @takers).has(rival) or (rival.sent_by is none and is_made_from(tree, goods, rival, each))
  }

  claim every rival in @senders {
    (old @senders).has(rival)
      or (rival.sent_by is not none and is_made_from(tree, goods, rival, each))
  }

  claim every detour in @detours {
    (old @detours).has(detour) or is_left_out(tree.families, goods, detour.doubt.missing)
  }

  claim every case: Case {
    every id: HeadingId {
      if case.is_of(goods) and (id == each.rival.heading or (old self).allows_for(tree, case, id)) {
        @allows_for(tree, case, id)
      }
    }
  }

  excluded = each.excluded
  var doubt = each.rival.doubt
  if doubt is none and excluded.open.first() is some(open) {
    doubt = Doubt { missing: open.missing, note: open.note }
  }

  if doubt is some(unsettled) {
    for at, open in excluded.open {
      invariant every detour in old @detours { @detours.has(detour) }
      invariant every earlier in excluded.open[..at] {
        if tree.note(earlier.note).send_to is some(to) {
          any detour in @detours { detour.destination == to }
        }
      }

      @add_detour(tree, open.note, unsettled)
    }

    if excluded.applies is some(note) { @add_detour(tree, note, unsettled) }
  }

  note = excluded.applies else {
    @takers.push(Contender { ..each.rival, doubt })
    return
  }

  if doubt is none {
    @exclusions.push(note)
    if tree.note(note).send_to is some(destination) {
      @senders.push(Contender { ..each.rival, destination, sent_by: note })
    }
  }
}

fn Survey.add_detour(edit self, tree: Tariff, note: NoteId, doubt: Doubt) {
  destination = tree.note(note).send_to else return
  @detours.push(Detour { heading: note.heading, destination, doubt })
}
