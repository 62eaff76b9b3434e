// Sorts the headings of one level by what their descriptions and notes say about some goods.
import ./actual { is_left_out }
import ./classification { Basis }
import ./condition { Truth }
import ./contender { Contender, Doubt }
import ./exclusion { is_binding, is_clear }
import ./product { Product }
import ./tariff { HeadingId, NoteId, Tariff }

// For each heading, the positions of a set's items whose own codes are at or under it.
pub type Contents = Map<HeadingId, List<Int>>

// A note of `heading` that may send the goods to `destination`, once `doubt` is settled.
pub data Detour { heading: HeadingId, destination: HeadingId, doubt: Doubt }

pub data Survey {
  takers: List<Contender> = [],   // These take the goods, or may.
  senders: List<Contender> = [],  // These describe the goods, and surely send them elsewhere.
  detours: List<Detour> = [],
  exclusions: List<NoteId> = [],  // These notes beat their own heading's description.
}

// Returns the headings that compete. A note that sends the goods elsewhere beats every description
// on the level.
pub fn Survey.rivals(self) -> [Contender] {
  if @senders.is_empty() { @takers } else { @senders }
}

// A doubt is about something that's really left out. Without one, the heading either sends the
// goods on by a note of its own that covers them, or has no note that covers them.
pub spec fn is_sound(tree: Tariff, goods: Product, rival: Contender) -> Bool {
  match (rival.doubt, rival.sent_by) {
    (some(doubt), note) => note is none and is_left_out(goods, doubt.missing)
    (none, some(note)) => {
      note.heading == rival.heading
        and is_binding(tree, goods, note)
        and tree.note(note).send_to is not none
    }
    (none, none) => is_clear(tree, goods, rival.heading)
  }
}

pub fn of_level(tree: Tariff, goods: Product, contents: Contents, level: [HeadingId]) -> Survey {
  claim every rival in result.rivals() { level.has(rival.heading) and is_sound(tree, goods, rival) }
  claim every detour in result.detours { is_left_out(goods, detour.doubt.missing) }

  var found = Survey {}, others = List<HeadingId>()
  for heading in level {
    invariant every rival in found.takers {
      level.has(rival.heading) and is_sound(tree, goods, rival)
    }

    invariant every rival in found.senders {
      level.has(rival.heading) and rival.sent_by is not none and is_sound(tree, goods, rival)
    }

    invariant every other in others { level.has(other) }

    terms = tree.terms(heading)
    matches = terms.scope.covers(goods)
    if matches is not :no {
      found.add(tree, goods, heading, :described, matches)
    } else if contents.get(heading) is some(items) {
      found.add(tree, goods, heading, :holds(items), :yes)
    } else if terms.is_other {
      others.push(heading)
    }
  }

  if found.takers.is_empty() and found.senders.is_empty() {
    for heading in others {
      invariant every rival in found.takers {
        level.has(rival.heading) and is_sound(tree, goods, rival)
      }

      invariant every rival in found.senders {
        level.has(rival.heading) and rival.sent_by is not none and is_sound(tree, goods, rival)
      }

      found.add(tree, goods, heading, :other, :yes)
    }
  }

  found.senders = with_chains_resolved(tree, found.senders)
  found
}

// One sender's note may lead into another sender, whose own note then passes the goods on, so each
// is given the end of its chain. A chain with no end is the only one kept: following it reports the
// circle, which no tie-breaker may hide.
fn with_chains_resolved(tree: Tariff, senders: [Contender]) -> List<Contender> {
  claim every each in result {
    any sender in senders {
      each.heading == sender.heading
        and each.sent_by == sender.sent_by
        and each.doubt == sender.doubt
    }
  }

  onward = Map.of(senders, each => (each.heading, each.destination))
  var resolved = List<Contender>()
  for sender in senders {
    destination = chain_end(tree, onward, sender.destination) else return [sender]
    resolved.push(Contender { ..sender, destination })
  }

  resolved
}

fn chain_end(tree: Tariff, onward: Map<HeadingId, HeadingId>, start: HeadingId) -> HeadingId? {
  var at = start
  for _ in 0..onward.size {
    next = tree.lineage(at).filter_map(id => onward.get(id))
    at = next.first() else return at
  }

  none
}

// Only a heading that may match is added. The goods would never get to another, so its notes have
// no say.
fn Survey.add(
  edit self,
  tree: Tariff,
  goods: Product,
  heading: HeadingId,
  basis: Basis,
  matches: Truth,
) {
  proved require if matches is :unknown(gap) { is_left_out(goods, gap) }

  claim every rival in @takers {
    (old @takers).has(rival) or (rival.heading == heading and is_sound(tree, goods, rival))
  }

  claim every rival in @senders {
    (old @senders).has(rival)
      or (rival.heading == heading and rival.sent_by is not none and is_sound(tree, goods, rival))
  }

  claim every detour in @detours {
    (old @detours).has(detour) or is_left_out(goods, detour.doubt.missing)
  }

  excluded = exclusion.find(tree, goods, heading)
  var doubt: Doubt? = none
  if matches is :unknown(missing) {
    doubt = Doubt { missing, note: none }
  } else if excluded.open.first() is some(open) {
    doubt = Doubt { missing: open.missing, note: open.note }
  }

  if doubt is some(unsettled) {
    for open in excluded.open { @add_detour(tree, open.note, unsettled) }
    if excluded.applies is some(note) { @add_detour(tree, note, unsettled) }
  }

  note = excluded.applies else {
    @takers.push(Contender { heading, basis, doubt, destination: heading, sent_by: none })
    return
  }

  if doubt is none {
    @exclusions.push(note)
    if tree.note(note).send_to is some(destination) {
      @senders.push(Contender { heading, basis, doubt, destination, sent_by: note })
    }
  }
}

fn Survey.add_detour(edit self, tree: Tariff, note: NoteId, doubt: Doubt) {
  destination = tree.note(note).send_to else return
  @detours.push(Detour { heading: note.heading, destination, doubt })
}
