// Finds the headings of one level that are still in the running when a question is asked.
import ./classification { Basis }
import ./contender { Contender, Doubt }
import ./contest
import ./exclusion
import ./goods { Goods }
import ./survey { Contents }
import ./tariff { HeadingId, Tariff }

// What a heading might do with the goods, depending on the facts that aren't known.
data Prospect {
  rival: Contender,
  may_miss: Bool,  // It may not match, or a note may exclude the goods and name no other place.
  may_keep: Bool,
  may_send: Bool,
}

spec fn are_siblings(tree: Tariff, a: HeadingId, b: HeadingId) -> Bool {
  Int(a) < tree.headings.size and tree.is_child(b, tree.headings[a].parent)
}

// Returns the headings under `parent` that may yet win the goods or send them on, in their order.
pub fn of_level(
  tree: Tariff,
  goods: Goods,
  contents: Contents,
  parent: HeadingId?,
) -> List<HeadingId> {
  level = tree.level(parent)
  var matching = List<Prospect>(), others = List<Prospect>()
  for heading in level {
    invariant every each in matching { tree.is_child(each.rival.heading, parent) }
    invariant every each in others { tree.is_child(each.rival.heading, parent) }

    terms = tree.terms(heading)
    described = terms.scope.covers(tree.families, goods)
    if described is not :no {
      var each = prospect(tree, goods, heading, :described)
      if described is :unknown(missing) {
        each.rival.doubt = Doubt { missing, note: none }
        if not contents.has(heading) { each.may_miss = true }
      }

      matching.push(each)
    } else if contents.get(heading) is some(items) {
      matching.push(prospect(tree, goods, heading, :holds(items)))
    } else if terms.is_other {
      others.push(prospect(tree, goods, heading, :other))
    }
  }

  var found = Set.of(survivors(tree, goods, matching))
  if matching.all(each => each.may_miss) { found.extend(survivors(tree, goods, others)) }
  level.filter(id => found.has(id))
}

// Returns the prospect of a heading that's known to match.
fn prospect(tree: Tariff, goods: Goods, heading: HeadingId, take basis: Basis) -> Prospect {
  claim result.rival.heading == heading

  excluded = exclusion.find(tree, goods, heading)
  var notes = excluded.open.map(each => each.note)
  if excluded.applies is some(note) { notes.push(note) }

  Prospect {
    rival: Contender { heading, basis, doubt: none, destination: heading, sent_by: none },
    may_miss: notes.any(id => tree.note(id).send_to is none),
    may_keep: excluded.applies is none,
    may_send: notes.any(id => tree.note(id).send_to is not none),
  }
}

// Only a heading that can't miss puts others out of the running. Either it sends the goods on,
// which beats every description, or it competes for them.
fn survivors(tree: Tariff, goods: Goods, prospects: [Prospect]) -> List<HeadingId> {
  proved require every each in prospects {
    are_siblings(tree, prospects[0].rival.heading, each.rival.heading)
  }

  firm = prospects.filter(each => not each.may_miss)
  is_sent_on = firm.any(each => not each.may_keep)

  // A description in doubt is scored as if it held, which may be too high for a leader.
  sure = firm.filter(each => each.rival.doubt is none).map(each => each.rival)
  leaders = contest.hold(tree, goods, sure).left

  left = prospects.filter(each => {
    each.may_send
      or (each.may_keep and not is_sent_on and not is_behind(tree, goods, each.rival, leaders))
  })

  left.map(each => each.rival.heading)
}

// The leaders are level with each other, so one of them will do.
fn is_behind(tree: Tariff, goods: Goods, rival: Contender, leaders: [Contender]) -> Bool {
  proved require every leader in leaders { are_siblings(tree, leader.heading, rival.heading) }

  leaders.first() is some(leader) and not contest.hold(tree, goods, [leader, rival]).left.has(rival)
}
