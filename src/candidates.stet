// Finds the headings of one level that are still in the running when a question is asked.
//
// They come from the same prospects as the survey, but differ from it on purpose. A survey only has
// to find whether some doubt matters, so it lets a heading in doubt compete as if it matched, and
// looks at the "other" headings only if none may. The candidates have to allow for every answer. So
// here a heading that may miss the goods beats nobody, and doesn't keep the "other" headings out.
import ./contender { Contender }
import ./contest
import ./goods { Goods }
import ./prospect { Prospect, Prospects }
import ./survey { Contents }
import ./tariff { HeadingId, Tariff }

spec fn are_siblings(tree: Tariff, a: HeadingId, b: HeadingId) -> Bool {
  Int(a) < tree.headings.size and tree.is_child(b, tree.headings[a].parent)
}

// Returns the headings under `parent` that may yet win the goods or send them on, in their order. A
// tie-breaker that lacks something may leave in one that has already lost.
pub fn of_level(
  tree: Tariff,
  goods: Goods,
  contents: Contents,
  parent: HeadingId?,
  prospects: Prospects,
) -> List<HeadingId> {
  proved require prospects.cover(tree, goods, contents, parent, tree.level(parent))

  var found = Set.of(survivors(tree, goods, contents, prospects.matching))
  if prospects.matching.all(each => may_miss(tree, contents, each)) {
    others = prospects.others.map(heading => prospect.of_other(tree, goods, heading))
    found.extend(survivors(tree, goods, contents, others))
  }

  tree.level(parent).filter(id => found.has(id))
}

// It may not match, or a note may exclude the goods and name no other place. A heading that holds
// some of a set's items matches however its description turns out.
fn may_miss(tree: Tariff, contents: Contents, each: Prospect) -> Bool {
  (each.rival.doubt is not none and not contents.has(each.rival.heading))
    or each.excluded.any_note(id => tree.note(id).send_to is none)
}

fn may_keep(each: Prospect) -> Bool { each.excluded.applies is none }

fn may_send(tree: Tariff, each: Prospect) -> Bool {
  each.excluded.any_note(id => tree.note(id).send_to is not none)
}

// Only a heading that can't miss puts others out of the running. Either it sends the goods on,
// which beats every description, or it competes for them.
fn survivors(
  tree: Tariff,
  goods: Goods,
  contents: Contents,
  prospects: [Prospect],
) -> List<HeadingId> {
  proved require every each in prospects {
    are_siblings(tree, prospects[0].rival.heading, each.rival.heading)
  }

  firm = prospects.filter(each => not may_miss(tree, contents, each))
  is_sent_on = firm.any(each => not may_keep(each))

  // A description in doubt is scored as if it held, which may be too high for a leader.
  sure = firm.filter(each => each.rival.doubt is none).map(each => each.rival)
  leaders = contest.hold(tree, goods, sure).left

  left = prospects.filter(each => {
    may_send(tree, each)
      or (may_keep(each) and not is_sent_on and not is_behind(tree, goods, each.rival, leaders))
  })

  left.map(each => each.rival.heading)
}

// The leaders are level with each other, so one of them will do.
fn is_behind(tree: Tariff, goods: Goods, rival: Contender, leaders: [Contender]) -> Bool {
  proved require every leader in leaders { are_siblings(tree, leader.heading, rival.heading) }

  leaders.first() is some(leader) and not contest.hold(tree, goods, [leader, rival]).left.has(rival)
}
