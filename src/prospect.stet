// What the headings of one level say about some goods, each by itself. The level's survey and a
// question's candidates are both worked out from this.
import ./actual { is_left_out }
import ./classification { Basis }
import ./condition { Truth }
import ./contender { Contender, Doubt }
import ./exclusion { Exclusion }
import ./goods { Goods }
import ./rules { Case, matches }
import ./survey { Contents, is_possible }
import ./tariff { HeadingId, Tariff }

// A heading that may match the goods. `rival` is the heading as its description alone has it, and
// `excluded` is what its notes say.
pub data Prospect { rival: Contender, excluded: Exclusion }

// The goods would never get to a heading that doesn't match, so its notes have no say. Those of the
// `others` aren't heard until the goods may be left over for them.
pub data Prospects { matching: List<Prospect> = [], others: List<HeadingId> = [] }

// Its doubt is about something that's really left out, and it has its own heading's notes.
pub spec fn Prospect.is_sound(self, tree: Tariff, goods: Goods) -> Bool {
  @rival.destination == @rival.heading
    and @rival.sent_by is none
    and (if @rival.doubt is some(doubt) { is_left_out(tree.families, goods, doubt.missing) })
    and @excluded.is_of(tree, goods, @rival.heading)
}

// They're the prospects of these headings, which are on the level under `parent`. None is missed,
// however the unknown facts turn out.
pub spec fn Prospects.cover(
  self,
  tree: Tariff,
  goods: Goods,
  contents: Contents,
  parent: HeadingId?,
  headings: [HeadingId],
) -> Bool {
  (every each in @matching {
    tree.is_child(each.rival.heading, parent)
      and each.is_sound(tree, goods)
      and each.rival.basis is not :other
  })
    and (every id in @others {
      tree.is_child(id, parent) and tree.headings[id].terms.is_other
    })
    and every case: Case {
      if is_possible(tree, goods, contents, case) {
        (every each in @matching { each.rival.fits(tree, case) })
          and (every id in @others { not matches(tree, case, id) })
          and every id in headings {
            (any each in @matching { each.rival.heading == id })
              or @others.has(id)
              or not (matches(tree, case, id) or tree.headings[id].terms.is_other)
          }
      }
    }
}

pub fn of_level(tree: Tariff, goods: Goods, contents: Contents, parent: HeadingId?) -> Prospects {
  claim result.cover(tree, goods, contents, parent, tree.level(parent))

  level = tree.level(parent)
  var found = Prospects {}
  for at, heading in level {
    invariant found.cover(tree, goods, contents, parent, level[..at])

    terms = tree.terms(heading)
    described = terms.scope.covers(tree.families, goods)
    if described is not :no {
      found.matching.push(hear(tree, goods, heading, :described, described))
    } else if contents.get(heading) is some(items) {
      found.matching.push(hear(tree, goods, heading, :holds(items), :yes))
    } else if terms.is_other {
      found.others.push(heading)
    }
  }

  found
}

// Returns the prospect of an "other" heading, if the goods are left over for it.
pub fn of_other(tree: Tariff, goods: Goods, heading: HeadingId) -> Prospect {
  hear(tree, goods, heading, :other, :yes)
}

fn hear(
  tree: Tariff,
  goods: Goods,
  heading: HeadingId,
  take basis: Basis,
  take described: Truth,
) -> Prospect {
  doubt: Doubt? = if described is :unknown(missing) { Doubt { missing, note: none } } else { none }
  Prospect {
    rival: Contender { heading, basis, doubt, destination: heading, sent_by: none },
    excluded: exclusion.find(tree, goods, heading),
  }
}
