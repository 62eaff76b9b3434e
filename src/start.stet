// Finds the heading that goods start at, by their `start_at`.
import ./classification { Step }
import ./fate { starts_at }
import ./goods { Goods }
import ./missing { Hop, Need, lacks }
import ./product { Product }
import ./rules { Case }
import ./survey { Contents, is_possible }
import ./tariff { HeadingId, Tariff }

// The rules start the goods there, once a set's items have their codes.
pub spec fn is_start(tree: Tariff, goods: Goods, contents: Contents, start: HeadingId?) -> Bool {
  every case: Case {
    if is_possible(tree, goods, contents, case) { starts_at(tree, case, start) }
  }
}

// The path leads to the goods or to an item of a set, which starts at a code that no heading has.
pub spec fn is_wrong_start(tree: Tariff, goods: Product, path: [Hop], need: Need) -> Bool {
  decreases path.size

  match path.first() {
    some(:component(at)) => {
      goods.is_set
        and goods.components is some(items)
        and 0 <= at < items.size
        and is_wrong_start(tree, items[at], path[1..], need)
    }
    some(:part_of) => false
    none => {
      need is :start(code)
        and goods.start_at.get(tree.country_name) == code
        and every heading in tree.headings { heading.terms.code != code }
    }
  }
}

// Returns none if they start at the top. Fails with `Missing` if the tariff doesn't have their
// code.
pub fn find_start(
  tree: Tariff,
  goods: Goods,
  contents: Contents,
  edit steps: List<Step>,
) -> HeadingId? {
  claim if succeeds { is_start(tree, goods, contents, result) }
  claim if fails gap { is_wrong_start(tree, goods.own, gap.path, gap.need) }

  code = try goods.own.start_at.get(tree.country_name)
  heading = tree.find(code) else fail lacks(goods, :start(code))
  if not counts(tree, goods, contents, heading) {
    steps.push(:start_ignored(heading))
    return none
  }

  steps.push(:started(heading))
  heading
}

// A heading that has nothing to do with a set would put it under "other", whatever is in it.
fn counts(tree: Tariff, goods: Goods, contents: Contents, heading: HeadingId) -> Bool {
  not goods.own.is_set or contents.has(heading) or tree.terms(heading).scope.sets is not none
}
