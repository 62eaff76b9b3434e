// What each tie-breaker measures. Every one gives a heading points, and the most points win.
import ./actual { is_left_out }
import ./condition { Ground }
import ./contender { Contender }
import ./missing { Missing, Need }
import ./names { Name }
import ./product { Amount, Number, Product, share_of }
import ./tariff { Tariff, TieBreaker }

// Returns the points of each rival, in order. Fails with `Missing` if they aren't known.
pub fn points(rule: TieBreaker, tree: Tariff, goods: Product, rivals: [Contender]) -> List<Number> {
  claim if fails gap { is_left_out(goods, gap) }

  match rule {
    :most_specific => rivals.map(rival => specificity(tree, rival))
    :essential_character => essential_points(tree, goods, rivals)
    :greatest_weight if goods.is_set => item_points(goods, rivals, :weight, item => item.weight)
    :greatest_weight => material_points(tree, goods, rivals)
    :greatest_value if goods.is_set => item_points(goods, rivals, :value, item => item.value)
    :greatest_value => tie(rivals)
    :first_in_order => rivals.map(rival => Number(-Int(rival.heading)))
    :last_in_order => rivals.map(rival => Number(Int(rival.heading)))
  }
}

// Headings that only hold items of a set are equally specific, and less so than any that describes
// the whole set.
fn specificity(tree: Tariff, rival: Contender) -> Number {
  if rival.basis is :holds(_) { -1 } else { tree.terms(rival.heading).specificity }
}

fn essential_points(tree: Tariff, goods: Product, rivals: [Contender]) -> List<Number> {
  grounds = rivals.map(rival => {
    if goods.is_set {
      return Set.of(held_by(rival, goods).map(at => Name(goods.items()[at].name)))
    }

    grounds_of(tree, goods, rival, :materials).union(grounds_of(tree, goods, rival, :functions))
  })

  if are_alike(grounds) { return tie(rivals) }

  essential = goods.essential else {
    options = Set.of(grounds.flat_map(names => names.keys())).keys()
    fail Missing { need: :essential(options), subject: goods.name }
  }

  grounds.map(names => Number(if essential.any(name => names.has(name)) { 1 } else { 0 }))
}

fn material_points(tree: Tariff, goods: Product, rivals: [Contender]) -> List<Number> {
  grounds = rivals.map(rival => grounds_of(tree, goods, rival, :materials))
  if are_alike(grounds) { return tie(rivals) }

  materials = goods.materials else panic("a heading rests only on materials that are known")
  grounds.map(names => {
    share_of(materials, names.keys()) else fail Missing { need: :shares, subject: goods.name }
  })
}

fn item_points(
  set: Product,
  rivals: [Contender],
  need: Need,
  measure: fn(Product) -> Amount?,
) -> List<Number> {
  holdings = rivals.map(rival => held_by(rival, set))
  if are_alike(holdings) { return tie(rivals) }

  holdings.map(positions => {
    var total: Number = 0
    for at in positions {
      item = set.items()[at]
      total += measure(item)
        else fail Missing { need: copy need, subject: item.name, path: [:component(at)] }
    }

    total
  })
}

fn grounds_of(tree: Tariff, goods: Product, rival: Contender, kind: Ground) -> Set<Name> {
  description = tree.terms(rival.heading).scope.articles else return Set()
  description.grounds(goods, kind)
}

// A heading that takes the set as a whole holds all of its items.
fn held_by(rival: Contender, set: Product) -> List<Int> {
  if rival.basis is :holds(positions) { return positions }
  List.filled_by(set.items().size, at => at)
}

// Headings that rest on the same things tie whatever those weigh, so there's nothing to ask.
fn are_alike<T: Equal>(grounds: [T]) -> Bool { grounds.all(each => each == grounds[0]) }

fn tie(rivals: [Contender]) -> List<Number> { List.filled(rivals.size, Number(0)) }
