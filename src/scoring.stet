// What each tie-breaker measures. Every one gives a heading points, and the most points win.
import ./condition { Ground }
import ./missing { Missing }
import ./names { Name }
import ./product { Number, Product, share_of }
import ./tariff { HeadingId, Tariff, TieBreaker }

// Returns each heading's points, in order. Fails with `Missing` if they depend on something
// unknown.
pub fn points(rule: TieBreaker, tree: Tariff, goods: Product, rivals: [HeadingId]) -> List<Number> {
  match rule {
    :most_specific => rivals.map(id => Number(tree.terms(id).specificity))
    :essential_character => essential_points(tree, goods, rivals)
    :greatest_weight => weight_points(tree, goods, rivals)
    :first_in_order => rivals.map(id => Number(-Int(id)))
    :last_in_order => rivals.map(id => Number(Int(id)))
  }
}

fn essential_points(tree: Tariff, goods: Product, rivals: [HeadingId]) -> List<Number> {
  grounds = rivals.map(id => {
    grounds_of(tree, goods, id, :materials).union(grounds_of(tree, goods, id, :functions))
  })

  if are_alike(grounds) { return List.filled(rivals.size, Number(0)) }

  essential = goods.essential else {
    options = Set.of(grounds.flat_map(names => names.keys())).keys()
    fail Missing { need: :essential(options), subject: goods.name }
  }

  grounds.map(names => Number(if essential.any(name => names.has(name)) { 1 } else { 0 }))
}

fn weight_points(tree: Tariff, goods: Product, rivals: [HeadingId]) -> List<Number> {
  grounds = rivals.map(id => grounds_of(tree, goods, id, :materials))
  if are_alike(grounds) { return List.filled(rivals.size, Number(0)) }

  materials = goods.materials else panic("a heading rests only on materials that are known")
  grounds.map(names => {
    share_of(materials, names.keys()) else fail Missing { need: :shares, subject: goods.name }
  })
}

fn grounds_of(tree: Tariff, goods: Product, id: HeadingId, kind: Ground) -> Set<Name> {
  if tree.terms(id).when is some(when) { when.grounds(goods, kind) } else { Set() }
}

// Headings that rest on the same things tie whatever those weigh, so there's nothing to ask.
fn are_alike<T: Equal>(grounds: [T]) -> Bool { grounds.all(each => each == grounds[0]) }
