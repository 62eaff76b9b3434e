// A product as it's classified, which may be from inside a box.
import ./actual { as_product, written_inside }
import ./product { Product }

// `own` is what's written on the product itself, and `inherited` is what its box is a part of. They
// are borrowed, so that a large machine isn't copied for each of its spares.
pub data Goods { own: read Product, inherited: read Product? }

// Returns a product that's in no box.
pub fn Goods.new(product: Product) -> Goods {
  claim identical(as_product(result), product)

  Goods { own: product, inherited: none }
}

// Returns one of its own components. Only the items of a set inherit.
pub fn Goods.component(self, component: Product) -> Goods {
  claim identical(as_product(result), written_inside(as_product(self), component))

  Goods { own: component, inherited: if @own.is_set { @host()?.own } else { none } }
}

// Returns what it's a part of.
pub fn Goods.host(self) -> Goods? {
  if @own.part_of is some(host) { Goods(host) } else { Goods(try @inherited) }
}
