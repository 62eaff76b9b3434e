// A product as it's classified, which may be from inside a box.
import ./product { Product }

// `own` is what's written on the product itself.
pub data Goods { own: read Product }

pub fn Goods.new(product: Product) -> Goods { Goods { own: product } }

// Returns one of its own components.
pub fn Goods.component(self, component: Product) -> Goods { Goods { own: component } }

// Returns what it's a part of.
pub fn Goods.host(self) -> Goods? { Goods(try @own.part_of) }
