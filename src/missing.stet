// Something that a product leaves out, and that its code depends on.
import ./goods { Goods }
import ./names { Name }
import ./product { Product }

pub type Need =
  | materials
  | unlisted(Name)                                   // The tariff doesn't list this material.
  | kind(family: Name, options: Frozen<List<Name>>)  // The product gives only the family.
  | shares
  | functions
  | components
  | flag(Name)
  | number(Name)
  | choice(fact: Name, options: List<Name>)
  | weight
  | value
  | essential(options: List<Name>)
  | ruling             // The tariff leaves a tie, which a person has to settle.
  | start(code: Text)  // The product starts at this code, and the tariff has no such heading.

// A step from a product to another that's described inside it.
pub type Hop = component(Int) | part_of

// `path` leads from the product that's being classified to the one that lacks the information,
// whose name is `subject`. For an item by itself, a first `:part_of` may be the one that it
// inherits.
pub data Missing { need: Need, subject: Text, path: List<Hop> = [] }

// Returns a gap in the goods themselves.
pub fn lacks(goods: Goods, take need: Need) -> Missing { Missing { need, subject: goods.own.name } }

// Returns the same gap, as it's seen from the product that holds this one.
pub fn Missing.behind(take self, hop: Hop) -> Missing {
  @path.insert(0, hop)
  self
}

// The same, for a gap in the component at `position`. If that has no `part_of` of its own, a gap in
// what it's a part of is in the box's `part_of`, and the answer goes there.
internal fn Missing.behind_component(take self, position: Int, component: Product) -> Missing {
  is_inherited = component.part_of is none and @path.first() is some(:part_of)
  if is_inherited { self } else { @behind(:component(position)) }
}
