// What the marketplace knows about a product. Whatever it leaves out is unknown, and not absent.
import json { Json }
import ./actual { fills_in_shares }
import ./input
import ./names { Name }

part proofs/product

pub type Number = Decimal(6)
pub type Percent = Number where 0 < it <= 100
pub type Amount = Number where it >= 0

// Each material with its share of the weight, if that's known. No other material is present.
pub type Materials = Map<Name, Percent?>
  where shares_add_up(it), "must have shares that add up to 100"

pub type Fact = flag(Bool) | number(Number) | choice(Name)
pub Fact is Json { tag = :untagged }

pub data Product {
  name: Text,
  materials: Materials?,
  functions: List<Name>?,
  facts: Map<Name, Fact> = Map(),
  is_set: Bool = false,  // Its components are separate items that are boxed together.
  components: List<Product>?,
  part_of: Box<Product>?,  // This is what the product is a part of. It's none if it isn't a part.
  rulings: Map<Name, List<Text>> = Map(),  // For each country, the codes that win a tie.
  start_at: Map<Name, Text> = Map(),  // For each country, the code of the heading to start at.
  essential: List<Name>?,  // These give it its essential character. It's empty if nothing does.
  weight: Amount?,  // The weight and the value compare the items of a set, in any one unit.
  value: Amount?,
}
  where names_its_own(essential, materials, functions) or is_set,
    `"essential" has to name its own materials or functions`,
    names_its_items(essential, components) or not is_set,
    `"essential" has to name items of the set`,
    not (is_set and components is some([])), "a set needs at least one item",
    are_named(components) or not is_set, "a set's items can't have blank names",
    has_totals(components), "its components' weights or values are too large to add up",
    not is_set or have_different_names(components), "a set's items need different names",
    not (materials is some(made_of) and has_blank_key(made_of)), "a material can't be blank",
    not has_blank(functions) and not has_blank(essential), "a name can't be blank",
    not has_blank_key(facts) and not has_blank_word(facts), "a fact can't be blank",
    not has_blank_key(rulings) and not has_blank_key(start_at), "a country can't be blank"

pub Product is Json { is_set as "set" }

pub fn read_product(source: [u8]) -> Product { input.decode<Product>(source) }

// Returns the items of a set, once they're known.
pub fn Product.items(self) -> [Product] {
  @components else panic("a set's items are asked for before they're used")
}

pub fn Product.has_ruling(self, country: Str, code: Str) -> Bool {
  @rulings.get(Name(country)) is some(codes) and codes.any(ruled => ruled == code)
}

// A misspelled name would match no heading, and hand the decision to the next tie-breaker. So a
// list that's left out vouches for nothing.
fn names_its_own(essential: List<Name>?, materials: Materials?, functions: List<Name>?) -> Bool {
  names = essential else return true
  does = Set.of(functions else [])
  names.all(name => does.has(name) or (materials is some(made_of) and made_of.has(name)))
}

fn names_its_items(essential: List<Name>?, components: List<Product>?) -> Bool {
  (some(names), some(items)) = (essential, components) else return true
  Set.of(items.map(item => Name(item.name))).has_all(Set.of(names))
}

// A question may ask which item is essential, and the answer can't be a blank name.
fn are_named(components: List<Product>?) -> Bool {
  items = components else return true
  items.all(item => not item.name.is_blank())
}

// A name that two items share would count for both, and leave it to the next tie-breaker to choose.
fn have_different_names(components: List<Product>?) -> Bool {
  items = components else return true
  Set.of(items.map(item => Name(item.name))).size == items.size
}

// The reader refuses a blank name by itself, but a caller can make one. It would count as an answer
// that matches nothing.
fn has_blank(names: List<Name>?) -> Bool { names is some(all) and all.any(name => name.is_blank()) }

fn has_blank_key<T>(entries: Map<Name, T>) -> Bool { entries.any((name, _) => name.is_blank()) }

fn has_blank_word(facts: Map<Name, Fact>) -> Bool {
  facts.any((_, fact) => fact is :choice(word) and word.is_blank())
}

fn has_totals(components: List<Product>?) -> Bool {
  items = components else return true
  can_add(items.filter_map(item => item.weight)) and can_add(items.filter_map(item => item.value))
}

fn can_add(amounts: [Amount]) -> Bool {
  var total: Number = 0
  for amount in amounts { total = total.checked_add(amount) else return false }
  true
}

// The shares that are given have to leave the least possible share, a millionth of a percent, for
// each one that isn't. If they're all given, they leave nothing.
fn shares_add_up(materials: Map<Name, Percent?>) -> Bool {
  claim if result and every _, share in materials { share is not none } {
    sum_of(materials.entry_list()) == Number(100).units
  }

  var rest: Number = 100, unknown = 0
  for _, share in materials {
    invariant rest.units + sum_of(materials.entry_list())
      == Number(100).units + sum_of(_rest.entry_list())

    match share {
      some(percent) if percent > rest => return false
      some(percent) => rest -= percent
      none => unknown += 1
    }
  }

  if unknown > 0 { rest.units >= unknown } else { rest == 0 }
}

// A claim adds up millionths, and counts an amount that isn't given as nothing.
pub spec fn units(amount: Number?) -> Int {
  if amount is some(given) { given.units } else { 0 }
}

pub spec fn sum_of(shares: [MapEntry<Name, Percent?>]) -> Int {
  shares.sum(entry => units(entry.value))
}

// The total of the shares that `names` has, or of those that it hasn't.
spec fn sum_where(shares: [MapEntry<Name, Percent?>], names: [Name], is_named: Bool) -> Int {
  shares.sum(entry => if names.has(entry.key) == is_named { units(entry.value) } else { 0 })
}

pub spec fn total_share(materials: Materials, names: [Name]) -> Int {
  sum_where(materials.entry_list(), names, true)
}

// What's known of the share of some materials. Each unknown share is more than 0, so one that's
// between two numbers is never equal to either.
pub type Share = exactly(Number) | between(low: Number, high: Number)

pub spec fn Share.allows(self, total: Int) -> Bool {
  match self {
    :exactly(share) => total == share.units
    :between(low, high) => low.units < total < high.units
  }
}

// Returns the combined share of the named materials, as far as the shares that are given settle it.
pub fn share_of(materials: Materials, names: [Name]) -> Share {
  claim every all: Materials {
    if fills_in_shares(all, materials) { result.allows(total_share(all, names)) }
  }

  claim if result is :between(..) {
    any _, share in materials { share is none }
  }

  named = known_total(materials, names, is_named: true)
  if named.is_complete { return :exactly(named.total) }
  prove every all: Materials {
    total_share(all, names) + sum_where(all.entry_list(), names, false) == sum_of(all.entry_list())
  }

  rest = known_total(materials, names, is_named: false)
  if rest.is_complete {
    :exactly(100 - rest.total)
  } else {
    :between(named.total, 100 - rest.total)
  }
}

data Known { total: Number = 0, is_complete: Bool = true }

fn known_total(materials: Materials, names: [Name], is_named: Bool) -> Known {
  claim result.is_complete or any _, share in materials { share is none }
  claim every all: Materials {
    if fills_in_shares(all, materials) {
      actual = sum_where(all.entry_list(), names, is_named)
      if result.is_complete { actual == result.total.units } else { actual > result.total.units }
    }
  }

  var known = Known {}
  for name, share in materials {
    invariant known.total.units + sum_where(_rest.entry_list(), names, is_named)
      == sum_where(materials.entry_list(), names, is_named)

    if names.has(name) != is_named { continue }
    if share is some(percent) { known.total += percent } else { known.is_complete = false }
  }

  prove every all: Materials {
    if fills_in_shares(all, materials) and not known.is_complete {
      sum_where(all.entry_list(), names, is_named) > known.total.units
    }
  } by {
    unknown_shares_count(all.entry_list(), materials.entry_list(), names, is_named)
  }

  known
}
