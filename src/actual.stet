// What goods may actually be, given what's been said of them. Only claims use this module.
import ./families { Families }
import ./goods { Goods }
import ./missing { Hop, Missing, Need }
import ./names { Name }
import ./product { Amount, Fact, Materials, Product }

// Goods about which everything is known. They have the fields of a `Product`, and `really` besides.
pub spec data Actual {
  name: Name,
  materials: Materials?,  // These keep the names that the product writes, as `essential` does.
  really: SpecMap<Name, Name>,  // This is what each of those names stands for.
  functions: List<Name>?,
  facts: Map<Name, Fact>,
  is_set: Bool,
  components: List<Actual>?,
  part_of: Box<Actual>?,
  rulings: Map<Name, List<Text>>,
  start_at: Map<Name, Text>,
  essential: List<Name>?,
  weight: Amount?,
  value: Amount?,
}

// A family may turn out to be anything below it, and a name that a list leaves out may be anything
// at all. Nothing else limits `really`, so a claim about every `Actual` covers all of these.
pub spec fn Actual.turns_out(self, families: Families, material: Name) -> Name {
  real = @really.get(material) else return material
  is_unlisted = not families.is_empty() and not families.lists(material)
  if is_unlisted or families.is_within(real, material) { real } else { material }
}

// An item of a set that has no `part_of` of its own is a part of whatever its box is a part of. The
// components of anything else inherit nothing.
pub spec fn inside(whole: Actual, component: Actual) -> Actual {
  if whole.is_set and component.part_of is none {
    Actual { ..component, part_of: whole.part_of }
  } else {
    component
  }
}

pub spec fn written_inside(whole: Product, component: Product) -> Product {
  if whole.is_set and component.part_of is none {
    Product { ..component, part_of: whole.part_of }
  } else {
    component
  }
}

// How many components there are, at any depth. A recursion into items ends, as this gets smaller.
pub spec fn count_of(components: List<Product>?) -> Int {
  claim result >= 0
  claim if components is some(all) {
    every each in all { count_of(each.components) < result }
  }

  all = components else return 0
  all.sum(each => 1 + count_of(each.components))
}

pub spec fn actual_count_of(components: List<Actual>?) -> Int {
  claim result >= 0
  claim if components is some(all) {
    every each in all { actual_count_of(each.components) < result }
  }

  all = components else return 0
  all.sum(each => 1 + actual_count_of(each.components))
}

// The goods, with what they inherit written on them.
pub spec fn as_product(goods: Goods) -> Product {
  if goods.own.part_of is none and goods.inherited is some(host) {
    Product { ..goods.own, part_of: Box.of(host) }
  } else {
    goods.own
  }
}

// `actual` is one way that the facts which `goods` leaves out could turn out.
pub spec fn fills_in(actual: Actual, goods: Goods) -> Bool { completes(actual, as_product(goods)) }

// The same, for a product as it's written.
spec fn completes(actual: Actual, goods: Product) -> Bool {
  fills_in_own(actual, goods)
    and (if goods.components is some(said) {
      actual.components is some(all)
        and all.size == said.size
        and every at in 0..said.size { completes(all[at], said[at]) }
    })
    and match goods.part_of {
      some(said) => actual.part_of is some(host) and completes(host, said)
      none => actual.part_of is none
    }
}

// The same, leaving aside the products that are described inside it.
pub spec fn fills_in_own(actual: Actual, goods: Product) -> Bool {
  actual.name == Name(goods.name)
    and actual.is_set == goods.is_set
    and identical(actual.start_at, goods.start_at)
    and (if goods.materials is some(said) {
      actual.materials is some(all) and fills_in_shares(all, said)
    })
    and (goods.functions is none or actual.functions == goods.functions)
    and (goods.essential is none or actual.essential == goods.essential)
    and (goods.weight is none or actual.weight == goods.weight)
    and (goods.value is none or actual.value == goods.value)
    and (every name, fact in goods.facts { actual.facts.get(name) == fact })
    and (every country, codes in goods.rulings { actual.rulings.get(country) == codes })
}

// It lists the same materials, each with a share, and keeps the shares that were given.
pub spec fn fills_in_shares(all: Materials, said: Materials) -> Bool {
  all.size == said.size and every at, entry in said.entry_list() {
    all.entry_list()[at].key == entry.key
      and all.entry_list()[at].value is not none
      and (entry.value is none or all.entry_list()[at].value == entry.value)
  }
}

spec fn has_every_share(goods: Product) -> Bool {
  (if goods.materials is some(said) {
    every _, share in said { share is not none }
  })
    and (if goods.components is some(all) {
      every each in all { has_every_share(each) }
    })
    and if goods.part_of is some(host) { has_every_share(host) }
}

spec fn as_written(goods: Product) -> Actual {
  Actual {
    name: Name(goods.name),
    materials: goods.materials,
    really: SpecMap(),
    functions: goods.functions,
    facts: goods.facts,
    is_set: goods.is_set,
    components: if goods.components is some(all) {
      all.map(each => as_written(each))
    } else {
      none
    },
    part_of: if goods.part_of is some(host) { Box.of(as_written(host)) } else { none },
    rulings: goods.rulings,
    start_at: goods.start_at,
    essential: goods.essential,
    weight: goods.weight,
    value: goods.value,
  }
}

// So a claim about every way that the facts could turn out is never a claim about nothing here.
pub proof fn fills_in_itself(goods: Product) {
  claim if has_every_share(goods) { completes(as_written(goods), goods) }

  if goods.part_of is some(host) { fills_in_itself(host) }
  if goods.components is some(all) {
    prove every each in all {
      if has_every_share(each) { completes(as_written(each), each) }
    } by {
      fills_in_itself(each)
    }
  }
}

// The gap names a product inside `goods`, and something that really isn't said of that product.
pub spec fn is_left_out(families: Families, goods: Goods, gap: Missing) -> Bool {
  is_left_out_at(families, as_product(goods), gap.path, gap.need)
}

spec fn is_left_out_at(families: Families, goods: Product, path: [Hop], need: Need) -> Bool {
  decreases path.size

  match path.first() {
    some(:component(at)) => {
      goods.components is some(all)
        and 0 <= at < all.size
        and is_left_out_at(families, all[at], path[1..], need)
    }
    some(:part_of) =>
      goods.part_of is some(host) and is_left_out_at(families, host, path[1..], need)
    none => leaves_out(families, goods, need)
  }
}

// Whether a word is left out doesn't depend on which words are offered for it.
pub proof fn any_words_will_do(families: Families, goods: Product, path: [Hop], a: Need, b: Need) {
  require a is :choice(fact, _) and b is :choice(same, _) and fact == same
  decreases path.size
  claim is_left_out_at(families, goods, path, a) == is_left_out_at(families, goods, path, b)

  if path.first() is some(:component(at)) and goods.components?.get(at) is some(component) {
    any_words_will_do(families, component, path[1..], a, b)
  } else if path.first() is some(:part_of) and goods.part_of is some(host) {
    any_words_will_do(families, host, path[1..], a, b)
  }
}

spec fn leaves_out(families: Families, goods: Product, need: Need) -> Bool {
  match need {
    :materials => goods.materials is none
    :unlisted(_) | :kind(..) => goods.materials is some(said) and is_vague(families, said, need)
    :shares => goods.materials is some(said) and any _, share in said { share is none }
    :functions => goods.functions is none
    :components => goods.components is none
    :flag(fact) => goods.facts.get(fact) is not some(:flag(_))
    :number(fact) => goods.facts.get(fact) is not some(:number(_))
    :choice(fact, _) => goods.facts.get(fact) is not some(:choice(_))
    :weight => goods.weight is none
    :value => goods.value is none
    :essential(_) => goods.essential is none
    :ruling => true     // Its rulings may be for other ties.
    :start(_) => false  // It's given, though wrongly.
  }
}

// The question is about a material that's given, and that isn't listed or has kinds.
pub spec fn is_vague(families: Families, said: Materials, need: Need) -> Bool {
  match need {
    :unlisted(name) => said.has(name) and not families.is_empty() and not families.lists(name)
    :kind(family, _) => {
      said.has(family) and any below: Name { below != family and families.is_within(below, family) }
    }
    else => false
  }
}
