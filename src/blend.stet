// What a product's materials count as, in a tariff's families. In a tariff with no list they count
// only as themselves, and are looked up directly.
import ./actual { fills_in_shares, is_vague }
import ./families { Families }
import ./missing { Need }
import ./names { Name }
import ./product { Materials, Share, share_of, units }

pub spec fn is_among(families: Families, material: Name, names: [Name]) -> Bool {
  any name in names { families.is_within(material, name) }
}

pub spec fn has_any(families: Families, all: Materials, names: [Name]) -> Bool {
  any material, _ in all { is_among(families, material, names) }
}

// Each material counts once, however many of the names it's within.
pub spec fn weight_as(families: Families, all: Materials, names: [Name]) -> Int {
  all.entry_list()
    .sum(entry => if is_among(families, entry.key, names) { units(entry.value) } else { 0 })
}

// Every material is listed. None has one of the names below it, unless it counts as one itself.
pub spec fn says_enough(families: Families, said: Materials, names: [Name]) -> Bool {
  families.is_empty() or every material, _ in said {
    families.lists(material)
      and (is_among(families, material, names)
        or every name in names { not families.is_within(name, material) })
  }
}

// Returns what has to be asked, if the materials say too little for a condition on these names.
pub fn doubt(families: Families, materials: Materials, names: [Name]) -> Need? {
  claim (result is none) == says_enough(families, materials, names)
  claim if result is some(need) { is_vague(families, materials, need) }

  if families.is_empty() { return none }
  for material, _ in materials {
    if not families.lists(material) { return :unlisted(material) }
  }

  for material, _ in materials {
    if names.any(name => families.counts_as(name, material))
        and not names.any(name => families.counts_as(material, name)) {
      return :kind(material, families.kinds(material))
    }
  }

  none
}

pub fn contains(families: Families, materials: Materials, names: [Name]) -> Bool {
  claim result == has_any(families, materials, names)

  if families.is_empty() { return names.any(name => materials.has(name)) }
  materials.any((material, _) => names.any(name => families.counts_as(material, name)))
}

// Returns the materials that count as each name in turn, in the product's order.
pub fn counted_as(families: Families, materials: Materials, names: [Name]) -> Set<Name> {
  claim every name: Name {
    result.has(name) == (materials.has(name) and is_among(families, name, names))
  }

  if families.is_empty() { return Set.of(names.filter(name => materials.has(name))) }

  var found = Set<Name>()
  for name in names {
    for material, _ in materials {
      if families.counts_as(material, name) { found.add(material) }
    }
  }

  found
}

// Returns the combined share of the materials that count as any of the names.
pub fn share_as(families: Families, materials: Materials, names: [Name]) -> Share {
  claim every all: Materials {
    if fills_in_shares(all, materials) { result.allows(weight_as(families, all, names)) }
  }

  claim if result is :between(..) {
    any _, share in materials { share is none }
  }

  if families.is_empty() { return share_of(materials, names) }
  share_of(materials, counted_as(families, materials, names).keys())
}
