// What a product's materials count as, in a tariff's families. In a tariff with no list they count
// only as themselves, and are looked up directly. The calls that every condition makes are inline,
// or such a tariff would be up to a fifth slower.
import ./actual { Actual, fills_in_shares, is_vague }
import ./families { Families }
import ./missing { Need }
import ./names { Name }
import ./product { Materials, Number, Share, share_of, total_share, units }

part proofs/blend

pub spec fn is_among(families: Families, material: Name, names: [Name]) -> Bool {
  any name in names { families.is_within(material, name) }
}

// The goods have this material, and what it turns out to be counts as one of the names.
pub spec fn is_counted(families: Families, actual: Actual, material: Name, names: [Name]) -> Bool {
  actual.materials is some(all)
    and all.has(material)
    and is_among(families, actual.turns_out(families, material), names)
}

pub spec fn has_any(families: Families, actual: Actual, names: [Name]) -> Bool {
  actual.materials is some(all)
    and any material, _ in all { is_counted(families, actual, material, names) }
}

// Each material counts once, however many of the names it's within.
pub spec fn weight_as(families: Families, actual: Actual, names: [Name]) -> Int {
  all = actual.materials else return 0
  all.entry_list().sum(entry => if is_counted(families, actual, entry.key, names) {
    units(entry.value)
  } else {
    0
  })
}

// These materials of the goods were given, and they say enough for a condition on the names.
pub spec fn is_told(families: Families, actual: Actual, said: Materials, names: [Name]) -> Bool {
  actual.materials is some(all)
    and fills_in_shares(all, said)
    and says_enough(families, said, names)
}

// Every material is listed. None has one of the names below it, unless it counts as one itself.
pub spec fn says_enough(families: Families, said: Materials, names: [Name]) -> Bool {
  families.is_empty() or every material, _ in said {
    families.lists(material)
      and (is_among(families, material, names)
        or every name in names { not families.is_within(name, material) })
  }
}

// Returns what has to be asked, if the materials say too little for a condition on these names.
pub inline fn doubt(families: Families, materials: Materials, names: [Name]) -> Need? {
  claim (result is none) == says_enough(families, materials, names)
  claim if result is some(need) { is_vague(families, materials, need) }

  if families.is_empty() { return none }
  for material, _ in materials {
    if not families.lists(material) { return :unlisted(material) }
  }

  for material, _ in materials {
    if names.any(name => families.counts_as(name, material))
        and not names.any(name => families.counts_as(material, name)) {
      return :kind(material, families.kinds(material))
    }
  }

  none
}

pub inline fn contains(families: Families, materials: Materials, names: [Name]) -> Bool {
  claim every actual: Actual {
    if is_told(families, actual, materials, names) { result == has_any(families, actual, names) }
  } by {
    names_are_enough(families, actual, materials, names)
  }

  if families.is_empty() { return names.any(name => materials.has(name)) }
  materials.any((material, _) => names.any(name => families.counts_as(material, name)))
}

// Returns the materials that count as each name in turn, in the product's order.
pub fn counted_as(families: Families, materials: Materials, names: [Name]) -> Set<Name> {
  claim every name: Name {
    result.has(name) == (materials.has(name) and is_among(families, name, names))
  }

  claim every actual: Actual {
    if is_told(families, actual, materials, names) {
      every name: Name {
        result.has(name) == is_counted(families, actual, name, names)
      }
    }
  } by {
    names_are_enough(families, actual, materials, names)
  }

  if families.is_empty() { return Set.of(names.filter(name => materials.has(name))) }

  var found = Set<Name>()
  for name in names {
    for material, _ in materials {
      if families.counts_as(material, name) { found.add(material) }
    }
  }

  found
}

// Returns the combined share of the materials that count as any of the names.
pub inline fn share_as(families: Families, materials: Materials, names: [Name]) -> Share {
  claim every actual: Actual {
    if is_told(families, actual, materials, names) {
      result.allows(weight_as(families, actual, names))
    }
  }

  claim if result is :between(..) {
    any _, share in materials { share is none }
  }

  if families.is_empty() {
    proof stand_for(families, materials, names, names)
    return share_of(materials, names)
  }

  counted = counted_as(families, materials, names).keys()
  proof stand_for(families, materials, counted, names)
  share_of(materials, counted)
}

// No weight counts twice. A share never passes the whole, and naming a kind beside its family adds
// nothing to it.
pub proof fn nothing_counts_twice(families: Families, actual: Actual, names: [Name], kind: Name) {
  require actual.materials is some(all) and every _, share in all { share is not none }

  claim weight_as(families, actual, names) <= Number(100).units
  claim if is_among(families, kind, names) {
    weight_as(families, actual, names + [kind]) == weight_as(families, actual, names)
  }

  prove every material: Name {
    every name in names {
      if families.is_within(material, kind) and families.is_within(kind, name) {
        families.is_within(material, name)
      }
    }
  } by {
    is_in_line(families, material, kind, name)
  }
}
