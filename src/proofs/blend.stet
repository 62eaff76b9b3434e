// Why a material that says enough counts the same, whatever it turns out to be.
part of blend

// What's above a kind is in one line with its family.
proof fn is_in_line(families: Families, kind: Name, family: Name, name: Name) {
  require families.is_within(kind, family)
  claim if families.is_within(family, name) { families.is_within(kind, name) }
  claim if families.is_within(kind, name) {
    families.is_within(family, name) or families.is_within(name, family)
  }

  decreases families.position(kind) + 1

  if kind != family and families.family_of(kind) is some(above) {
    is_in_line(families, above, family, name)
  }
}

proof fn counts_alike(
  families: Families,
  actual: Actual,
  said: Materials,
  names: [Name],
  material: Name,
) {
  require says_enough(families, said, names), said.has(material)

  spec real = actual.turns_out(families, material)

  claim is_among(families, real, names) == is_among(families, material, names)

  prove every name in names {
    (if families.is_within(material, name) { families.is_within(real, name) })
      and if families.is_within(real, name) {
        families.is_within(material, name) or families.is_within(name, material)
      }
  } by {
    is_in_line(families, real, material, name)
  }
}

// So the names that the product writes can stand in for the real ones.
pub proof fn names_are_enough(families: Families, actual: Actual, said: Materials, names: [Name]) {
  require is_told(families, actual, said, names)

  claim every material: Name {
    is_counted(families, actual, material, names)
      == (said.has(material) and is_among(families, material, names))
  }

  claim has_any(families, actual, names)
    == any material, _ in said { is_among(families, material, names) }
  claim if actual.materials is some(all) {
    weight_as(families, actual, names) == written_weight(families, all, names)
  }

  prove every material, _ in said {
    is_among(families, actual.turns_out(families, material), names)
      == is_among(families, material, names)
  } by {
    counts_alike(families, actual, said, names, material)
  }
}

pub spec fn written_weight(families: Families, all: Materials, names: [Name]) -> Int {
  all.entry_list()
    .sum(entry => if is_among(families, entry.key, names) { units(entry.value) } else { 0 })
}

// The materials in `own` are just those that count as the names, so they weigh what the names do.
proof fn stand_for(families: Families, said: Materials, own: [Name], names: [Name]) {
  require every material, _ in said { own.has(material) == is_among(families, material, names) }
  claim every actual: Actual {
    if is_told(families, actual, said, names) and actual.materials is some(all) {
      weight_as(families, actual, names) == total_share(all, own)
    }
  } by {
    names_are_enough(families, actual, said, names)
  }
}
