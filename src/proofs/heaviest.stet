// Why a tally bounds the real share, however the unknown shares are filled in.
part of heaviest

// With no `peer`, these are for the whole product.
spec fn is_tallied(families: Families, material: Name, peer: Name?) -> Bool {
  if peer is some(name) { families.is_within(material, name) }
}

spec fn floor_of(families: Families, said: [MapEntry<Name, Percent?>], peer: Name?) -> Int {
  said.sum(entry => if is_tallied(families, entry.key, peer) {
    max(units(entry.value), 1)
  } else {
    0
  })
}

spec fn unknown_in(families: Families, said: [MapEntry<Name, Percent?>], peer: Name?) -> Int {
  said.sum(entry => if is_tallied(families, entry.key, peer) and entry.value is none {
    1
  } else {
    0
  })
}

// It has tallied the materials that count as `peer`, apart from those in `rest`.
spec fn Tally.is_of(
  self,
  families: Families,
  said: Materials,
  rest: [MapEntry<Name, Percent?>],
  peer: Name?,
) -> Bool {
  @floor + floor_of(families, rest, peer) == floor_of(families, said.entry_list(), peer)
    and @unknown + unknown_in(families, rest, peer) == unknown_in(families, said.entry_list(), peer)
}

spec fn are_tallies(
  families: Families,
  said: Materials,
  rest: [MapEntry<Name, Percent?>],
  name: Name,
  whole: Tally,
  peers: Map<Name, Tally>,
) -> Bool {
  whole.is_of(families, said, rest, none)
    and (every peer, tally in peers {
      families.family_of(peer) == families.family_of(name)
        and tally.floor > 0
        and 0 <= tally.unknown <= whole.unknown
    })
    and whole.unknown >= 0
    and every peer: Name {
      if families.family_of(peer) == families.family_of(name) {
        (peers.get(peer) else Tally {}).is_of(families, said, rest, peer)
      }
    }
}

spec fn Tally.allows(self, whole: Tally, weight: Int) -> Bool {
  most = @floor + Number(100).units - whole.floor
  @floor <= weight <= most
    and (if @unknown == 0 { weight == @floor })
    and if @unknown == whole.unknown { weight == most }
}

// Whatever is over the floor is in the unknown shares.
proof fn excess_is_unknown(
  families: Families,
  all: [MapEntry<Name, Percent?>],
  said: [MapEntry<Name, Percent?>],
  peer: Name,
) {
  require all.size == said.size,
    every at, entry in said {
      all[at].key == entry.key
        and all[at].value is not none
        and (entry.value is none or all[at].value == entry.value)
    }

  spec excess = floor_of(families, all, peer) - floor_of(families, said, peer)
  spec spare = floor_of(families, all, none) - floor_of(families, said, none)
  spec unknown = unknown_in(families, said, peer)

  claim 0 <= excess <= spare and 0 <= unknown <= unknown_in(families, said, none)
  claim if unknown == 0 { excess == 0 }
  claim if unknown == unknown_in(families, said, none) { excess == spare }

  if not said.is_empty() { excess_is_unknown(families, all[1..], said[1..], peer) }
}

// A family above a rival is above the name too, so it would have been asked about.
proof fn rivals_are_told(families: Families, said: Materials, name: Name, rival: Name) {
  require says_enough(families, said, [name]), families.family_of(rival) == families.family_of(name)
  claim says_enough(families, said, [rival])
}

proof fn tally_bounds(
  families: Families,
  actual: Actual,
  said: Materials,
  peer: Name,
  tally: Tally,
  whole: Tally,
) {
  require is_told(families, actual, said, [peer])
  require tally.is_of(families, said, [], peer), whole.is_of(families, said, [], none)

  spec weight = weight_as(families, actual, [peer])

  claim tally.allows(whole, weight)
  claim has_any(families, actual, [peer]) == (tally.floor > 0)

  names_are_enough(families, actual, said, [peer])
  if actual.materials is some(all) {
    excess_is_unknown(families, all.entry_list(), said.entry_list(), peer)
    prove floor_of(families, all.entry_list(), peer) == written_weight(families, all, [peer])
    prove floor_of(families, all.entry_list(), none) == sum_of(all.entry_list())
  }
}
