// Why filling in an unknown share always adds to a total.
part of product

proof fn unknown_shares_count(
  all: [MapEntry<Name, Percent?>],
  said: [MapEntry<Name, Percent?>],
  names: [Name],
  is_named: Bool,
) {
  require all.size == said.size,
    every at, entry in said {
      all[at].key == entry.key
        and all[at].value is not none
        and (entry.value is none or all[at].value == entry.value)
    }

  claim sum_where(all, names, is_named) >= sum_where(said, names, is_named)
  claim if any entry in said { names.has(entry.key) == is_named and entry.value is none } {
    sum_where(all, names, is_named) > sum_where(said, names, is_named)
  }

  if not said.is_empty() { unknown_shares_count(all[1..], said[1..], names, is_named) }
}
