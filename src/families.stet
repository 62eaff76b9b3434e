// A tariff's list of materials, in which each family has its kinds.
import ./input { Invalid }
import ./names { Name }

// A question shares `kinds`, since there may be thousands, and many headings that would ask it.
data Member { name: Name, family: Size?, kinds: Frozen<List<Name>> }

// It's empty for a tariff that has no list.
pub type Families { members: List<Member> = [], positions: Map<Name, Size> = Map() }
  claim every name, at in @positions { at < @members.size and @members[at].name == name }

  // A kind comes after its family, so no material is inside itself.
  claim every at, member in @members {
    @positions.get(member.name) == at and if member.family is some(above) { above < at }
  }

internal fn Families.new() -> Families { Families {} }

// Fails with `Invalid` if a material is given as a kind twice, or is inside itself.
internal fn Families.of(list: Map<Name, List<Name>>) -> Families {
  var family_of = Map<Name, Name>()
  for family, kinds in list {
    for kind in kinds {
      if family_of.has(kind) { fail invalid("\"{kind}\" is given as a kind twice") }
      family_of[kind] = family
    }
  }

  var families = Families()
  for name, kinds in list {
    if not family_of.has(name) { families.add(name, none, kinds) }
  }

  var at = 0
  while at < families.members.size {
    kinds = families.members[at].kinds
    for kind in kinds.value { families.add(kind, at, list.get(kind) else []) }
    at += 1
  }

  // Whatever wasn't reached from the top is in a circle, or below one.
  for name, _ in list {
    if not families.lists(name) { fail inside_itself(family_of, name) }
  }

  families
}

fn Families.add(edit self, name: Name, family: Size?, take kinds: List<Name>) {
  require not @positions.has(name), if family is some(above) { above < @members.size }

  @positions[name] = @members.size
  @members.push(Member { name, family, kinds: Frozen.of(kinds) })
}

// Goes up from `start` until a name comes round again, and reports the circle that it's in.
fn inside_itself(family_of: Map<Name, Name>, start: Name) -> Invalid {
  var passed = Set<Name>(), name = start
  while not passed.has(name) {
    passed.add(name)
    name = family_of.get(name) else panic("it isn't below the top")
  }

  path = passed.keys()
  circle = path[path.find(name) else panic("it was passed")..].map(each => "{each} in ")
  invalid("\"{name}\" is inside itself: {circle.join("")}{name}")
}

fn invalid(reason: Str) -> Invalid { Invalid { place: "materials", reason } }

pub fn Families.lists(self, name: Name) -> Bool { @positions.has(name) }

pub fn Families.is_empty(self) -> Bool { @members.is_empty() }

// Returns the family's own kinds, in the tariff's order.
pub fn Families.kinds(self, family: Name) -> Frozen<List<Name>> {
  if @positions.get(family) is some(at) { @members[at].kinds } else { Frozen.of([]) }
}

// The family that has it as a kind. A name that isn't listed is in no family.
pub spec fn Families.family_of(self, name: Name) -> Name? {
  claim if result is some(family) { 0 <= @position(family) < @position(name) }

  at = @positions.get(name) else return none
  if @members[at].family is some(above) { @members[above].name } else { none }
}

internal spec fn Families.position(self, name: Name) -> Int {
  if @positions.get(name) is some(at) { at } else { -1 }
}

// It's `above` itself, or somewhere below it.
pub spec fn Families.is_within(self, name: Name, above: Name) -> Bool {
  decreases @position(name) + 1
  claim if result and name != above { 0 <= @position(above) < @position(name) }

  name == above or (@family_of(name) is some(family) and @is_within(family, above))
}

// A material counts as itself, and as every family above it.
pub fn Families.counts_as(self, material: Name, name: Name) -> Bool {
  claim result == @is_within(material, name)

  if material == name { return true }

  var at = @positions.get(material) else return false
  goal = @positions.get(name) else return false
  while at > goal {
    invariant at < @members.size
      and @is_within(material, name) == @is_within(@members[at].name, name)
    decreases at

    at = @members[at].family else return false
  }

  at == goal
}

// Returns which of `name` and its rivals the material counts as, if it counts as any.
internal fn Families.peer_for(self, material: Name, name: Name) -> Name? {
  claim every peer: Name {
    (result == peer) == (@family_of(peer) == @family_of(name) and @is_within(material, peer))
  }

  family = if @positions.get(name) is some(own) { @members[own].family } else { none }
  var at = @positions.get(material) else return if family is none { material } else { none }
  while @members[at].family != family {
    invariant at < @members.size and every peer: Name {
      if @family_of(peer) == @family_of(name) {
        @is_within(material, peer) == @is_within(@members[at].name, peer)
      }
    }

    decreases at

    at = try @members[at].family
  }

  @members[at].name
}
