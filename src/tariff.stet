// One country's tree of headings.
import ./condition { Condition }
import ./names { Name }

pub type HeadingId = index of Tariff.headings

// What a heading says, apart from its place in the tree.
pub data Terms {
  code: Text,
  title: Text,
  when: Condition? = none,
  is_other: Bool = false,  // It takes what no heading beside it does.
}

pub data Heading { terms: Terms, parent: HeadingId?, children: List<HeadingId> }

pub type Tariff {
  pub readonly country: Name,
  pub readonly headings: List<Heading> = [],
  top: List<HeadingId> = [],
}

pub fn Tariff.new(take country: Name) -> Tariff { Tariff { country } }

// Adds a heading as the last of its level.
pub fn Tariff.add(edit self, take terms: Terms, parent: HeadingId?) -> HeadingId {
  @headings.push(Heading { terms, parent, children: [] })
  id = HeadingId.at(@headings, @headings.size - 1)
  if parent is some(above) { @headings[above].children.push(id) } else { @top.push(id) }
  id
}

pub fn Tariff.terms(self, id: HeadingId) -> read Terms { @headings[id].terms }

// Returns the headings directly under `parent`, or the top ones if it's none.
pub fn Tariff.level(self, parent: HeadingId?) -> [HeadingId] {
  if parent is some(above) { @headings[above].children } else { @top }
}
