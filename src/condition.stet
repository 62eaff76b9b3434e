// The conditions that headings and notes put on goods. A product may be incomplete, so a condition
// is true, false or unknown, and an unknown one says what would help to settle it.
import format
import json { Json }
import ./missing { Hop, Missing, Need }
import ./names { Name }
import ./product { Number, Product, share_of }

pub type Names = List<Name> where not it.is_empty(), "needs at least one name"

pub data Range { at_least: Number?, more_than: Number?, at_most: Number?, less_than: Number? }
  where (at_least else more_than else at_most else less_than) is not none,
    "needs at_least, more_than, at_most or less_than"

pub data ShareTest { of: Names, range: format.Flat<Range> }
pub data NumberTest { of: Name, range: format.Flat<Range> }
pub data ChoiceTest { of: Name, among: Names }

pub type Condition =
  | all_of(List<Condition>)
  | any_of(List<Condition>)
  | negated(Condition)
  | material(Names)   // It contains one of these.
  | share(ShareTest)  // These materials together make up a share of its weight.
  | function(Names)   // It does one of these.
  | flag(Name)        // This fact is true.
  | number(NumberTest)
  | choice(ChoiceTest)
  | component(Condition)  // One of its components meets the condition.
  | part_of(Condition)    // It's a part of something that meets the condition.

pub Condition is Json {
  all_of as "all"
  any_of as "any"
  negated as "not"
  flag as "is"
}

pub type Truth = yes | no | unknown(Missing)

pub fn Truth.of(is_true: Bool) -> Truth {
  if is_true { :yes } else { :no }
}

fn Truth.opposite(take self) -> Truth {
  match take self {
    :yes => :no
    :no => :yes
    :unknown(gap) => :unknown(gap)
  }
}

fn Truth.behind(take self, hop: Hop) -> Truth {
  if self is :unknown(gap) { :unknown(gap.behind(hop)) } else { self }
}

// One yes settles it, even after an unknown, so that nobody is asked what doesn't matter.
fn is_any(count: Int, truth_at: fn(Int) -> Truth) -> Truth {
  var verdict = Truth.no
  for at in 0..count {
    truth = truth_at(at)
    if truth is :yes { return :yes }
    if verdict is :no { verdict = truth }
  }

  verdict
}

fn lacks(goods: Product, take need: Need) -> Truth {
  :unknown(Missing { need, subject: goods.name })
}

fn Range.has(self, value: Number) -> Bool {
  if @at_least is some(limit) and value < limit { return false }
  if @more_than is some(limit) and value <= limit { return false }
  if @at_most is some(limit) and value > limit { return false }
  if @less_than is some(limit) and value >= limit { return false }
  true
}

// A fact of the wrong kind, such as "yes" for a flag, is asked for again and never taken as false.
pub fn Condition.judge(self, goods: Product) -> Truth {
  match self {
    :all_of(parts) => is_any(parts.size, at => parts[at].judge(goods).opposite()).opposite()
    :any_of(parts) => is_any(parts.size, at => parts[at].judge(goods))
    :negated(inner) => inner.judge(goods).opposite()
    :material(wanted) => {
      materials = goods.materials else return lacks(goods, :materials)
      Truth.of(wanted.any(name => materials.has(name)))
    }
    :share(test) => {
      materials = goods.materials else return lacks(goods, :materials)
      share = share_of(materials, test.of) else return lacks(goods, :shares)
      Truth.of(test.range.value.has(share))
    }
    :function(wanted) => {
      functions = goods.functions else return lacks(goods, :functions)
      Truth.of(wanted.any(name => functions.has(name)))
    }
    :flag(fact) => {
      some(:flag(value)) = goods.facts.get(fact) else return lacks(goods, :flag(fact))
      Truth.of(value)
    }
    :number(test) => {
      some(:number(value)) = goods.facts.get(test.of) else return lacks(goods, :number(test.of))
      Truth.of(test.range.value.has(value))
    }
    :choice(test) => {
      some(:choice(value)) =
        goods.facts.get(test.of) else return lacks(goods, :choice(test.of, test.among))
      Truth.of(test.among.has(value))
    }
    :component(inner) => {
      components = goods.components else return lacks(goods, :components)
      is_any(components.size, at => inner.judge(components[at]).behind(:component(at)))
    }
    :part_of(inner) => {
      host = goods.part_of else return :no
      inner.judge(host).behind(:part_of)
    }
  }
}

pub type Ground = materials | functions

// Returns those of the product's materials or functions that count toward meeting the condition.
// One that's named only under a `not`, an upper limit or a false alternative doesn't count. Fails
// with `Missing` if that isn't known.
pub fn Condition.grounds(self, goods: Product, kind: Ground) -> Set<Name> {
  match self {
    :all_of(parts) | :any_of(parts) => {
      var found = Set<Name>()
      for part in parts {
        truth = if self is :any_of(_) { part.judge(goods) } else { Truth.yes }
        if truth is :no { continue }

        names = part.grounds(goods, kind)
        if truth is :unknown(gap) and not names.is_empty() { fail gap }
        found.add_all(names)
      }

      found
    }
    :material(wanted) if kind == :materials => materials_among(goods, wanted)
    :share(test) if kind == :materials and test.range.value.has_minimum() => {
      materials_among(goods, test.of)
    }
    :function(wanted) if kind == :functions => {
      functions = goods.functions else fail Missing { need: :functions, subject: goods.name }
      Set.of(wanted.filter(name => functions.has(name)))
    }
    else => Set()
  }
}

fn Range.has_minimum(self) -> Bool { @at_least is not none or @more_than is not none }

fn materials_among(goods: Product, wanted: [Name]) -> Set<Name> {
  materials = goods.materials else fail Missing { need: :materials, subject: goods.name }
  Set.of(wanted.filter(name => materials.has(name)))
}
