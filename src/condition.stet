// The conditions that headings and notes put on goods. A product may be incomplete, so a condition
// is true, false or unknown, and an unknown one says what would help to settle it.
import format
import json { Json }
import ./actual { Actual, fills_in, inside, is_left_out }
import ./blend { has_any, is_counted, weight_as }
import ./families { Families }
import ./goods { Goods }
import ./heaviest { is_heaviest }
import ./missing { Hop, Missing, lacks }
import ./names { Name }
import ./product { Materials, Number, Share }

pub type Names = List<Name> where not it.is_empty(), "needs at least one name"

pub data Range { at_least: Number?, more_than: Number?, at_most: Number?, less_than: Number? }
  where (at_least else more_than else at_most else less_than) is not none,
    "needs at_least, more_than, at_most or less_than"

pub data ShareTest { of: Names, range: format.Flat<Range> }
pub data NumberTest { of: Name, range: format.Flat<Range> }
pub data ChoiceTest { of: Name, among: Names }

pub type Condition =
  | all_of(List<Condition>)
  | any_of(List<Condition>)
  | negated(Condition)
  | material(Names)   // It contains one of these.
  | share(ShareTest)  // These materials together make up a share of its weight.
  | heaviest(Name)    // It has some of this material, and no more of any rival.
  | function(Names)   // It does one of these.
  | flag(Name)        // This fact is true.
  | number(NumberTest)
  | choice(ChoiceTest)
  | component(Condition)  // One of its components meets the condition.
  | part_of(Condition)    // It's a part of something that meets the condition.

pub Condition is Json {
  all_of as "all"
  any_of as "any"
  negated as "not"
  flag as "is"
}

internal type FactKind = flag | number | word

// A material that a condition names, or a fact with the kind that it needs.
internal type Mention = material(read Name) | fact(read Name, FactKind)

// Visits each material and fact that it names, at any depth, in the order that they're written.
internal fn Condition.each_mention<E>(self, visit: fn(Mention) fails E) {
  match self {
    :all_of(parts) | :any_of(parts) => for part in parts { part.each_mention(visit) }
    :negated(inner) | :component(inner) | :part_of(inner) => inner.each_mention(visit)
    :material(wanted) => for name in wanted { visit(:material(name)) }
    :share(test) => for name in test.of { visit(:material(name)) }
    :heaviest(name) => visit(:material(name))
    :function(_) => {}
    :flag(fact) => visit(:fact(fact, :flag))
    :number(test) => visit(:fact(test.of, :number))
    :choice(test) => visit(:fact(test.of, :word))
  }
}

// What a condition means for goods about which everything is known, as README.md's table gives it.
// The claims judge the code by this, so it mustn't call any of that code.
pub spec fn meets(families: Families, actual: Actual, condition: Condition) -> Bool {
  match condition {
    :all_of(parts) => every part in parts { meets(families, actual, part) }
    :any_of(parts) => any part in parts { meets(families, actual, part) }
    :negated(inner) => not meets(families, actual, inner)
    :material(wanted) => has_any(families, actual, wanted)
    :share(test) => {
      actual.materials is not none
        and is_in_range(weight_as(families, actual, test.of), test.range.value)
    }
    :heaviest(name) => is_heaviest(families, actual, name)
    :function(wanted) => actual.functions is some(all) and any name in wanted { all.has(name) }
    :flag(fact) => actual.facts.get(fact) is some(:flag(true))
    :number(test) => {
      actual.facts.get(test.of) is some(:number(value))
        and is_in_range(value.units, test.range.value)
    }
    :choice(test) => actual.facts.get(test.of) is some(:choice(value)) and test.among.has(value)
    :component(inner) => actual.components is some(all)
      and any each in all { meets(families, inside(actual, each), inner) }
    :part_of(inner) => actual.part_of is some(host) and meets(families, host, inner)
  }
}

// Whether the goods meet the condition is `verdict`, however their unknown facts turn out.
pub spec fn is_sure(families: Families, goods: Goods, condition: Condition, verdict: Bool) -> Bool {
  opaque

  every actual: Actual {
    if fills_in(actual, goods) { meets(families, actual, condition) == verdict }
  }
}

spec fn is_in_range(units: Int, range: Range) -> Bool {
  (if range.at_least is some(limit) { units >= limit.units })
    and (if range.more_than is some(limit) { units > limit.units })
    and (if range.at_most is some(limit) { units <= limit.units })
    and (if range.less_than is some(limit) { units < limit.units })
}

// Judging a condition ends, since this is smaller for each of its parts.
spec fn Condition.size(self) -> Int {
  claim result >= 1

  match self {
    :all_of(parts) | :any_of(parts) => 1 + parts.sum(part => part.size())
    :negated(inner) | :component(inner) | :part_of(inner) => 1 + inner.size()
    else => 1
  }
}

pub type Truth = yes | no | unknown(Missing)

pub fn Truth.of(is_true: Bool) -> Truth {
  if is_true { :yes } else { :no }
}

fn Truth.opposite(take self) -> Truth {
  match take self {
    :yes => :no
    :no => :yes
    :unknown(gap) => :unknown(gap)
  }
}

fn Truth.behind(take self, hop: Hop) -> Truth {
  if self is :unknown(gap) { :unknown(gap.behind(hop)) } else { self }
}

// One part whose truth is `deciding` settles it, even after an unknown, so that nobody is asked
// what doesn't matter.
fn judge_parts(families: Families, parts: [Condition], goods: Goods, deciding: Bool) -> Truth {
  decreases (parts.sum(part => part.size()), 1)
  claim if result == Truth.of(deciding) {
    any part in parts { is_sure(families, goods, part, deciding) }
  }

  claim if result == Truth.of(not deciding) {
    every part in parts { is_sure(families, goods, part, not deciding) }
  }

  claim if result is :unknown(gap) { is_left_out(families, goods, gap) }

  var verdict = Truth.of(not deciding)
  for at, part in parts {
    invariant if verdict is not :unknown(_) {
      verdict == Truth.of(not deciding)
        and every each in parts[..at] { is_sure(families, goods, each, not deciding) }
    }

    truth = part.judge(families, goods)
    if truth == Truth.of(deciding) { return truth }
    if verdict is not :unknown(_) { verdict = truth }
  }

  verdict
}

// In the same way, one component that meets the condition settles it.
fn judge_components(families: Families, inner: Condition, goods: Goods) -> Truth {
  decreases (inner.size(), 1)
  claim if result is :yes { is_sure(families, goods, :component(inner), true) }
  claim if result is :no { is_sure(families, goods, :component(inner), false) }
  claim if result is :unknown(gap) { is_left_out(families, goods, gap) }

  components = goods.own.components else return :unknown(lacks(goods, :components))
  var verdict = Truth.no
  for at, component in components {
    invariant if verdict is :no {
      every each in components[..at] { is_sure(families, goods.component(each), inner, false) }
    }

    match inner.judge(families, goods.component(component)) {
      :yes => return :yes
      :unknown(gap) if verdict is :no => verdict = :unknown(gap.behind_component(at, component))
      else => {}
    }
  }

  verdict
}

fn Range.has(self, value: Number) -> Bool {
  if @at_least is some(limit) and value < limit { return false }
  if @more_than is some(limit) and value <= limit { return false }
  if @at_most is some(limit) and value > limit { return false }
  if @less_than is some(limit) and value >= limit { return false }
  true
}

// Returns none if the share could be on either side of a limit.
fn Range.has_share(self, share: Share) -> Bool? {
  match share {
    :exactly(value) => @has(value)
    :between(low, high) => {
      floors = [@at_least, @more_than].filter_map(limit => limit)
      ceilings = [@at_most, @less_than].filter_map(limit => limit)
      if floors.any(floor => high <= floor) or ceilings.any(ceiling => ceiling <= low) {
        return false
      }

      if floors.all(floor => floor <= low) and ceilings.all(ceiling => high <= ceiling) {
        return true
      }

      none
    }
  }
}

// A fact of the wrong kind, such as "yes" for a flag, is asked for again and never taken as false.
internal fn Condition.judge(self, families: Families, goods: Goods) -> Truth {
  decreases (@size(), 0)

  // A yes or a no stands however the unknown facts turn out.
  claim if result is :yes { is_sure(families, goods, self, true) }
  claim if result is :no { is_sure(families, goods, self, false) }
  claim if result is :unknown(gap) { is_left_out(families, goods, gap) }

  match self {
    :all_of(parts) => judge_parts(families, parts, goods, deciding: false)
    :any_of(parts) => judge_parts(families, parts, goods, deciding: true)
    :negated(inner) => inner.judge(families, goods).opposite()
    :material(wanted) => {
      Truth.of(blend.contains(families, materials_for(families, goods, wanted), wanted))
    }
    :share(test) => {
      share = blend.share_as(families, materials_for(families, goods, test.of), test.of)
      Truth.of(test.range.value.has_share(share) else fail lacks(goods, :shares))
    }
    :heaviest(name) => {
      materials = materials_for(families, goods, [name])
      Truth.of(heaviest.judge(families, materials, name) else fail lacks(goods, :shares))
    }
    :function(wanted) => {
      functions = goods.own.functions else fail lacks(goods, :functions)
      Truth.of(wanted.any(name => functions.has(name)))
    }
    :flag(fact) => {
      some(:flag(value)) = goods.own.facts.get(fact) else fail lacks(goods, :flag(fact))
      Truth.of(value)
    }
    :number(test) => {
      some(:number(value)) = goods.own.facts.get(test.of) else fail lacks(goods, :number(test.of))
      Truth.of(test.range.value.has(value))
    }
    :choice(test) => {
      some(:choice(value)) =
        goods.own.facts.get(test.of) else fail lacks(goods, :choice(test.of, test.among))
      Truth.of(test.among.has(value))
    }
    :component(inner) => judge_components(families, inner, goods)
    :part_of(inner) => {
      host = goods.host() else return :no
      inner.judge(families, host).behind(:part_of)
    }
  } catch gap {
    :unknown(gap)
  }
}

// Returns the goods' materials. Fails with `Missing` if they say too little for a condition on the
// names.
inline fn materials_for(families: Families, goods: Goods, names: [Name]) -> read Materials {
  from goods

  materials = goods.own.materials else fail lacks(goods, :materials)
  if blend.doubt(families, materials, names) is some(need) { fail lacks(goods, need) }
  materials
}

pub type Ground = materials | functions

// The goods meet the condition, and this material or function of theirs is a reason why.
pub spec fn rests_on(
  families: Families,
  actual: Actual,
  condition: Condition,
  kind: Ground,
  name: Name,
) -> Bool {
  claim if result { meets(families, actual, condition) }

  is_material = kind == :materials
  is_function = kind == :functions and actual.functions is some(all) and all.has(name)
  meets(families, actual, condition) and match condition {
    :all_of(parts) | :any_of(parts) => any part in parts {
      rests_on(families, actual, part, kind, name)
    }
    :material(wanted) => is_material and is_counted(families, actual, name, wanted)
    :share(test) => {
      range = test.range.value
      is_material
        and is_counted(families, actual, name, test.of)
        and (range.at_least else range.more_than) is not none
    }
    :heaviest(wanted) => is_material and is_counted(families, actual, name, [wanted])
    :function(wanted) => is_function and wanted.has(name)
    else => false
  }
}

// If the goods turn out to meet the condition, it rests on just these names.
pub spec fn are_grounds(
  families: Families,
  goods: Goods,
  condition: Condition,
  kind: Ground,
  names: Set<Name>,
) -> Bool {
  every actual: Actual {
    if fills_in(actual, goods) and meets(families, actual, condition) {
      every name: Name {
        names.has(name) == rests_on(families, actual, condition, kind, name)
      }
    }
  }
}

// Returns those of the product's materials or functions that count toward meeting the condition.
// One that's named only under a `not`, an upper limit or a false alternative doesn't count. Fails
// with `Missing` if that isn't known.
internal fn Condition.grounds(self, families: Families, goods: Goods, kind: Ground) -> Set<Name> {
  claim if fails gap { is_left_out(families, goods, gap) }
  claim if succeeds { are_grounds(families, goods, self, kind, result) }

  match self {
    :all_of(parts) | :any_of(parts) => {
      var found = Set<Name>()
      for at, part in parts {
        invariant every actual: Actual {
          if fills_in(actual, goods) and meets(families, actual, self) {
            every name: Name {
              found.has(name)
                == any each in parts[..at] { rests_on(families, actual, each, kind, name) }
            }
          }
        }

        truth = if self is :any_of(_) { part.judge(families, goods) } else { Truth.yes }
        if truth is :no { continue }

        names = part.grounds(families, goods, kind)
        if truth is :unknown(gap) and not names.is_empty() { fail gap }
        found.add_all(names)
      }

      found
    }
    :material(wanted) if kind == :materials => materials_among(families, goods, wanted)
    :share(test) if kind == :materials and test.range.value.has_minimum() => {
      materials_among(families, goods, test.of)
    }
    :heaviest(name) if kind == :materials => materials_among(families, goods, [name])
    :function(wanted) if kind == :functions => {
      functions = goods.own.functions else fail lacks(goods, :functions)
      Set.of(wanted.filter(name => functions.has(name)))
    }
    else => Set()
  }
}

fn Range.has_minimum(self) -> Bool { @at_least is not none or @more_than is not none }

fn materials_among(families: Families, goods: Goods, wanted: [Name]) -> Set<Name> {
  blend.counted_as(families, materials_for(families, goods, wanted), wanted)
}
