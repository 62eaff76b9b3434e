// Puts into English why a condition holds, and what a product leaves out.
import ./blend
import ./condition { Condition, Truth }
import ./families { Families }
import ./goods { Goods }
import ./missing { Missing }
import ./names { Name }
import ./product { Fact, Materials, Number, Share }

pub fn number(value: Number) -> Text { value.text().without_trailing_zeros() }

fn percentage(share: Share) -> Text {
  match share {
    :exactly(value) => "{number(value)}%"
    :between(low, high) => "between {number(low)}% and {number(high)}%"
  }
}

// Joins words as in "a, b or c".
pub fn listed(words: [Text], conjunction: Str) -> Text {
  if words.size <= 1 { return words.join("") }
  "{words[..words.size - 1].join(", ")} {conjunction} {words[words.size - 1]}"
}

fn names(all: [Name], conjunction: Str) -> Text { listed(all.map(name => "{name}"), conjunction) }

// Follows each family by the materials that count as it, as in "wool (merino) or silk".
fn with_kinds(families: Families, materials: Materials, all: [Name], conjunction: Str) -> Text {
  if families.is_empty() { return names(all, conjunction) }

  words = all.map(name => {
    kinds = blend.counted_as(families, materials, [name]).keys()
    if kinds.all(kind => kind == name) { "{name}" } else { "{name} ({names(kinds, "and")})" }
  })

  listed(words, conjunction)
}

// Returns the facts about the goods that settle a condition, which mustn't be unknown.
pub fn evidence(families: Families, rule: Condition, goods: Goods) -> List<Text> {
  holds = rule.judge(families, goods) is :yes
  match rule {
    :all_of(parts) | :any_of(parts) => {
      if holds == (rule is :all_of(_)) {
        return parts.flat_map(part => evidence(families, part, goods))
      }

      deciding = parts.first_where(part => part.judge(families, goods) == Truth.of(holds))
        else panic("one part settles it")
      evidence(families, deciding, goods)
    }
    :negated(inner) => evidence(families, inner, goods)
    :material(wanted) => {
      if not holds { return ["it contains no {names(wanted, "or")}"] }

      materials = known(goods.own.materials)
      present = wanted.filter(name => blend.contains(families, materials, [name]))
      ["it contains {with_kinds(families, materials, present, "and")}"]
    }
    :share(test) => {
      materials = known(goods.own.materials)
      share = blend.share_as(families, materials, test.of)
      ["it's {percentage(share)} {with_kinds(families, materials, test.of, "or")}"]
    }
    :heaviest(name) => {
      subject = with_kinds(families, known(goods.own.materials), [name], "and")
      ["{subject} {if holds { "weighs" } else { "doesn't weigh" }} the most"]
    }
    :function(wanted) => {
      if not holds { return ["it isn't for {names(wanted, "or")}"] }
      ["it's for {names(wanted.filter(name => known(goods.own.functions).has(name)), "and")}"]
    }
    :flag(fact) => [stated(fact, goods)]
    :number(test) => [stated(test.of, goods)]
    :choice(test) => [stated(test.of, goods)]
    :component(inner) => {
      all = known(goods.own.components)
      components = all.map(each => goods.component(each))
      if components.is_empty() { return ["it has no components"] }

      found = components.first_where(each => inner.judge(families, each) is :yes)
      if found is some(one) { return ["it includes {with_evidence(families, inner, one)}"] }
      [
        "it includes only {listed(components.map(each => with_evidence(families, inner, each)), "and")}",
      ]
    }
    :part_of(inner) => {
      host = goods.host() else return ["it isn't a part"]
      ["it's a part of {with_evidence(families, inner, host)}"]
    }
  }
}

fn known<T: Copy>(value: T?) -> T { value else panic("a settled condition rests on known facts") }

fn with_evidence(families: Families, rule: Condition, goods: Goods) -> Text {
  facts = evidence(families, rule, goods)
  if facts.is_empty() { goods.own.name } else { "{goods.own.name} ({facts.join("; ")})" }
}

fn stated(name: Name, goods: Goods) -> Text {
  fact: Fact = goods.own.facts.get(name) else panic("a settled condition rests on known facts")
  match fact {
    :flag(value) => "{name} is {value}"
    :number(value) => "{name} is {number(value)}"
    :choice(value) => "{name} is {value}"
  }
}

pub fn question(gap: Missing) -> Text {
  subject = gap.subject
  match gap.need {
    :materials => "What is {subject} made of?"
    :unlisted(material) => "What is {subject} made of? The tariff doesn't list \"{material}\"."
    :kind(family, options) => {
      "Which kind of {family} is {subject} made of: {names(options.value, "or")}?"
    }
    :shares => "What percentage of the weight of {subject} is each of its materials?"
    :functions => "What is {subject} for?"
    :components => "What components does {subject} have?"
    :flag(fact) => "Is \"{fact}\" true or false of {subject}?"
    :number(fact) => "What number is \"{fact}\" for {subject}?"
    :choice(fact, options) => "Is \"{fact}\" {names(options, "or")} for {subject}, or what else?"
    :weight => "What does {subject} weigh?"
    :value => "What is {subject} worth?"
    :essential(options) => {
      "Does {names(options, "or")} give {subject} its essential character, or does nothing?"
    }
    :ruling => "The tie-breakers leave a tie. Which heading is right for {subject}?"
    :start(code) => "Where does {subject} start? The tariff has no heading \"{code}\"."
  }
}

// Returns where the answer goes in the product's JSON, as in components[1].facts.knitted.
pub fn field(gap: Missing, country: Str) -> Text {
  own: Text = match gap.need {
    :materials | :unlisted(_) | :kind(..) | :shares => "materials"
    :functions => "functions"
    :components => "components"
    :flag(fact) | :number(fact) | :choice(fact, _) => "facts.{fact}"
    :weight => "weight"
    :value => "value"
    :essential(_) => "essential"
    :ruling => "rulings.{country}"
    :start(_) => "start_at.{country}"
  }

  hops = gap.path.map(hop => match hop {
    :component(position) => "components[{position}]."
    :part_of => "part_of."
  })

  hops.join("") + own
}
