// Puts into English why a condition holds, and what a product leaves out.
import ./condition { Condition, Truth }
import ./goods { Goods }
import ./missing { Missing }
import ./names { Name }
import ./product { Fact, Number, Product, Share, share_of }

pub fn number(value: Number) -> Text { value.text().without_trailing_zeros() }

fn percentage(share: Share) -> Text {
  match share {
    :exactly(value) => "{number(value)}%"
    :between(low, high) => "between {number(low)}% and {number(high)}%"
  }
}

// Joins words as in "a, b or c".
pub fn listed(words: [Text], conjunction: Str) -> Text {
  if words.size <= 1 { return words.join("") }
  "{words[..words.size - 1].join(", ")} {conjunction} {words[words.size - 1]}"
}

fn names(all: [Name], conjunction: Str) -> Text { listed(all.map(name => "{name}"), conjunction) }

// Returns the facts about the goods that settle a condition, which mustn't be unknown.
pub fn evidence(rule: Condition, goods: Goods) -> List<Text> {
  holds = rule.judge(goods) is :yes
  match rule {
    :all_of(parts) | :any_of(parts) => {
      if holds == (rule is :all_of(_)) { return parts.flat_map(part => evidence(part, goods)) }

      deciding = parts.first_where(part => part.judge(goods) == Truth.of(holds))
        else panic("one part settles it")
      evidence(deciding, goods)
    }
    :negated(inner) => evidence(inner, goods)
    :material(wanted) => {
      if not holds { return ["it contains no {names(wanted, "or")}"] }
      ["it contains {names(wanted.filter(name => known(goods.own.materials).has(name)), "and")}"]
    }
    :share(test) => {
      share = share_of(known(goods.own.materials), test.of)
      ["it's {percentage(share)} {names(test.of, "or")}"]
    }
    :function(wanted) => {
      if not holds { return ["it isn't for {names(wanted, "or")}"] }
      ["it's for {names(wanted.filter(name => known(goods.own.functions).has(name)), "and")}"]
    }
    :flag(fact) => [stated(fact, goods)]
    :number(test) => [stated(test.of, goods)]
    :choice(test) => [stated(test.of, goods)]
    :component(inner) => {
      all = known(goods.own.components)
      components = all.map(each => goods.component(each))
      if components.is_empty() { return ["it has no components"] }

      found = components.first_where(each => inner.judge(each) is :yes)
      if found is some(one) { return ["it includes {with_evidence(inner, one)}"] }
      ["it includes only {listed(components.map(each => with_evidence(inner, each)), "and")}"]
    }
    :part_of(inner) => {
      host = goods.host() else return ["it isn't a part"]
      ["it's a part of {with_evidence(inner, host)}"]
    }
  }
}

fn known<T: Copy>(value: T?) -> T { value else panic("a settled condition rests on known facts") }

fn with_evidence(rule: Condition, goods: Goods) -> Text {
  facts = evidence(rule, goods)
  if facts.is_empty() { goods.own.name } else { "{goods.own.name} ({facts.join("; ")})" }
}

fn stated(name: Name, goods: Goods) -> Text {
  fact: Fact = goods.own.facts.get(name) else panic("a settled condition rests on known facts")
  match fact {
    :flag(value) => "{name} is {value}"
    :number(value) => "{name} is {number(value)}"
    :choice(value) => "{name} is {value}"
  }
}

pub fn question(gap: Missing) -> Text {
  subject = gap.subject
  match gap.need {
    :materials => "What is {subject} made of?"
    :shares => "What percentage of the weight of {subject} is each of its materials?"
    :functions => "What is {subject} for?"
    :components => "What components does {subject} have?"
    :flag(fact) => "Is \"{fact}\" true or false of {subject}?"
    :number(fact) => "What number is \"{fact}\" for {subject}?"
    :choice(fact, options) => "Is \"{fact}\" {names(options, "or")} for {subject}, or what else?"
    :weight => "What does {subject} weigh?"
    :value => "What is {subject} worth?"
    :essential(options) => {
      "Does {names(options, "or")} give {subject} its essential character, or does nothing?"
    }
    :ruling => "The tie-breakers leave a tie. Which heading is right for {subject}?"
  }
}

// Returns where the answer goes in the product's JSON, as in components[1].facts.knitted.
pub fn field(gap: Missing, country: Str) -> Text {
  own: Text = match gap.need {
    :materials | :shares => "materials"
    :functions => "functions"
    :components => "components"
    :flag(fact) | :number(fact) | :choice(fact, _) => "facts.{fact}"
    :weight => "weight"
    :value => "value"
    :essential(_) => "essential"
    :ruling => "rulings.{country}"
  }

  hops = gap.path.map(hop => match hop {
    :component(position) => "components[{position}]."
    :part_of => "part_of."
  })

  hops.join("") + own
}
