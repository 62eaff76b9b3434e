// A fact holds one value, so a tariff that wants it as two kinds could ask for it for ever.
import random { Rng }
import server/scenarios { CommandResult }
import ./classify { classify }
import ./command { headlines, run_in_both, run_on }
import ./goods { Goods }
import ./input { Invalid }
import ./missing { Hop }
import ./names { Name }
import ./product { Fact, Product, read_product }
import ./tariff { Tariff }
import ./tariff_file { read_tariff }
import ./trials { Sample, new_samples }
import ./wording
import ./worlds { World, new_world }

// Gives a few uses of facts, wherever they are, the name of a fact of any kind. Returns the tariff,
// and the facts that it then uses as more than one kind.
fn muddled(edit rng: Rng, world: World) -> (Text, List<Text>) {
  kind_of = Map.of_pairs([("g0", 0), ("g1", 0), ("g2", 0), ("size", 1), ("colour", 2)])
  var pieces = List<Text>(), kinds = Map<Text, Set<Int>>()
  for piece in world.json().split('"') {
    kind = kind_of.get(piece) else {
      pieces.push(piece)
      continue
    }

    fact = if rng.chance(0.1) { kind_of.keys()[rng.below(kind_of.size)] } else { piece }
    kinds.get_or_insert(fact, Set()).add(kind)
    pieces.push(if rng.chance(0.5) { fact.upper_ascii() } else { fact })
  }

  (pieces.join("\""), kinds.keys().filter(fact => kinds[fact].size > 1))
}

test "a tariff is refused just if it uses a fact as two kinds, and that fact is named" {
  var rng = random.new(9), refused = 0
  for _ in 0..1000 {
    world = new_world(edit rng)
    (source, mixed) = muddled(edit rng, world)
    _ = read_tariff(source) catch Invalid(e) {
      expect mixed.any(fact => e.reason.contains("\"{fact}\""))
      refused += 1
      continue
    }

    expect (mixed, source) == ([], source)
  }

  expect 200 <= refused <= 800
}

fn with_fact(take product: Product, path: [Hop], name: Name, fact: Fact) -> Product {
  match path.first() {
    some(:component(at)) => {
      var all = copy product.items()
      all[at] = with_fact(all[at], path[1..], name, fact)
      product.components = all
    }
    some(:part_of) => {
      host = product.part_of else panic("the question is about its machine")
      product.part_of = Box.of(with_fact(host, path[1..], name, fact))
    }
    none => product.facts[name] = fact
  }

  product
}

// Gives each fact as the kind that's asked for, and returns how many there were.
fn answer_facts(edit rng: Rng, tree: Tariff, take product: Product) -> Int {
  var answered = Set<Text>()
  loop {
    :question(question) = classify(tree, Goods(product)).outcome else return answered.size
    (name, fact) = match question.missing.need {
      :flag(name) => (name, Fact.flag(rng.chance(0.5)))
      :number(name) => (name, Fact.number(if rng.chance(0.5) { 0 } else { 100 }))
      :choice(name, _) => (name, Fact.choice(Name("c{rng.below(4)}")))
      else => return answered.size
    }

    field = wording.field(question.missing, tree.country)
    expect not answered.has(field)
    answered.add(field)
    product = with_fact(product, question.missing.path, name, fact)
  }
}

test "in any tariff that's accepted, a fact that's given as asked is never asked for again" {
  set_time_limit(120s)

  var rng = random.new(10), answers = 0
  for _ in 0..1000 {
    world = new_world(edit rng)
    tree = read_tariff(muddled(edit rng, world).0) catch Invalid(_) { continue }
    for Sample { thing, gaps } in new_samples(edit rng, world, hiding: [0.7]) {
      source = thing.json(gaps.filter(gap => gap.flaw is :no_fact(..)))
      answers += answer_facts(edit rng, tree, read_product(source))
    }
  }

  expect answers >= 1000
}

test "a tariff that uses a fact as a number and as a word stops the run" with scenarios {
  tariff = `
    {"country": "Northland", "tie_breakers": ["first_in_order"], "headings": [
      {"code": "1", "title": "Small", "when": {"any": [
        {"number": {"of": "size", "at_most": 34}},
        {"choice": {"of": "size", "among": ["XS", "S"]}}]}},
      {"code": "2", "title": "Other", "other": true}]}
    `

  expect run_on([`{"name": "coat", "facts": {"size": 44}}`], tariff) == CommandResult {
    exit_code: 2,
    stderr: "customs: tariff: heading 1: it uses \"size\" as a word, but heading 1 uses it as a number\n",
  }
}

test "so does one whose second use is deep in a note about sets" with scenarios {
  tariff = `
    {"country": "Northland", "tie_breakers": [], "headings": [
      {"code": "62", "title": "Coats", "when": {"is": "Lining"}},
      {"code": "63", "title": "Other", "other": true, "children": [
        {"code": "6307", "title": "Other articles", "other": true, "notes": [{"label": "63.1",
         "sets": {"component": {"not": {"choice": {"of": "lining", "among": ["fur"]}}}}}]}]}]}
    `

  expect run_on([`{"name": "coat", "facts": {"lining": true}}`], tariff) == CommandResult {
    exit_code: 2,
    stderr: "customs: tariff: heading 6307: note 63.1 uses \"lining\" as a word, but heading 62 uses it as a flag\n",
  }
}

test "two tariffs may differ on a fact's kind, and the wrong kind is asked for again"
    with scenarios {
  tariff = `
    {"country": "LAND", "tie_breakers": [], "headings": [{"code": "1", "title": "Small", "when": IT}]}
    `

  by_number = tariff.replace("IT", `{"number": {"of": "size", "at_most": 34}}`)
  by_word = tariff.replace("IT", `{"choice": {"of": "size", "among": ["S"]}}`)

  result = run_in_both(
    `{"name": "coat", "facts": {"size": 30}}`,
    by_number.replace("LAND", "Northland"),
    by_word.replace("LAND", "Southland"),
  )
  expect headlines(result.stdout)
    == [`coat in Northland: 1 "Small"`, `coat in Southland: Is "size" s for coat, or what else?`]
}
