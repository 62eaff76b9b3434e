// Which words a question offers.
import random { Rng }
import server/scenarios
import ./classification { Classification }
import ./command { run_on }
import ./helpers { answer, tariff_of }
import ./tariff_file { read_tariff }
import ./trials { Sample, classified, new_samples }
import ./wording
import ./worlds { Rule, Thing, World, new_world }

// It's mostly about colours, of the goods and of what's in and around them. There are many, so a
// word that's offered by mistake is seldom right by chance.
fn new_colour_rule(edit rng: Rng, depth: Int = 3) -> Rule {
  match rng.below(if depth == 0 { 4 } else { 12 }) {
    0..=2 => :colour([rng.below(3), rng.below(30), rng.below(30)])
    3 => :flag(rng.below(3))
    4..=6 => :includes(new_colour_rule(edit rng, depth - 1))
    7 | 8 => :part_of(new_colour_rule(edit rng, depth - 1))
    9 => :opposite(new_colour_rule(edit rng, depth - 1))
    10 => :all_of([new_colour_rule(edit rng, depth - 1), new_colour_rule(edit rng, depth - 1)])
    else => :any_of([new_colour_rule(edit rng, depth - 1), new_colour_rule(edit rng, depth - 1)])
  }
}

// Some descriptions keep their old rule as well, so that a tie-breaker may be what asks.
fn new_colour_world(edit rng: Rng) -> World {
  var world = new_world(edit rng)
  for edit node in world.nodes {
    if node.when is some(before) {
      rule = new_colour_rule(edit rng)
      node.when = if rng.chance(0.7) { rule } else { :any_of([:all_of([before, rule]), :flag(0)]) }
    }

    if rng.chance(0.6) { node.sets = new_colour_rule(edit rng) }
    for edit note in node.notes {
      note.when = new_colour_rule(edit rng)
      note.sets = new_colour_rule(edit rng)
    }
  }

  world
}

// A product, with where it and its machine are written, as in "components[1].part_of.".
data Place { thing: Thing, field: Text, host_field: Text }

fn place_of(thing: Thing, field: Str) -> Place {
  Place { thing, field, host_field: "{field}part_of." }
}

fn Place.component(self, at: Int) -> Place {
  own = place_of(@thing.components[at], "{@field}components[{at}].")
  if not @thing.is_set or own.thing.host is not none { return own }
  Place {
    thing: Thing { ..own.thing, host: @thing.host },
    field: own.field,
    host_field: @host_field,
  }
}

// Each list of words in the rule that's compared with `field`, if the rule is tried on `places`.
fn lists_for(field: Str, rule: Rule, places: [Place]) -> List<List<Int>> {
  match rule {
    :all_of(parts) | :any_of(parts) => parts.flat_map(part => lists_for(field, part, places))
    :opposite(inner) => lists_for(field, inner, places)
    :includes(inner) => {
      components = places.flat_map(
        place => List.filled_by(place.thing.components.size, at => place.component(at))
      )
      lists_for(field, inner, components)
    }
    :part_of(inner) => {
      hosts =
        places.filter_map(place => place.thing.host.map(host => place_of(host, place.host_field)))
      lists_for(field, inner, hosts)
    }
    :colour(words) if places.any(place => "{place.field}facts.colour" == field) => [words]
    else => []
  }
}

// The lists for `field` in these headings and their notes, in the tariff's order.
fn lists_in(world: World, nodes: [Int], field: Str, place: Place) -> List<List<Int>> {
  nodes.sorted().flat_map(at => {
    node = world.nodes[at]
    own = if place.thing.is_set { node.sets } else { node.when }
    of_notes = node.notes.map(note => if place.thing.is_set { note.sets } else { note.when })
    ([own] + of_notes).filter_map(rule => rule).flat_map(rule => lists_for(field, rule, [place]))
  })
}

// Follows a set's question down to the item that it came from.
fn check_options(world: World, place: Place, found: Classification, field: Str) {
  :question(question) = found.outcome else panic("it was asked about")
  for step in found.steps {
    if step is :item(at, placed) and placed.outcome is :question(_) {
      return check_options(world, place.component(at), placed, field)
    }
  }

  :choice(_, options) = question.missing.need else panic("it was asked for a word")
  candidates = question.candidates.map(id => Int(id))
  named = lists_in(world, candidates, field, place).flat_map(words => words)

  // The words of the condition that raised the question come first.
  level = List
    .filled_by(world.nodes.size, n => n)
    .filter(n => world.nodes[n].parent == world.nodes[candidates[0]].parent)
  allowed = lists_in(world, level, field, place)
    .map(first => Set.of(first + named).keys().map(word => "c{word}"))
  expect allowed.has(options.map(word => "{word}"))
}

test "a question offers each word that its candidates and their notes name for that fact, once" {
  set_time_limit(120s)

  var rng = random.new(8), asked = Map<Text, Int>()
  for _ in 0..500 {
    world = new_colour_world(edit rng)
    tree = read_tariff(world.json())
    for Sample { thing, gaps } in new_samples(edit rng, world, hiding: [0.4], nesting: 0.7) {
      colours = gaps.filter(gap => gap.flaw is :no_fact(name, _) and name == "colour")
      found = classified(tree, thing, colours)
      if found.outcome is :question(question) and question.missing.need is :choice(..) {
        field = wording.field(question.missing, "XA")
        check_options(world, place_of(thing, ""), found, field)
        asked.increment(field)
      }
    }
  }

  owners = ["", "part_of.", "components[1].", "components[0].part_of.", "part_of.components[0]."]
  expect owners.all(owner => (asked.get("{owner}facts.colour") else 0) >= 10)
}

// Writes out each STYLE(word) as a condition.
fn styles(headings: Str) -> Text {
  headings.replace("STYLE(", `{"choice": {"of": "style", "among": ["`).replace(")", `"]}}`)
}

test "the words that raised the question come first, and another fact's are left out" {
  tree = tariff_of(styles(`
    {"code": "A", "title": "", "when": {"all": [{"is": "sleeved"}, {"any": [{"all": []}, STYLE(coat)]}]}},
    {"code": "B", "title": "", "when": {"all": [STYLE(vest), {"choice": {"of": "fit", "among": ["slim"]}}]}}
    `))

  expect answer(tree, `"facts": {"sleeved": true}`) == "choice(style, [vest, coat])? A B"
}

test "a heading that goods start at offers its own words after those of the note that asks" {
  tree = tariff_of(styles(`
    {"code": "A", "title": "", "when": STYLE(coat), "notes": [
      {"label": "A1", "when": STYLE(bib)}, {"label": "A2", "when": STYLE(cape)}]},
    {"code": "B", "title": "", "when": STYLE(vest)}
    `))

  expect answer(tree, `"start_at": {"XA": "A"}`) == "choice(style, [bib, coat, cape])? A"
}

test "a question offers the words of each candidate and its notes, and no others" with scenarios {
  tariff = `
    {"country": "Northland", "tie_breakers": [], "headings": [
      {"code": "6109", "title": "T-shirts",
       "when": {"choice": {"of": "style", "among": ["t-shirt", "vest"]}}},
      {"code": "6110", "title": "Pullovers",
       "when": {"choice": {"of": "style", "among": ["Pullover", "VEST", "cardigan"]}}, "children": [
        {"code": "6110.1", "title": "Polo necks",
         "when": {"choice": {"of": "style", "among": ["polo neck"]}}},
        {"code": "6110.9", "title": "Other pullovers", "other": true}]},
      {"code": "6111", "title": "Babies' clothes",
       "when": {"all": [{"is": "for babies"}, {"choice": {"of": "style", "among": ["romper"]}}]}},
      {"code": "6114", "title": "Other", "other": true, "notes": [
        {"label": "61.1", "when": {"choice": {"of": "style", "among": ["bib"]}},
         "send_to": "6111"}]}]}
    `

  top = `{"name": "top", "facts": {"for babies": false}}`
  pullover = `{"name": "top", "facts": {"for babies": false, "style": "pullover"}}`

  result = run_on([top, pullover], tariff)
  expect result.exit_code == 1
  expect result.stdout.lines() == [
    `top in Northland: Is "style" t-shirt, vest, pullover, cardigan or bib for top, or what else?`,
    `  Candidate: 6109 "T-shirts"`,
    `  Candidate: 6110 "Pullovers"`,
    `  Candidate: 6114 "Other"`,
    `  Answer in: facts.style`,
    `top in Northland: 6110.9 "Other pullovers"`,
    `  - 6110 "Pullovers" describes it: style is pullover`,
    `  - 6110.9 "Other pullovers" takes it, as no heading beside it does`,
  ]
}

test "a part and its machine are each offered the words for their own fact" with scenarios {
  tariff = `
    {"country": "Northland", "tie_breakers": [], "headings": [
      {"code": "8413", "title": "Pumps and parts", "when": {"any": [
        {"choice": {"of": "type", "among": ["pump"]}},
        {"part_of": {"choice": {"of": "type", "among": ["pump", "hydrant"]}}}]}},
      {"code": "8414", "title": "Fans and parts", "when": {"any": [
        {"choice": {"of": "type", "among": ["fan"]}},
        {"part_of": {"choice": {"of": "type", "among": ["fan", "blower"]}}}]}},
      {"code": "8487", "title": "Other", "other": true}]}
    `

  rotor = `{"name": "rotor", "part_of": {"name": "machine"}}`
  spare = `{"name": "rotor", "facts": {"type": "spare"}, "part_of": {"name": "machine"}}`

  result = run_on([rotor, spare], tariff)
  expect result.exit_code == 1
  expect result.stdout.lines() == [
    `rotor in Northland: Is "type" pump or fan for rotor, or what else?`,
    `  Candidate: 8413 "Pumps and parts"`,
    `  Candidate: 8414 "Fans and parts"`,
    `  Candidate: 8487 "Other"`,
    `  Answer in: facts.type`,
    `rotor in Northland: Is "type" pump, hydrant, fan or blower for machine, or what else?`,
    `  Candidate: 8413 "Pumps and parts"`,
    `  Candidate: 8414 "Fans and parts"`,
    `  Candidate: 8487 "Other"`,
    `  Answer in: part_of.facts.type`,
  ]
}
