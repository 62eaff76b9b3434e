# Customs code classification

A library, with a small command, that finds a product's customs code in each country's tariff tree.
It descends one level at a time, follows exclusion notes, and settles competing headings by the
tariff's ordered tie-breakers. It answers with a code and its reasoning, or with the question that
separates the remaining candidates. It also reports circular notes, and goods that no heading takes.

## The command

    stet build
    tmp/main examples/products.jsonl examples/northland.json examples/southland.json

The first file has a product on each line (`-` reads standard input), and the others are tariffs.
The two in examples/ are made up. The output begins:

    jumper in Northland: 6110.11 "Of wool"
      - 61 "Clothing, knitted" describes it: it's for clothing; knitted is true
      - 6110.11 "Of wool" describes it: wool weighs the most
    jumper in Southland: C90 "Other clothing"
      - C "Clothing" describes it: it's for clothing
      - C90 "Other clothing" takes it, as no heading beside it does
    shirt in Northland: Is "knitted" true or false of shirt?
      Candidate: 61 "Clothing, knitted"
      Candidate: 62 "Clothing, not knitted"
      Answer in: facts.knitted

To answer a question, add that field to the product and run it again. `--json` prints each answer as
a line of JSON, whose `status` is `classified`, `question`, `circular` or `no_match`. The exit code
is 0 if every product got every code, 1 if some didn't, and 2 if some input couldn't be read.

## The library

Add it to a Stet project with `stet add DIR market/customs`, where DIR is this folder.

```stet
import io
import market/customs

fn main() {
  tariff = customs.read_tariff(io.read("examples/northland.json"))
  duck = customs.read_product(`{"name": "duck", "materials": {"plastic": 100}, "functions": ["play"]}`)

  // The code with its reasoning, or a question, as text or as JSON.
  Console.print(customs.answer(tariff, duck).text())

  // The same as data.
  found = customs.classify(tariff, duck)
  if found.outcome is :code(leaf) { Console.print(tariff.terms(leaf).code) }
}
```

customs.stet has all that a caller can use, and src/classification.stet describes the outcome and
its steps. A tariff comes only from `read_tariff`, and can't be changed.

## Products

Only `name` is required. A field that's left out is unknown, and is asked for if it's needed. The
exceptions are `part_of`, `set` and `start_at`: without them, a product isn't a set, isn't a part
unless its box is, and starts at the top.

| Field | Meaning |
|-|-|
| `materials` | All of them, by percentage of weight: `{"wool": 60, "cotton": 40}`. An unknown share is `null`. |
| `functions` | All that it's for: `["clothing"]` |
| `facts` | Anything else, as a flag, a number or a word: `{"knitted": true, "watts": 900, "wearer": "men"}` |
| `components` | A list of products |
| `part_of` | The product that it's a part of |
| `set` | `true` if its components are separate items that are boxed together |
| `weight`, `value` | For an item of a set, in the same units as the other items |
| `essential` | The materials or functions, or a set's items, that give it its essential character. `[]` means that none does. A product is refused if this names a material or function that isn't given, even where that whole list is left out. |
| `rulings` | The codes that win a tie which the tie-breakers leave: `{"Northland": ["6110.11"]}` |
| `start_at` | For each country, the code of one heading to start at instead of the top: `{"Northland": "61"}` |

A product may start on any level, even the last. Neither that heading nor those above it have to
describe it, and the headings beside those don't compete. **Their exclusion notes still apply,** so
a note of the starting heading, or of one above it, may be asked about, send the product elsewhere,
or leave it with no code. From there it goes down as usual. The reasoning has one line for the start:
`Starts at 61 "Clothing, knitted", as the product says`. A code that the tariff doesn't have is a
question: `Where does shirt start? The tariff has no heading "6X".`

A set and each of its items may have a `start_at`, which isn't inherited. The items are coded first,
and the set goes down from its own start by their codes. On any other component, or in `part_of`,
the field has no effect.

An item of a set that has no `part_of` is a part of whatever its box is a part of, so the nearest box
that says wins. The answer and the reasoning are as if it had been written on the item, but a
question about the machine names the field where it was written. The components of a product that
isn't a set inherit nothing.

A set's own items need different names, whatever their case or outer spaces, or the set is refused.
So list like items once, with their total weight and value. Items of different boxes may share a
name, and so may the components of a product that isn't a set.

## Tariffs

A tariff has a `country`, its `tie_breakers` in order, and its top-level `headings`. A heading has a
`code` and a `title`, and may have `children`, `notes` and a `specificity`. It takes the articles
that meet its condition `when`, or with `"other": true` the goods that no heading beside it takes.

A note has a `label`, a condition `when`, and may have a `text` and a `send_to`. It excludes the
goods from its heading and all that's below it. With `send_to` they go to that code, at any level,
and descend from there. Without it, the other headings on the level compete for them.

Each item of a boxed set is first classified by itself. The set then descends through the headings
that hold its items' codes. A heading or a note that speaks of a whole set has a condition `sets`,
beside `when` or in its place. A heading for whole sets needs one on the headings above it too,
unless the set's items lead there.

A tariff may have a list of `materials`, which gives each family its kinds:
`{"textile": ["wool", "cotton"], "wool": ["merino"], "plastic": []}`. Every name in it is listed. The
tariff is refused if a material is given as a kind twice, if it's inside itself, or if a condition
names it and the list doesn't.

A material counts as itself and as every family above it, and a family's share is the total of what
counts as it. In a tie-breaker, a heading gets credit for the product's own materials that count as
a name by which it matches, and `essential` names them as the product writes them. The reasoning
shows them in brackets: `it's 55% textile (nylon and cotton)`. In a tariff with no list, each
material stands alone in no family.

With a list, a condition on materials is unknown in two cases, just as if they were left out:

1. The product has a material that isn't listed:
   `What is jumper made of? The tariff doesn't list "woool".`
2. The product gives a family, and the condition names something below it, without also naming that
   family or one above it: `Which kind of steel is pan made of: stainless steel or carbon steel?`

The first case comes first, and the answer to either goes in that product's `materials`. Only the
family's own kinds are offered. So **a family needs a kind for "all the rest"**, such as "other
steel", if its kinds don't cover it.

| Condition | Holds if |
|-|-|
| `{"material": ["wool", "silk"]}` | it contains one of these |
| `{"share": {"of": ["wool"], "at_least": 85}}` | these make up that percentage. There are also `more_than`, `at_most` and `less_than`. |
| `{"heaviest": "wool"}` | there's some of it, and no rival has a greater share. Its rivals are the other kinds of its own family, each with all that's below it, so a steel zip is no rival to wool. For a name in no family, they're the other names in no family. |
| `{"function": ["cutting"]}` | it's for one of these |
| `{"is": "knitted"}` | the fact is true |
| `{"number": {"of": "watts", "at_most": 1500}}` | the fact is in that range |
| `{"choice": {"of": "wearer", "among": ["men", "boys"]}}` | the fact is one of these |
| `{"component": C}` | one of its components meets C |
| `{"part_of": C}` | it's a part of something that meets C |
| `{"all": [C, …]}`, `{"any": [C, …]}`, `{"not": C}` | all, any or none of them hold |

| Tie-breaker | Prefers the heading |
|-|-|
| `most_specific` | with the highest `specificity`, which is 0 by default. One that only holds items of a set ranks below all others. |
| `essential_character` | that matches by something in the product's `essential` |
| `greatest_weight` | whose materials, or whose items of a set, weigh the most together |
| `greatest_value` | whose items of a set are worth the most together |
| `first_in_order`, `last_in_order` | that comes first, or last, in the file |

NOTES.md has the finer rules.

## What's proved, and what's only tested

The rules are written down a second time, for a product about which everything is known, and the
code is proved against them. `meets` and `rests_on` in src/condition.stet say what a condition
means, with src/blend.stet and src/heaviest.stet for materials, src/exclusion.stet which note counts,
src/rules.stet who competes and who wins, and src/fate.stet where that leads. They share no logic
with the code, apart from how names are compared and looked up in the list of materials.

Proved, for every tariff and product:

- **A code is the one that those rules give, and never a guess.** It's the same however the facts
  that were left out turn out (src/actual.stet). So from where the goods start, every heading that
  takes them had its chance, only headings with the same parent competed, the tie-breakers counted
  in the tariff's order, a ruling came only after them all, and notes were followed. That includes
  sets, whose items count as parts of what their box is a part of, unless they say otherwise.
- Goods start at the heading that their `start_at` gives for the country, and at the top if it gives
  none. If the tariff has no such code, they get no code.
- Goods that start at a heading which they'd have gone down through anyway never get a code other
  than the one that the rules give from the top. That they do get that code is only tested. A note
  that sends goods to a heading skips those above it, and starting at one of those may give another
  code (NOTES.md).
- **Nor is it a guess at a material.** It's the same whatever the unknown shares are, whichever
  material an unlisted name stands for, and whichever kind a family does, in each component and
  machine separately. That one name may stand for a mix of several is only tested.
- No weight counts twice: by the rules that the code follows, a share is never over 100%, and naming
  a kind beside its family doesn't change it.
- A `no_match` is a dead end by the same rules, for the goods or for one item of a set.
- A code is a leaf of that tariff, and no note on it or above it covers the goods, or could,
  wherever they start. For a set, that's about the notes that speak of sets.
- Goods that the notes only lead round in circles never get a code. That includes a circle among
  the headings that compete for them, whichever a tie-breaker would pick. Unless the goods are a
  set, the answer is then a circle or a question.
- In a circle that's reported, each note covers the goods, or one item of a set. Each sends them to
  the heading of the next, or above or below it, and the last does that for the first.
- A question is for something that the product really leaves out, unless it's for a ruling, or for a
  start that it gives and the tariff doesn't have. One about a machine leads to the `part_of` that
  was written, and not to an item that inherits it. One about a material's name is asked only in a
  tariff with a list, and only of a material that the product gives, which isn't listed or has
  kinds.
- Goods get a code only if each name in their `essential` is a material or function that was given,
  or is the name of exactly one item of the set. That rests on a check that's made whenever a
  `Product` is read, built or changed. A caller that builds a bad one by hand gets a panic.
- A report has a code only if `classify` found one. It's then that leaf's own code, and the summary
  begins with it. The command calls `report.of` only through `report.answer`, which classifies.
- No two headings of a tariff share a code. In one that `read_tariff` accepts, a leaf's code is that
  of an entry with no children in the decoded file.
- In a tariff, no material is inside itself. That its families are those of the file is only tested.
- Classifying always ends, whatever the notes say.

Where the proofs stop:

- They're about calls that return, from the values that were read to the report before it's printed.
- They don't say that an answer is ever a code, and not a question or a circle. Code that always
  asked for a ruling would meet them. They say nothing of a question's candidates either.
- To the proofs, a fact of the wrong kind stays as it is and meets no condition. That it's asked for
  again, and not taken as false, is only tested.
- The rules know a set's essential item by its name, as the code does. NOTES.md has that and the
  other readings of the spec that they share.
- In a tie that nothing settles, the rules let goods go either way, and a code has to be the only
  ending that they can reach. That such a tie is asked about is only tested.
- They'd say nothing about a product whose unknown shares couldn't be filled in. That such a
  product is refused is only tested.

Only tested, on random tariffs and products that have every kind of condition:

- That a product with all its facts gets a code whenever it should, and a circle or a tie only when
  there is one. This is compared with a separate, plain classifier, as are all the other outcomes.
- That the goods really get into a circle that's reported, and would however the facts turned out.
- That answering the questions leads to the code that the full facts give, also where a fact was of
  the wrong kind or a family stood for a mix, and that a ruling settles the tie that was asked about.
- That an unlisted material is asked about just where materials that are left out would be.
- That a question's candidates are on one level, and include the heading that's then chosen there.
  On a level whose conditions are unrelated flags, they're just those that some answers make
  possible.
- That `part_of` on a box gives the same answer and reasoning as on the box and its items.
- That starting a product, or an item of a set, at a heading on its way changes no outcome, whether
  that's a code, a question, a circle or a dead end.
- That `start_at` changes no word of the answer in another country, on a machine, or on a component
  of something that isn't a set.
- That a single limit on a share is left open only if the unknown shares could go either way, and
  `heaviest` only if it may lose and no one rival is sure to beat it.
- That the reasoning enters the headings that lead to the code, and that the text and JSON which
  are printed have the report's code.

Only tested, by examples:

- That the needless questions which NOTES.md rules out aren't asked. Others can be.
- Which trouble a set reports first.
- That a country in `start_at` is found however it's spelled, and that any other form is refused.
- Which material is asked about first, and which kinds are offered.
- That a bad list of materials is refused, and so is a condition that names something outside it.
- That a bad `essential`, or a name that two items share, is refused wherever the product is nested,
  and that good ones are accepted.
- That another project can't build or change a tariff.
- Reading the files, the wording of the reasoning and the questions, the command, and using the
  library from another project.
- That damaged input doesn't cause a panic.
- Size: 100,000 products in a tariff of 22,100 headings, which takes about half a second, a chain of
  200,000 notes, 100,000 starts in a tariff of 200,000 headings, a box of 50,000 spares for a machine
  of 50,000 components, and a list of 220,000 materials.

The input's own rules, such as that shares add up to 100 and that a note names a real heading, are
checked as it's read.
