# Customs code classification

A marketplace that sells abroad needs a customs code for every product, in every country. This
library finds that code, and a small command drives it. You describe the product and supply each
country's tariff, which is a tree of headings. The library goes down the tree one level at a time. It
follows the notes that exclude goods from a heading, and settles competing headings by the tariff's
tie-breakers. It answers with a code and its reasoning, or asks for what it still has to know.

## Finding a code

Run `stet build` to make the command, tmp/main. It takes a file with a product on each line, or `-`
for standard input, and then one or more tariffs. The two tariffs in examples/ are made up. This
classifies the first sample product, a jumper of wool and cotton, in both:

```console
$ head -n 1 examples/products.jsonl | tmp/main - examples/northland.json examples/southland.json
jumper in Northland: 6110.11 "Of wool"
  - 61 "Clothing, knitted" describes it: it's for clothing; knitted is true
  - 6110.11 "Of wool" describes it: wool weighs the most
jumper in Southland: C90 "Other clothing"
  - C "Clothing" describes it: it's for clothing
  - C90 "Other clothing" takes it, as no heading beside it does
```

If a product says too little, the answer is a question. It lists the headings that are still
candidates, and names the field where your answer goes:

```console
$ echo '{"name": "shirt", "materials": {"cotton": 100}, "functions": ["clothing"]}' | tmp/main - examples/northland.json
shirt in Northland: Is "knitted" true or false of shirt?
  Candidate: 61 "Clothing, knitted"
  Candidate: 62 "Clothing, not knitted"
  Answer in: facts.knitted
```

Add that field to the product, and run it again:

```console
$ echo '{"name": "shirt", "materials": {"cotton": 100}, "functions": ["clothing"], "facts": {"knitted": true}}' | tmp/main - examples/northland.json
shirt in Northland: 6110.20 "Of cotton"
  - 61 "Clothing, knitted" describes it: it's for clothing; knitted is true
  - 6110.20 "Of cotton" describes it: cotton weighs the most
```

A question about a word, such as a style, offers each word that its candidates or their notes name
for that fact of that product.

There are two other answers. The notes may send the goods round in a circle, or no heading may take
them. With `--json`, each answer is a line of JSON whose `status` is `classified`, `question`,
`circular` or `no_match`. The exit code is 0 if every product got every code, 1 if some didn't, and
2 if some input couldn't be read.

## Using the library

Add it to a Stet project with `stet add DIR market/customs`, where DIR is this folder.

```stet
import io
import market/customs

fn main() {
  tariff = customs.read_tariff(io.read("examples/northland.json"))
  duck = customs.read_product(`{"name": "duck", "materials": {"plastic": 100}, "functions": ["play"]}`)

  // The code with its reasoning, or a question, as text or as JSON.
  Console.print(customs.answer(tariff, duck).text())

  // The same as data.
  found = customs.classify(tariff, duck)
  if found.outcome is :code(leaf) { Console.print(tariff.terms(leaf).code) }

  // To answer a question, change the product.
  var coat = customs.read_product(`{"name": "coat", "functions": ["clothing"]}`)
  coat.materials = Map.of_pairs([(customs.Name("wool"), 100)])
  coat.facts[customs.Name("knitted")] = :flag(false)
  Console.print(customs.answer(tariff, coat).summary)
}
```

customs.stet has all that a caller can use, and src/classification.stet describes the outcome and
its steps. A tariff comes only from `read_tariff`, and can't be changed.

A product's materials, facts, rulings and starts are maps, whose keys are made by `customs.Name`. A
product that's built or changed keeps the same rules as one that's read, and **a change that breaks
one is a panic.** That includes a blank name. The shares have to add up after each change, so replace
`materials` as a whole. `read_product` reports the same mistakes as a failure that can be caught.

## Describing a product

A product is a JSON object, and only its `name` is required. A field that's left out is unknown, and
is asked for if it's needed. The exceptions are `part_of`, `set` and `start_at`: without them, a
product isn't a set, isn't a part unless its box is, and starts at the top.

| Field | Meaning |
|-|-|
| `materials` | These are all of its materials, by percentage of weight: `{"wool": 60, "cotton": 40}`. An unknown share is `null`. |
| `functions` | These are all that it's for: `["clothing"]`. |
| `facts` | Anything else is a flag, a number or a word: `{"knitted": true, "watts": 900, "wearer": "men"}`. |
| `components` | These are the products that it's made up of. |
| `part_of` | This is the product that it's a part of, such as a machine. |
| `set` | This is `true` if its components are separate items that are boxed together. |
| `weight`, `value` | An item of a set gives these in the same units as the other items. |
| `essential` | These materials or functions, or items of a set, give it its essential character. `[]` means that none does. A product is refused if this names a material or function that isn't given, even where that whole list is left out. |
| `rulings` | These codes win a tie that the tie-breakers leave: `{"Northland": ["6110.11"]}`. |
| `start_at` | For each country, this is the code of one heading to start at instead of the top: `{"Northland": "61"}`. |

### Names

Materials, functions, facts, words, countries and a set's items are compared without regard to case
or outer spaces, and **i, I, İ and ı count as one letter,** shown as i. So `KADIN` matches `kadın`,
which the reasoning writes as `kadin`. Two Turkish words that differ only in that letter, such as
`kır` and `kir`, can't be told apart, and giving both as facts, materials or items is refused as
giving one twice. Other accents still count, so `ş` isn't `s`. Codes are compared exactly.

### Boxed sets

Each item of a set is first classified by itself. The set then goes down through the headings that
hold its items' codes, or that speak of whole sets. A note about an item moves only that item, and
only a note that speaks of sets moves or excludes the set.

A set's own items need different names, or the set is refused. So list like items once, with their
total weight and value. Items of different boxes may share a name, and so may the components of a
product that isn't a set.

An item that has no `part_of` is a part of whatever its box is a part of, so the nearest box that
says wins. The answer and the reasoning are as if it had been written on the item, but a question
about the machine names the field where it was written. The components of a product that isn't a set
inherit nothing.

### Starting at a heading

A product may start on any level, even the last. Neither that heading nor those above it have to
describe it, and the headings beside those don't compete. **Their exclusion notes still apply,** so
a note of the starting heading, or of one above it, may be asked about, send the product elsewhere,
or leave it with no code. From there it goes down as usual. The reasoning has one line for the start:
`Starts at 61 "Clothing, knitted", as the product says`. A code that the tariff doesn't have is
always a question: `Where does shirt start? The tariff has no heading "6X".`

A set and each of its items may have a `start_at`, which isn't inherited. On any other component, or
in `part_of`, the field has no effect. **A set's start counts only if one of its items has a code at
or under that heading, or the heading itself has a `sets` condition,** met or not. One item is
enough, however small, so a box of toys with one plastic tray can stay in plastics. A `sets`
condition on a note, or on a heading above or below, isn't enough. If its start doesn't count, the
set goes down from the top: `Doesn't start at 39 "Plastics", which holds none of its items`.

## Writing a tariff

A tariff is a JSON object with a `country`, its `tie_breakers` in order, and its top-level
`headings`. A heading has a `code` and a `title`, and may have `children`, `notes` and a
`specificity`. It takes the articles that meet its condition `when`, or with `"other": true` the
goods that no heading beside it takes.

A note has a `label` and a condition `when`, and may have a `text` and a `send_to`. It excludes the
goods from its heading and all that's below it. With `send_to` they go to that code, at any level,
and descend from there. Without it, the other headings on the level compete for them.

A heading or a note that speaks of a whole set has a condition `sets`, beside `when` or in its place.
A heading for whole sets needs one on the headings above it too, unless the set's items lead there.

| Condition | It holds if |
|-|-|
| `{"material": ["wool", "silk"]}` | the product contains one of these. |
| `{"share": {"of": ["wool"], "at_least": 85}}` | these make up that percentage. There are also `more_than`, `at_most` and `less_than`. |
| `{"heaviest": "wool"}` | there's some of it, and no rival has a greater share. Its rivals are the other kinds of its own family, each with all that's below it, so a steel zip is no rival to wool. For a name in no family, they're the other names in no family. |
| `{"function": ["cutting"]}` | the product is for one of these. |
| `{"is": "knitted"}` | the fact is true. |
| `{"number": {"of": "watts", "at_most": 1500}}` | the fact is in that range. |
| `{"choice": {"of": "wearer", "among": ["men", "boys"]}}` | the fact is one of these. |
| `{"component": C}` | one of the product's components meets C. |
| `{"part_of": C}` | the product is a part of something that meets C. |
| `{"all": [C, …]}`, `{"any": [C, …]}`, `{"not": C}` | all, any or none of them hold. |

| Tie-breaker | It prefers the heading |
|-|-|
| `most_specific` | with the highest `specificity`, which is 0 by default. One that only holds items of a set ranks below all others. |
| `essential_character` | that matches by something in the product's `essential`. |
| `greatest_weight` | whose materials, or whose items of a set, weigh the most together. |
| `greatest_value` | whose items of a set are worth the most together. |
| `first_in_order`, `last_in_order` | that comes first, or last, in the file. |

**A tariff uses each fact as one kind:** a flag (`is`), a number (`number`) or a word (`choice`). It's
refused, with the fact's name, if it uses one as two kinds anywhere in its headings and notes. That
holds even in unrelated chapters, or where one use is about a machine or a component. So sizes that
come as numbers and as words need two facts. Different tariffs may still differ, and then a product
needs a line for each country, since it has one value for each fact.

### Families of materials

A tariff may have a list of `materials`, which gives each family its kinds:
`{"textile": ["wool", "cotton"], "wool": ["merino"], "plastic": []}`. Every name in it is listed. The
tariff is refused if a material is given as a kind twice, if it's inside itself, or if a condition
names it and the list doesn't. In a tariff with no list, each material stands alone in no family, and
its name is never asked about.

A material counts as itself and as every family above it, and a family's share is the total of what
counts as it. In a tie-breaker, a heading gets credit for the product's own materials that count as
a name by which it matches, and `essential` names them as the product writes them. The reasoning
shows them in brackets: `it's 55% textile (nylon and cotton)`.

With a list, a condition on materials is unknown in two cases, just as if they were left out:

1. The product has a material that isn't listed:
   `What is jumper made of? The tariff doesn't list "woool".`
2. The product gives a family, and the condition names something below it, without also naming that
   family or one above it: `Which kind of steel is pan made of: stainless steel or carbon steel?`

The first case comes first, and the answer to either goes in that product's `materials`. Only the
family's own kinds are offered. So **a family needs a kind for "all the rest"**, such as "other
steel", if its kinds don't cover it.

NOTES.md has the finer rules.

## Known limits

- A misspelled function, word or country just fails to match, so it can give a wrong code with no
  warning. So can a misspelled material, in a tariff with no list.
- Wool "weighs the most" in 2% wool and 98% plastic, if only textiles are its rivals.
- A tie-breaker can hide a circle that passes through a heading which doesn't describe the goods.
  Such a circle is reported only if the goods are really sent into it.
- `no heading takes it` can mean only that the start excludes the goods. Try again with no start.
- While a tie-breaker lacks something, such as a share or `essential`, a question can be about a
  heading that has already lost, and can list it as a candidate.
- Two countries' lists can ask for opposite things, such as "steel" and "stainless steel", so that
  no one line gets both codes.
- A bad line leaves no trace in `--json`, and a report doesn't give its line. So don't pair answers
  with lines by counting.
- It's slow where many headings on a level each name long lists of materials or words, and where a
  condition searches a large machine for each of many spares.

## What's proved, and what's only tested

The rules are written down a second time, for a product about which everything is known, and the
code is proved against them. They share no logic with the code, apart from how names are compared
and looked up. src/condition.stet, src/blend.stet and src/heaviest.stet say what a condition means,
src/exclusion.stet which note counts, src/rules.stet who competes and who wins, and src/fate.stet
where that leads. `stet prove --thorough` checks the proofs, and `stet test --thorough --scripts`
runs the tests.

### Proved for every tariff and product

- **A code is the one that the rules give.** The goods began where the rules of `start_at` say, and
  from there every heading that takes them had its chance. Only headings with the same parent
  competed, notes were followed, the tie-breakers counted in the tariff's order, and a ruling came
  last. That includes sets, and what their items inherit from the box's `part_of`.
- **A code is never a guess.** It's the same however the facts and shares that were left out turn
  out. In a tariff with a list of materials, it's also the same whichever one material an unlisted
  name or a family stands for. Any other name is taken as it's written.
- **A code is a leaf of that tariff, and no note on it or above it excludes the goods,** wherever
  they start. A set can still get a code under a heading that excludes each of its items.
- **Circular notes never give a code,** even if a tie-breaker would have picked a heading outside a
  circle among the matching headings of one level. Goods that aren't a set then get the circle or a
  question.
- The notes of a reported circle all cover the goods, or one item of a set. Each leads to the next
  one's heading, or above or below it, and the last leads to the first.
- Classifying always ends, whatever the notes say.
- A `no_match` means that the rules lead the goods, or one item of a set, to a dead end.
- Goods get no code if they start at one that the tariff doesn't have.
- If the rules give goods a code from the top, starting at a heading on their way never gives
  another. "On their way" leaves out the headings above one that a note sends them to. So starting
  at the first digits of their own code can change it.
- A question asks for a ruling, for a start that the tariff doesn't have, or for something that the
  product leaves out, gives as the wrong kind of fact, or names too vaguely. A name is too vague only
  if the tariff has a list, and the material isn't in it or has kinds. A question about a machine
  points to the `part_of` that was written, and not to an item that inherits it.
- No weight counts twice. A share is never over 100%, and naming a kind beside its family doesn't
  change it.
- Goods get a code only if each name in their `essential` is a material or function that was given,
  or exactly one item of the set. That's checked whenever a `Product` is read, built or changed.
- A report has the status and the code that `classify` found, and its summary begins with that code.
- No two headings of a tariff share a code, and a leaf of the tariff is a leaf in its file too.
- No material of a tariff is inside itself.

### Where the proofs stop

- **Reading and printing are only tested.** The proofs take the tariff and the product as they were
  read. They don't say that a tariff has its file's country, conditions, notes, tie-breakers or
  families. Nor do they cover the reasoning, or a question's words, candidates and `Answer in` line.
  The input's own rules, such as that shares add up to 100, are checked as it's read.
- **They don't say that a product ever gets a code.** Code that always asked for a ruling would meet
  them. So they don't say that a question is needed, that answering it helps, or that a tie is asked
  about.
- They don't rule out a panic.
- To the proofs, a fact of the wrong kind meets no condition. That it's asked for again, and not
  taken as false, is only tested.
- They don't cover one name that stands for a mix of several materials.
- They'd say nothing about a product whose known shares leave no room for its unknown ones. That
  such a product is refused is only tested.

### Only tested, on random tariffs and products

These have every kind of condition.

- A product with all its facts gets a code whenever it should, and a circle or a tie only when there
  is one. Every outcome is compared with that of a separate, plain classifier.
- The goods really get into a circle that's reported, and would however the facts turned out.
- Answering the questions leads to the code that the full facts give, also where a fact was of the
  wrong kind or a family stood for a mix. A ruling settles the tie that was asked about.
- A tariff is refused just if it uses a fact as two kinds. In any other, a fact that's given as the
  kind asked for isn't asked for again.
- An unlisted material is asked about just where materials that are left out would be.
- A question's candidates are on one level, and include the heading that's then chosen there. On a
  level whose conditions are unrelated flags, they're just those that some answers make possible.
- A question offers just the words that it should, once each and in order.
- `part_of` on a box gives the same answer and reasoning as on the box and its items.
- Starting a product, or an item of a set, at a heading on its way changes no outcome, whether that's
  a code, a question, a circle or a dead end. Nor does a set's start that doesn't count.
- `start_at` changes no word of the answer in another country, on a machine, or on a component of
  something that isn't a set.
- A name and its capitals, English or Turkish, give the same code.
- A single limit on a share is left open only if the unknown shares could go either way, and
  `heaviest` only if it may lose and no one rival is sure to beat it.
- The reasoning enters the headings that lead to the code, and the text and JSON that are printed
  have the report's code.

### Only tested, by examples

- The needless questions that NOTES.md rules out aren't asked, though others can be.
- A set reports its troubles in the order that NOTES.md gives.
- The first material that says too little is the one asked about, with its family's own kinds.
- A country in `start_at` is found however it's spelled, and any other form is refused.
- A bad list of materials is refused, and so is a condition that names something outside it.
- A bad `essential`, or a name that two items share, is refused wherever the product is nested, and
  good ones are accepted.
- Another project can't build or change a tariff. It can change a product and look things up in it,
  and a change that would be refused in JSON is stopped.
- The files are read, and the reasoning and the questions are worded, as this page says. Its
  examples run as they're shown.
- Damaged input doesn't cause a panic.
- Large inputs finish within a minute, and usually take a second or less. The tests run 100,000
  products in a tariff of 22,100 headings, a chain of 200,000 notes, 100,000 starts in a tariff of
  200,000 headings, a box of 50,000 spares for a machine of 50,000 components, a list of 220,000
  materials, and a question that offers 100,000 words.
