# Reviews

## 2027-01-09, after `start_at` was added

I found two bugs. Neither gives a wrong code.

### What I tried
- A separate classifier, written in Python for this review, on 240,000 products in 6,000 random
  tariffs with notes, sets, parts, families, rulings and starts. Every code and status agreed.
- The same products with facts hidden or of the wrong kind, answering each question in turn. None
  was given a code other than its own.
- Starting each at every heading that its reasoning enters. Only the first case for the owner, below,
  changed a code.
- Wrong forms of `start_at` and of conditions, names given twice, numbers at their limits, names
  outside ASCII, a byte order mark, CR LF, bad UTF-8, a file cut short, a full disk, the command's
  own output, 100,000 nested boxes and a line of 80 MB. Each was read rightly or refused.
- 20,000 tied or doubtful headings on one level, and a set of 20,000 items, each in under a second.
- The library from another project. Its reports on the examples are the command's.

### Bugs

**1. Two questions take turns for ever, if a tariff uses one fact as two kinds.** This tariff is
accepted:

    {"country": "N", "tie_breakers": ["first_in_order"], "headings": [
      {"code": "1", "title": "Small", "when": {"any": [
        {"number": {"of": "size", "at_most": 34}},
        {"choice": {"of": "size", "among": ["XS", "S"]}}]}},
      {"code": "2", "title": "Other", "other": true}]}

| Product | What the program says |
|-|-|
| `{"name": "coat", "facts": {"size": 44}}` | `Is "size" xs or s for coat, or what else?` |
| `{"name": "coat", "facts": {"size": "XL"}}` | `What number is "size" for coat?` |

Both say `Answer in: facts.size`, which holds one value, so each answer brings back the other
question. `"44"` and a ruling don't help, and no size reaches 2, though 30 and `"S"` get 1. It's the
same when the two conditions are on two headings of one level.

Right: the coat gets 2, or the tariff is refused with the fact's name. Rule 7 of NOTES.md says that
answering a question moves the product on.

**2. Another project can't put a material, fact, ruling or start in a `Product`, or look one up.**
With `var p = customs.read_product(…)`, none of these lines compiles:

    p.start_at[customs.Name("Northland")] = "61"
    p.start_at = Map.of_pairs([(customs.Name("Northland"), "61")])
    p.facts.put(customs.Name("knitted"), :flag(true))
    Console.print("{p.facts.has(customs.Name("knitted"))}")

Each is `unmet-trait: This needs a type that has ==`. `materials` and `rulings` have the same keys.
So a caller that's asked for `:flag(knitted)` can answer only by writing JSON and reading it back.

Right: they compile, as `p.functions = [customs.Name("clothing")]` does. customs.stet offers `Name`,
`Fact` and `Materials` to callers, and README.md speaks of a `Product` that a caller builds or
changes.

### For the owner to decide
README.md or NOTES.md allows each of these, but each could hurt a user. The first three give a
doubtful code with no warning.

1. **Starting at the first digits of a product's own code can change that code.** This is the open
   question in NOTES.md. A note of 39 sends a plastic toy bat to 9503, and its reasoning says
   `95 "Toys and sport" takes it by that note`. With `"start_at": {"N": "95"}` it gets 9506, which
   describes it. A reader of that reasoning would say that it went down through 95, and then the
   ticket's first "must hold" is broken. But the ticket also says that 39 no longer competes. In my
   random tariffs, about 6 in 10 starts at a heading that a note had skipped changed the outcome.
2. **A set's start can put it under a heading that excludes all of its items.** In Northland, a
   plastic toy duck that starts at 39 is sent to 95 by note 39.2. A box of two such ducks gets 95
   too, but if the box starts at 39 it gets 3926 "Other articles of plastics". The note doesn't speak
   of sets, and an "other" heading takes a set that has no item under its start. In the same way, a
   box of wool clothing that isn't knitted, started at 61, gets 6110.90 "Of other fibres". Should a
   set with no item under its start be asked about?
3. **A name that the tariff doesn't know just fails to match.** In Northland, a steel knife for
   `"cuting"` gets 7326 and not 8211. In Southland, which has no list of materials, a jumper of pure
   merino gets C90 and not C10. Only materials are checked, and only in a tariff with a list. A
   misspelled country in `start_at` is ignored too.
4. **`no heading takes it` is said of goods that a heading does take.** Say that a note of 61
   excludes worn clothing and names no other place, and that 63 describes it. From the top it gets
   63. Started at 61, it gets that summary, and nothing suggests dropping the start.
5. **Two slow cases, both larger than is likely.** Take a list of 5,000 materials, and 100 headings
   on one level that each name 100 of them. 20,000 products of five materials take 35 s, against
   0.9 s with no list, or 0.4 s if the headings name families. And README.md's box of 50,000 spares
   takes 29 s if a condition has to search the machine's 50,000 components for each spare.

## 2027-01-09, a second look

The first review compared codes, so this one looked at questions, candidates, names in other
languages and one product in several countries. I found two more bugs, and the first gives a wrong
code. The code hasn't changed since the first review, so its findings are still open.

### What I tried
- 160,000 products in 4,000 random tariffs, each with all its facts, with some hidden, and with its
  materials and items shuffled (the headings too, unless their order breaks ties). Nothing panicked,
  shuffling changed no code, and the weights in the reasoning held whatever was hidden. 30 of the
  58,000 questions asked for a flag that no candidate mentions (bug 2).
- Turkish, German and Greek names, and giving back a name as it's shown, for 78,000 characters.
- Words that look like numbers, `null` in odd places, two conditions in one object, escapes and line
  breaks in names, and a tariff 255 levels deep. Each was read rightly or refused.
- A folder for a file, swapped arguments, and feeding the command a line and waiting for its answer.
- Two million products, which take about 12 s in two tariffs, and 1 MB of memory in one.
- From another project: a `Product` and a `Report` read back from JSON, and a `Tariff` can't be made
  that way.

### Bugs

**1. A capital letter changes the code, if the name is Turkish.** `İpek` is how `ipek` (silk) is
written with a capital.

    {"country": "Türkiye", "tie_breakers": [], "headings": [
      {"code": "50", "title": "Silk", "when": {"material": ["ipek"]}},
      {"code": "99", "title": "Other", "other": true}]}

| Product | What the program says |
|-|-|
| `{"name": "scarf", "materials": {"ipek": 100}}` | `50 "Silk"` |
| `{"name": "scarf", "materials": {"İpek": 100}}` | `99 "Other"`, and exit code 0 |
| `{"name": "s", "materials": {"x": 100}, "start_at": {"TÜRKİYE": "50"}}` | `99 "Other"`, and exit code 0 |

In the same way, the word `KADIN` doesn't meet a `choice` among `["kadın"]` (women). If the tariff
has a list with `ipek` in it, the second scarf is told `The tariff doesn't list "i̇pek"`.

Right: all three get 50. NOTES.md says that names are compared without regard to case, and makes no
exception. `türkiye` does find the country.

**2. A question can be about a heading that has already lost, and then separates no candidates.**

    {"country": "N", "tie_breakers": ["greatest_weight"], "headings": [
      {"code": "1", "title": "Wool", "when": {"material": ["wool"]}},
      {"code": "2", "title": "Silk", "when": {"material": ["silk"]}},
      {"code": "3", "title": "Dyed cotton", "when": {"all": [{"material": ["cotton"]}, {"is": "dyed"}]}}]}

    {"name": "scarf", "materials": {"wool": 40, "cotton": 10, "silk": null, "linen": null}}

The program asks `Is "dyed" true or false of scarf?`, with the candidates 1 and 2. Neither depends
on that: for every whole share of silk, true and false end the same way. Answer true, and it asks
for the shares, but now 3 is a candidate again, though its 10% can't beat the 40% of 1. If the file
has 2 before 1, then 3 is a candidate from the start.

Right: it asks for the shares at once, with the candidates 1 and 2. SPEC.md promises "the question
that separates the remaining candidates". NOTES.md says that a heading in doubt isn't asked about if
the tie-breakers already put it behind a sure one, and that the candidates are those that may yet
win. Without heading 2, the scarf gets 1 with no question. I saw the same where `essential` was
left out, and on an item of a set. The final code was never wrong.

### For the owner to decide
The documents allow each of these, but each could hurt a user. The first three give a doubtful code
with no warning.

1. **A question offers only one candidate's words.** Say that 6109 takes the style `t-shirt`, 6110
   takes `pullover`, and 6114 is "other". All three are candidates, but the question is
   `Is "style" t-shirt for top, or what else?` A seller who answers `jumper` gets 6114, and was never
   shown `pullover`. Should it offer every candidate's words?
2. **A trace of wool can "weigh the most".** In Northland, knitted clothing of 2% wool and 98%
   plastic gets 6110.11 "Of wool", because `wool weighs the most`. README.md does say that only
   other textiles are wool's rivals, but the reasoning doesn't, and it's false as it reads.
3. **A tie-breaker can hide circular notes.** A and D both describe the goods. A note of A sends
   them to X, whose note sends them back, and a note of D sends them to E. X doesn't describe them.
   With `last_in_order` they get E, and no circle is mentioned. With `first_in_order` the circle is
   reported. NOTES.md allows it, but SPEC.md says that circular notes are reported.
4. **Two countries can ask for opposite things.** A lists `stainless steel` as a kind of steel, and
   has a heading for it. B lists only `steel`. A pan of `steel` is asked by A which kind it is, and
   a pan of `stainless steel` is told by B that it isn't listed. There's one `materials` for all
   countries, so no line gets both codes.
5. **A bad line leaves no trace in `--json`.** It's only on standard error, and a report has the
   product's name but not its line. Given two lines named `mug`, of which the first is bad, a caller
   that pairs answers with lines gives it the second one's code. The exit code is 2.
6. **German `Maße` (dimensions) and `Masse` (mass) are one name.** A product's `Maße` of 3 meets a
   limit on `Masse`, and a product that gives both is refused.
7. **Questions are slow where headings have long lists of words.** Take 100 headings on one level,
   each a `choice` among 50 words. 100,000 products that leave the fact out take 39 s, against 0.8 s
   if they give it. With 200 words it's about three times as slow again.
