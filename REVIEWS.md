# Reviews

## 2027-01-09, after `start_at` was added

I found two bugs. Neither gives a wrong code.

### What I tried
- A separate classifier, written in Python for this review, on 240,000 products in 6,000 random
  tariffs with notes, sets, parts, families, rulings and starts. Every code and status agreed.
- The same products with facts hidden or of the wrong kind, answering each question in turn. None
  was given a code other than its own.
- Starting each at every heading that its reasoning enters. Only the first case for the owner, below,
  changed a code.
- Wrong forms of `start_at` and of conditions, names given twice, numbers at their limits, names
  outside ASCII, a byte order mark, CR LF, bad UTF-8, a file cut short, a full disk, the command's
  own output, 100,000 nested boxes and a line of 80 MB. Each was read rightly or refused.
- 20,000 tied or doubtful headings on one level, and a set of 20,000 items, each in under a second.
- The library from another project. Its reports on the examples are the command's.

### Bugs

**1. Two questions take turns for ever, if a tariff uses one fact as two kinds.** This tariff is
accepted:

    {"country": "N", "tie_breakers": ["first_in_order"], "headings": [
      {"code": "1", "title": "Small", "when": {"any": [
        {"number": {"of": "size", "at_most": 34}},
        {"choice": {"of": "size", "among": ["XS", "S"]}}]}},
      {"code": "2", "title": "Other", "other": true}]}

| Product | What the program says |
|-|-|
| `{"name": "coat", "facts": {"size": 44}}` | `Is "size" xs or s for coat, or what else?` |
| `{"name": "coat", "facts": {"size": "XL"}}` | `What number is "size" for coat?` |

Both say `Answer in: facts.size`, which holds one value, so each answer brings back the other
question. `"44"` and a ruling don't help, and no size reaches 2, though 30 and `"S"` get 1. It's the
same when the two conditions are on two headings of one level.

Right: the coat gets 2, or the tariff is refused with the fact's name. Rule 7 of NOTES.md says that
answering a question moves the product on.

**2. Another project can't put a material, fact, ruling or start in a `Product`, or look one up.**
With `var p = customs.read_product(…)`, none of these lines compiles:

    p.start_at[customs.Name("Northland")] = "61"
    p.start_at = Map.of_pairs([(customs.Name("Northland"), "61")])
    p.facts.put(customs.Name("knitted"), :flag(true))
    Console.print("{p.facts.has(customs.Name("knitted"))}")

Each is `unmet-trait: This needs a type that has ==`. `materials` and `rulings` have the same keys.
So a caller that's asked for `:flag(knitted)` can answer only by writing JSON and reading it back.

Right: they compile, as `p.functions = [customs.Name("clothing")]` does. customs.stet offers `Name`,
`Fact` and `Materials` to callers, and README.md speaks of a `Product` that a caller builds or
changes.

### For the owner to decide
README.md or NOTES.md allows each of these, but each could hurt a user. The first three give a
doubtful code with no warning.

1. **Starting at the first digits of a product's own code can change that code.** This is the open
   question in NOTES.md. A note of 39 sends a plastic toy bat to 9503, and its reasoning says
   `95 "Toys and sport" takes it by that note`. With `"start_at": {"N": "95"}` it gets 9506, which
   describes it. A reader of that reasoning would say that it went down through 95, and then the
   ticket's first "must hold" is broken. But the ticket also says that 39 no longer competes. In my
   random tariffs, about 6 in 10 starts at a heading that a note had skipped changed the outcome.
2. **A set's start can put it under a heading that excludes all of its items.** In Northland, a
   plastic toy duck that starts at 39 is sent to 95 by note 39.2. A box of two such ducks gets 95
   too, but if the box starts at 39 it gets 3926 "Other articles of plastics". The note doesn't speak
   of sets, and an "other" heading takes a set that has no item under its start. In the same way, a
   box of wool clothing that isn't knitted, started at 61, gets 6110.90 "Of other fibres". Should a
   set with no item under its start be asked about?
3. **A name that the tariff doesn't know just fails to match.** In Northland, a steel knife for
   `"cuting"` gets 7326 and not 8211. In Southland, which has no list of materials, a jumper of pure
   merino gets C90 and not C10. Only materials are checked, and only in a tariff with a list. A
   misspelled country in `start_at` is ignored too.
4. **`no heading takes it` is said of goods that a heading does take.** Say that a note of 61
   excludes worn clothing and names no other place, and that 63 describes it. From the top it gets
   63. Started at 61, it gets that summary, and nothing suggests dropping the start.
5. **Two slow cases, both larger than is likely.** Take a list of 5,000 materials, and 100 headings
   on one level that each name 100 of them. 20,000 products of five materials take 35 s, against
   0.9 s with no list, or 0.4 s if the headings name families. And README.md's box of 50,000 spares
   takes 29 s if a condition has to search the machine's 50,000 components for each spare.
