# Notes

## Rules that must always hold
1. A final code is always an actual leaf of that country's tree, and no tariff that a caller can get
   has two headings with the same code.
2. An exclusion note always beats a matching description: goods never get a code under a heading
   whose note excludes them, wherever they start.
3. Only headings at the same level compete with each other. The tie-breakers are applied in the
   tariff's order, and a heading that lost to an earlier one never comes back.
4. Circular notes are reported and never produce a code, and they never hang the program.
5. A code is never a guess: however the facts that are unknown turn out, it stays the same. That
   includes whatever an unlisted material, a family or an unknown share turns out to be.
6. A question asks for something that the product leaves out or says too vaguely, or for a start
   that the tariff doesn't have. Answering it moves the product on, so within one tariff, a fact
   that's given as the kind asked for is never asked for again.
7. A name in `essential` never counts in a tie-breaker unless it names a material or function that
   was given, or exactly one item of the set.
8. Saying on a box what it's a part of gives the same code as saying it on the box and on each item
   that doesn't say otherwise.
9. No material's weight counts twice, even where a condition names both it and its family.
10. Starting a product at a heading that it would go down through with no start at all never changes
    its code. That's a heading which it enters by winning its level, or which a note sends it to. It
    doesn't go down through the headings above the one that a note sends it to.
11. A start that doesn't count leaves the outcome as it is with no start. That goes for a set's
    start, and for `start_at` in a country that it doesn't name.
12. A name and its capitals, English or Turkish, give the same code.
13. A product that a caller builds or changes keeps the same rules as one that's read.

## Other rules

### Input
- Materials, functions, facts and words are shown in lower case. There are no synonyms, but a tariff
  can list one as a kind.
- Numbers are exact, with up to six decimal places. A material's share is more than 0, and the
  shares add up to exactly 100, so the known ones have to leave 0.000001 for each unknown one.
- A set is refused if one of its items has a blank name.
- A list of materials that gives one family two entries is refused. An empty list is still a list,
  so its tariff can't have a condition on materials.
- A condition that nothing can meet, such as at least 90 and at most 10, is accepted in a tariff.
- A bad line of products is reported on standard error and the rest are classified. A bad tariff
  stops the run before any answer. Unknown fields are refused in both.

### Materials
- Each `material`, `share` and `heaviest` is judged by itself. A product that says too little for
  one leaves it unknown, even if its other materials would settle it. A family that another part of
  the same `any` or `all` names doesn't count as named.
- A family that's given beside one of its kinds is just the rest of it. So 60 of wool and 40 of
  merino are 100% wool, and the reasoning says `wool (wool and merino)`.
- A condition on a share needs no question if the known shares put it on one side of the limit.
- `heaviest` is false with no question if the product has none of the material. It asks for the
  shares if some rival has to be heavier, but it isn't known which. It counts an unknown share as at
  least 0.000001.

### Headings and their notes
- A choice of heading is final. Goods that match nothing below it are reported as `no_match`, and
  don't go back to the headings that lost. So are goods that start at a heading, or are sent to one,
  if it or a heading above it then excludes them with no destination.
- A note has a say only if its heading matches the goods, or if they start at it or below it, or
  were sent to it or below it. The heading that they're sent to doesn't have to describe them. Of a
  heading's notes, the first that covers the goods counts.
- A note also beats the description of another heading. If a heading describes the goods and its
  note sends them elsewhere, they go there, even if a heading beside it matches too. If several such
  notes disagree, the tie-breakers choose between the headings that carry them. Those headings are
  also a question's candidates, and what a ruling has to name, and not the places that they lead to.
- Notes are circular when following them for the product at hand leads back to a heading that it was
  already sent to, and a start doesn't count as being sent there. So a tariff isn't refused for two
  chapters that point at each other.
- The line `Starts at` comes before any note is heard, so it's there even if a note then excludes the
  goods from that heading.

### Tie-breakers
- A heading gets credit only for the materials and functions by which it matches. It gets none for
  those under a `not`, a `part_of`, a `component`, an upper limit alone or a false alternative.
- A tie-breaker asks for any fact, share, weight or value that it lacks, and never passes to the
  next. So `greatest_weight` asks for the other shares of a blend that's 60% cotton, though cotton
  has to win. `greatest_value` doesn't separate headings for anything but a set.

### Questions
- One question is asked at a time, and nothing looks further ahead, so two answers may turn out to
  give the same code. A fact of the wrong kind, such as a word where a number is needed, is asked for
  again.
- A question's candidates are the headings of its level that may yet win the goods, or whose note
  may send them on. A heading that the tie-breakers have put behind a sure one is neither listed nor
  asked about, unless its note might send the goods elsewhere. That holds only while the
  tie-breakers have all that they need, as README.md's known limits say.
- Each condition is judged by itself, so a heading that only two conditions together rule out, such
  as "knitted" and "not knitted", is still a candidate.
- A question about a word offers those of the condition that raised it first. The candidates' other
  words follow in the tariff's order, each once, with a heading's own before those of its notes. A
  word counts even under a `not`, or in a part of the condition that's already settled. Headings
  below a candidate add none. A set's questions draw on `sets`, and an article's on `when`. A
  machine's or a component's fact isn't the product's own, even if it has the same name.
- A question about the essential character offers the product's own names for its materials.

### Sets
- A set has no code until each of its items has one, even an item that couldn't decide it. So a kit
  with an item that no heading takes is `no_match`, even if a heading describes the whole kit. A
  circle in any item is reported first, then an item that no heading takes, then an item's question,
  and only then is the set's own `start_at` looked up.
