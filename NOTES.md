# Notes

## Open questions
SPEC.md is a brief, so these were decided here. The owner may want them otherwise.

- **Does a note also beat the description of another heading?** Here it does. If a heading describes
  the goods and its note sends them elsewhere, they go there, even if a heading beside it matches
  too. If several such notes disagree, the tie-breakers choose between the headings that carry them.
- **Does the heading that a note names have to describe the goods?** Here it doesn't: the note
  decides. That heading's own notes, and those of every heading above it, still apply.
- **When are notes circular?** Here, when following them for the product at hand leads back to a
  heading that it was already sent to. Two chapters that point at each other for different goods are
  normal in a tariff, so such a tariff isn't refused. A circle among the matching headings of one
  level is reported even if a tie-breaker would have picked a heading outside it.
- **Does a note about an item move the whole box?** Here it moves only that item. A boxed set is
  moved only by a note that speaks of sets.

## Rules that must always hold
1. A final code is always an actual leaf of that country's tree.
2. An exclusion note always beats a matching description: goods never get a code under a heading
   whose note excludes them.
3. Only headings at the same level compete with each other.
4. Tie-breakers are applied in the order that the tariff gives, and a heading that lost to an
   earlier one never comes back.
5. Circular notes are reported and never produce a code, and they never hang the program.
6. A code is never a guess: however the facts that I left out turn out, it stays the same.
7. A question asks for something that I haven't said, and answering it moves the product on.
