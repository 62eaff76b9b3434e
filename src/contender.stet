// A heading that's in the running for some goods.
import ./classification { Basis }
import ./missing { Missing }
import ./rules { Case, is_described, items_under }
import ./tariff { HeadingId, NoteId, Tariff }

// What isn't known about a heading's description, or about one of its notes.
pub data Doubt { missing: Missing, note: NoteId? }

// One that's in doubt competes like the rest, so that nobody is asked about a heading that the
// tie-breakers drop. A tie-breaker that lacks something, such as a share or `essential`, drops
// none, so then a question can still be about a heading that has already lost.
pub data Contender {
  heading: HeadingId,
  basis: Basis,
  doubt: Doubt?,
  destination: HeadingId,  // This is the heading itself, or where `sent_by` leads on this level.
  sent_by: NoteId?,
}

// Its basis is the one that the actual goods give it, unless that's a description in doubt.
pub spec fn Contender.fits(self, tree: Tariff, case: Case) -> Bool {
  described = is_described(tree, case, @heading)
  under = items_under(tree, case.codes, @heading)
  match @basis {
    :described => described or @doubt is not none
    :holds(items) => not described and not under.is_empty() and items == under
    :other => not described and under.is_empty()
    :sent => false
  }
}
