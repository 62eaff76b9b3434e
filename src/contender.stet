// A heading that's in the running for some goods.
import ./classification { Basis }
import ./missing { Missing }
import ./tariff { HeadingId, NoteId }

// What isn't known about a heading's description, or about one of its notes.
pub data Doubt { missing: Missing, note: NoteId? }

// One that's in doubt competes like the rest, so that nobody is asked about a heading that would
// lose anyway.
pub data Contender {
  heading: HeadingId,
  basis: Basis,
  doubt: Doubt?,
  destination: HeadingId,  // This is the heading itself, or where `sent_by` leads on this level.
  sent_by: NoteId?,
}
