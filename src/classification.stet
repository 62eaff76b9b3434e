// What the library answers: where a product ended up, and the steps that took it there.
import ./missing { Missing }
import ./product { Number }
import ./tariff { HeadingId, NoteId, TieBreaker }

// `candidates` are the headings that are still in the running. They're all on one level. `note` is
// the note that needs the answer, if it's a note that does.
pub data Question { missing: Missing, note: NoteId?, candidates: List<HeadingId> }

pub type Outcome =
  | code(HeadingId)
  | question(Question)
  | circular(List<NoteId>)  // Each of these leads to the next, and the last leads to the first.
  | no_match(under: HeadingId?)  // No heading on that level takes the goods.

// Why a heading takes the goods.
pub type Basis =
  | described
  | holds(items: List<Int>)  // These items of a set have their own codes under it.
  | other
  | sent

pub data Score { heading: HeadingId, points: Number }

// One use of a tie-breaker.
pub data Round { rule: TieBreaker, kept: List<Score>, dropped: List<Score> }

pub type Step =
  | item(position: Int, Classification)  // An item of a set was classified by itself.
  | started(HeadingId)                   // The product's `start_at` names this heading.
  | start_ignored(HeadingId)             // A set names this one, which holds none of its items.
  | entered(HeadingId, Basis)
  | excluded(NoteId)
  | overruled(HeadingId)  // It matches, but the note of a heading beside it is followed.
  | sent(NoteId)
  | tie_break(Round)
  | ruled(HeadingId)  // The product's ruling chose this heading out of a tie.

pub data Classification { outcome: Outcome, steps: List<Step> }
