// Decides where goods go from one level of a tariff. No heading on another level has a say.
import ./actual { Actual, fills_in, is_left_out }
import ./candidates
import ./classification { Question, Step }
import ./contender { Contender, Doubt }
import ./contest
import ./exclusion { is_binding, is_clear, is_excluded, sends_to }
import ./fate { note_is_followed, obstacle, same_fate }
import ./goods { Goods }
import ./prospect
import ./rules { Case, is_rival }
import ./survey { Contents, Detour, Survey, is_ahead, is_possible }
import ./tariff { HeadingId, NoteId, Tariff }

pub type Move =
  | enter(HeadingId)
  | send(note: NoteId, destination: HeadingId)
  | ask(Question)
  | stuck

pub spec fn sends(tree: Tariff, goods: Goods, note: NoteId, destination: HeadingId) -> Bool {
  is_binding(tree, goods, note) and tree.note(note).send_to == destination
}

pub fn decide(
  tree: Tariff,
  goods: Goods,
  contents: Contents,
  parent: HeadingId?,
  edit steps: List<Step>,
) -> Move {
  claim if result is :enter(id) { tree.is_child(id, parent) and is_clear(tree, goods, id) }
  claim if result is :ask(question) { is_left_out(tree.families, goods, question.missing) }
  claim if result is :send(note, destination) {
    tree.is_child(note.heading, parent) and sends(tree, goods, note, destination)
  }

  // However the unknown facts turn out, the move leads where the rules do.
  claim every case: Case {
    if is_possible(tree, goods, contents, case) and obstacle(tree, case, parent) is none {
      match result {
        :enter(id) | :send(_, id) => same_fate(tree, case, parent, id)
        :stuck => every id: HeadingId { not is_rival(tree, case, parent, id) }
        :ask(_) => true
      }
    }
  }

  prospects = prospect.of_level(tree, goods, contents, parent)
  found = survey.of_level(tree, goods, contents, parent, prospects)

  contested = contest.hold(tree, goods, found.rivals())
  winner = contested.winner()

  doubts = open_doubts(contested.left, found.detours, winner?.destination)
  if not doubts.is_empty() {
    running = candidates.of_level(tree, goods, contents, parent, prospects)
    return :ask(question_for(doubts, running))
  }

  steps.extend(explain_notes(tree, found, winner?.destination))
  steps.append(contested.steps())
  if contested.missing is some(missing) {
    return :ask(Question {
      missing,
      note: none,
      candidates: contested.left.map(each => each.heading),
    })
  }

  chosen = winner else return :stuck
  prove every case: Case {
    if is_possible(tree, goods, contents, case) and obstacle(tree, case, parent) is none {
      same_fate(tree, case, parent, chosen.heading)
        and if sends_to(tree, case.goods, chosen.heading) is some(to) {
          same_fate(tree, case, parent, to)
        }
    }
  } by {
    // This is where the contest's claims meet the survey's.
    prove is_ahead(tree, case, found.rivals(), found.detours, chosen)
    note_is_followed(tree, case, parent, chosen.heading, chosen.heading)
  }

  if chosen.sent_by is some(note) { return follow(tree, note) }

  steps.push(:entered(chosen.heading, chosen.basis))
  :enter(chosen.heading)
}

// Takes goods into a heading because they start at it or below it, or a note sent them there. Its
// description has no say, but its own notes do.
pub fn direct(tree: Tariff, goods: Goods, heading: HeadingId, edit steps: List<Step>) -> Move {
  claim if result is :enter(id) { id == heading and is_clear(tree, goods, id) }
  claim if result is :ask(question) { is_left_out(tree.families, goods, question.missing) }
  claim if result is :send(note, destination) {
    note.heading == heading and sends(tree, goods, note, destination)
  }

  claim if result is :stuck {
    every actual: Actual {
      if fills_in(actual, goods) {
        is_excluded(tree, actual, heading) and sends_to(tree, actual, heading) is none
      }
    }
  }

  excluded = exclusion.find(tree, goods, heading)
  if excluded.open.first() is some(open) {
    return :ask(Question { missing: open.missing, note: open.note, candidates: [heading] })
  }

  if excluded.applies is some(note) {
    steps.push(:excluded(note))
    return follow(tree, note)
  }

  :enter(heading)
}

fn follow(tree: Tariff, note: NoteId) -> Move {
  if tree.note(note).send_to is some(destination) { :send(note, destination) } else { :stuck }
}

// A heading on the way to `destination` isn't overruled, since the goods go there after all.
fn explain_notes(tree: Tariff, found: Survey, destination: HeadingId?) -> List<Step> {
  var steps = found.exclusions.map(note => Step.excluded(note))
  if not found.senders.is_empty() {
    route = tree.lineage(destination)
    for taker in found.takers {
      if taker.doubt is none and not route.has(taker.heading) {
        steps.push(:overruled(taker.heading))
      }
    }
  }

  steps
}

// Returns the doubts that keep the goods from moving on, each with its heading. A note that's in
// doubt matters unless the goods are going to its destination anyway.
fn open_doubts(
  left: [Contender],
  detours: [Detour],
  destination: HeadingId?,
) -> List<(HeadingId, Doubt)> {
  claim if result.is_empty() {
    (every each in left { each.doubt is none })
      and every each in detours { destination == each.destination }
  }

  claim every found in result {
    (any each in left { each.doubt == found.1 }) or any each in detours { each.doubt == found.1 }
  }

  var doubts = List<(HeadingId, Doubt)>()
  for contender in left {
    if contender.doubt is some(doubt) { doubts.push((contender.heading, doubt)) }
  }

  for detour in detours {
    if destination != detour.destination { doubts.push((detour.heading, detour.doubt)) }
  }

  doubts
}

// A doubt about a heading that's still in the running comes first.
fn question_for(doubts: [(HeadingId, Doubt)], take running: List<HeadingId>) -> Question {
  claim any each in doubts { each.1.missing == result.missing }

  is_running = Set.of(running)
  (_, doubt) = doubts.first_where(((heading, _)) => is_running.has(heading)) else doubts[0]
  Question { missing: doubt.missing, note: doubt.note, candidates: running }
}
