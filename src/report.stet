// A classification in words and codes, for a person to read or a program to store as JSON.
import json { Json }
import printf
import ./classification { Basis, Classification, Outcome, Question, Round, Score, Step }
import ./classify { classify }
import ./goods { Goods }
import ./product { Product }
import ./tariff { HeadingId, NoteId, Scope, Tariff }
import ./wording { listed }

pub type Status = classified | question | circular | no_match

pub data Entry { code: Text, title: Text }

// `field` is where the answer goes in the product's JSON.
pub data Query { field: Text, candidates: List<Entry>, note: Text? }

pub data Report {
  product: Text,
  country: Text,
  status: Status,
  summary: Text,
  code: Text? = none,
  question: Query? = none,
  circle: List<Text>? = none,  // These are the labels of the circular notes.
  reasoning: List<Text> = [],
}

pub Report is Json

// Classifies the goods, and reports what was found.
pub fn answer(tree: Tariff, product: Product) -> Report {
  claim tells(tree, result, classify(tree, Goods(product)).outcome)

  // A user is only ever given the code of a leaf.
  claim if result.code is some(code) {
    any leaf: HeadingId {
      tree.is_leaf(leaf) and tree.headings[leaf].terms.code == code
    }
  }

  goods = Goods(product)
  of(tree, goods, classify(tree, goods))
}

// The report has the outcome's status. It has a code only if the outcome has, and then that's the
// heading's own code, which the summary begins with too.
pub spec fn tells(tree: Tariff, report: Report, outcome: Outcome) -> Bool {
  report.country == tree.country and match outcome {
    :code(leaf) => {
      report.status is :classified
        and Int(leaf) < tree.headings.size
        and report.code == tree.headings[leaf].terms.code
        and (tree.headings[leaf].terms.code.bytes + [' ']).is_prefix_of(report.summary.bytes)
    }
    :question(_) => report.status is :question and report.code is none
    :circular(notes) => {
      report.status is :circular
        and report.code is none
        and report.circle is some(labels)
        and labels.size == notes.size
        and every at, id in notes { tree.has_note(id) and labels[at] == tree.note(id).label }
    }
    :no_match(_) => report.status is :no_match and report.code is none
  }
}

// `found` has to come from classifying these goods in this tariff.
pub fn of(tree: Tariff, goods: Goods, found: Classification) -> Report {
  claim tells(tree, result, found.outcome)

  var report = Report {
    product: goods.own.name,
    country: tree.country,
    status: :no_match,
    summary: "",
  }

  match found.outcome {
    :code(leaf) => {
      report.status = :classified
      report.code = tree.terms(leaf).code
      report.summary = titled(tree, leaf)
    }
    :question(question) => {
      report.status = :question
      report.question = query(tree, question)
      report.summary = wording.question(question.missing)
    }
    :circular(notes) => {
      report.status = :circular
      report.circle = notes.map(id => tree.note(id).label)
      report.summary = "circular notes: " + notes.map(id => referral(tree, id)).join(", and ")
    }
    :no_match(some(above)) => report.summary = "no heading under {titled(tree, above)} takes it"
    :no_match(none) => report.summary = "no heading takes it"
  }

  for step in found.steps { report.add(tree, goods, step) }

  report
}

fn query(tree: Tariff, question: Question) -> Query {
  Query {
    field: wording.field(question.missing, tree.country),
    candidates: question.candidates.map(id => {
      Entry { code: tree.terms(id).code, title: tree.terms(id).title }
    }),
    note: question.note.map(id => tree.note(id).label),
  }
}

fn Report.add(edit self, tree: Tariff, goods: Goods, step: Step) {
  claim self == Report { ..old self, reasoning: @reasoning, summary: @summary }
  claim if @status is :classified { @summary == old @summary }

  @reasoning.push(match step {
    :item(position, placed) => {
      return @add_item(of(tree, goods.component(goods.own.items()[position]), placed))
    }
    :started(heading) => "Starts at {titled(tree, heading)}, as the product says"
    :start_ignored(heading) => {
      "Doesn't start at {titled(tree, heading)}, which holds none of its items"
    }
    :entered(heading, basis) => titled(tree, heading) + why_entered(tree, goods, heading, basis)
    :excluded(id) => {
      note = tree.note(id)
      quoted = if note.text.is_empty() { "" } else { " (\"{note.text}\")" }
      "Note {note.label}{quoted} excludes it from {titled(tree, id.heading)}{because(tree, note.scope, goods)}"
    }
    :overruled(heading) => "{titled(tree, heading)} matches too, but a note beats a description"
    :sent(id) => "Note {tree.note(id).label} sends it to {titled(tree, destination(tree, id))}"
    :tie_break(round) => round_text(tree, round)
    :ruled(heading) => "A ruling settles the tie for {tree.terms(heading).code}"
  })
}

fn Report.add_item(edit self, item: Report) {
  for line in item.reasoning { @reasoning.push("Item {item.product}: {line}") }
  @reasoning.push("Item {item.product} by itself: {item.summary}")

  // Otherwise the summary would seem to be about the set. A question already names its subject.
  if @status is :circular | :no_match
      and item.status == @status
      and item.summary.ends_with(@summary) {
    @summary = "item {item.product}: {item.summary}"
  }
}

fn why_entered(tree: Tariff, goods: Goods, heading: HeadingId, basis: Basis) -> Text {
  match basis {
    :described => " describes it{because(tree, tree.terms(heading).scope, goods)}"
    :holds(positions) => " holds {listed(positions.map(at => goods.own.items()[at].name), "and")}"
    :other => " takes it, as no heading beside it does"
    :sent => " takes it by that note"
  }
}

fn because(tree: Tariff, scope: Scope, goods: Goods) -> Text {
  rule = scope.condition_for(goods.own) else panic("it covers the goods")
  facts = wording.evidence(tree.families, rule, goods)
  if facts.is_empty() { "" } else { ": " + facts.join("; ") }
}

fn round_text(tree: Tariff, round: Round) -> Text {
  if round.dropped.is_empty() {
    codes = round.kept.map(score => tree.terms(score.heading).code)
    return "Tie-breaker {round.rule} doesn't separate {listed(codes, "and")}"
  }

  kept = listed(round.kept.map(score => score_text(tree, round, score)), "and")
  dropped = listed(round.dropped.map(score => score_text(tree, round, score)), "and")
  "Tie-breaker {round.rule} prefers {kept} to {dropped}"
}

fn score_text(tree: Tariff, round: Round, score: Score) -> Text {
  code = tree.terms(score.heading).code
  is_measured = round.rule is :greatest_weight | :greatest_value
  if is_measured { "{code} ({wording.number(score.points)})" } else { code }
}

fn titled(tree: Tariff, id: HeadingId) -> Text {
  "{tree.terms(id).code} \"{tree.terms(id).title}\""
}

fn destination(tree: Tariff, id: NoteId) -> HeadingId {
  tree.note(id).send_to else panic("a note that was followed has a destination")
}

fn referral(tree: Tariff, id: NoteId) -> Text {
  (from, to) = (tree.terms(id.heading).code, tree.terms(destination(tree, id)).code)
  "{tree.note(id).label} sends it from {from} to {to}"
}

// Returns the report as lines that are safe to show in a terminal.
pub fn Report.text(self) -> Text {
  var lines = ["{@product} in {@country}: {@summary}"].map(line => Text(line))
  if @question is some(asked) {
    if asked.note is some(label) { lines.push("  Needed for note {label}") }
    for each in asked.candidates { lines.push("  Candidate: {each.code} \"{each.title}\"") }
    lines.push("  Answer in: {asked.field}")
  }

  for line in @reasoning { lines.push("  - {line}") }
  lines.map(line => printf.replace_control_chars(line) + "\n").join("")
}
