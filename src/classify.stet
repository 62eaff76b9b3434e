// The library's main call, which finds a product's code in one tariff.
import ./classification { Classification, Outcome, Step }
import ./level
import ./product { Product }
import ./tariff { HeadingId, Tariff }

pub fn classify(tree: Tariff, goods: Product) -> Classification {
  var steps = List<Step>()
  outcome = descend(tree, goods, edit steps)
  Classification { outcome, steps }
}

// A choice is final: goods that match nothing below a heading don't go back to try its rivals.
fn descend(tree: Tariff, goods: Product, edit steps: List<Step>) -> Outcome {
  var at: HeadingId? = none
  loop {
    below = tree.level(at)
    if at is some(leaf) and below.is_empty() { return :code(leaf) }

    match level.decide(tree, goods, below, edit steps) {
      :enter(heading) => at = heading
      :ask(question) => return :question(question)
      :stuck => return :no_match(at)
    }
  }
}
