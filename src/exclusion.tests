import ./helpers { tariff_of }
import ./product { read_product }

// Returns the labels of the open notes, each with a question mark, and of the one that applies.
fn found(facts: Str) -> Text {
  tree = tariff_of(`
    {"code": "39", "title": "", "other": true, "notes": [
      {"label": "a", "when": {"is": "toy"}, "send_to": "95"},
      {"label": "b", "when": {"is": "game"}, "send_to": "95"},
      {"label": "c", "when": {"is": "waste"}}]},
    {"code": "95", "title": "", "other": true}
    `)

  exclusion =
    find(tree, Goods(read_product(`{"name": "it", "facts": ` + facts + "}")), tree.level(none)[0])
  var labels = exclusion.open.map(each => "{tree.note(each.note).label}?")
  if exclusion.applies is some(note) { labels.push(tree.note(note).label) }
  labels.join(" ")
}

expect found(`{"toy": false, "game": false, "waste": false}`) == ""
expect found(`{"toy": true, "waste": true}`) == "a"
expect found(`{"game": false}`) == "a? c?"
expect found(`{"waste": true}`) == "a? b? c"
expect found(`{"game": true}`) == "b"
