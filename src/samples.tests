// The tariffs and the ways to write a product that the tests of several rules share.

pub const northland: [u8] = embed "../examples/northland.json"
pub const products: [u8] = embed "../examples/products.jsonl"

pub const hardware = `
  {"country": "Northland",
   "tie_breakers": ["most_specific", "essential_character", "last_in_order"],
   "headings": [
    {"code": "39", "title": "Plastics", "when": {"material": ["plastic"]}},
    {"code": "73", "title": "Steel", "when": {"material": ["steel"]}, "children": [
      {"code": "7318", "title": "Bolts", "when": {"function": ["fastening"]}},
      {"code": "7326", "title": "Other steel", "other": true}]},
    {"code": "84", "title": "Machinery", "specificity": 1,
     "when": {"part_of": {"function": ["pumping"]}},
     "notes": [{"label": "XVI.1", "when": {"function": ["fastening"]}, "send_to": "7318"}],
     "children": [{"code": "8413.91", "title": "Parts of pumps", "other": true}]}]}
  `

pub const material_list = `
  "materials": {
    "textile": ["wool", "cotton", "silk", "synthetic"], "wool": ["merino", "lambswool"],
    "synthetic": ["polyester", "nylon"], "steel": ["stainless steel", "carbon steel"], "plastic": []},
  `

pub const knitwear = `{"country": "Northland",` + material_list + `
  "tie_breakers": ["greatest_weight", "last_in_order"],
  "headings": [
    {"code": "61", "title": "Clothing", "when": {"function": ["clothing"]}, "children": [
      {"code": "6110.11", "title": "Of wool", "when": {"heaviest": "wool"}},
      {"code": "6110.20", "title": "Of cotton", "when": {"heaviest": "cotton"}},
      {"code": "6110.30", "title": "Of synthetics", "when": {"heaviest": "synthetic"}},
      {"code": "6110.90", "title": "Of other fibres", "other": true}]},
    {"code": "95", "title": "Toys", "when": {"function": ["play"]}}]}
  `

// `more` has any other JSON fields, each after a comma.
pub fn article(name: Str, materials: Str, function: Str, more: Str = "") -> Text {
  "\{\"name\": \"{name}\", \"materials\": \{{materials}}, \"functions\": [\"{function}\"]{more}}"
}

pub fn garment(name: Str, materials: Str) -> Text { article(name, materials, "clothing") }

// Returns a product with these JSON fields, which starts at `code` in Northland.
pub fn starting(name: Str, code: Str, fields: Str = "") -> Text {
  "\{\"name\": \"{name}\", \"start_at\": \{\"Northland\": \"{code}\"}{fields}}"
}

// Writes out the words in capitals, which many spare parts share.
pub fn spares(goods: Str) -> Text {
  goods
    .replace("STEEL", `"materials": {"steel": 100}, "functions": []`)
    .replace("PUMP", `"part_of": {"name": "pump", "functions": ["pumping"]}`)
    .replace("CART", `"part_of": {"name": "cart", "functions": ["carrying"]}`)
}
