// A set's start counts only if it holds one of the items, or speaks of sets. start.tests tries the
// same rule on random sets.
import server/scenarios
import ./command { headlines, run_on }
import ./samples { article, northland, spares, starting }

const gifts = `
  {"country": "Northland", "tie_breakers": ["greatest_weight", "last_in_order"], "headings": [
    {"code": "39", "title": "Plastics", "when": {"material": ["plastic"]},
     "notes": [{"label": "39.2", "when": {"function": ["play"]}, "send_to": "95"}], "children": [
      {"code": "3924", "title": "Tableware", "when": {"function": ["serving"]}},
      {"code": "3926", "title": "Other plastics", "other": true}]},
    {"code": "61", "title": "Clothing, knitted",
     "when": {"all": [{"function": ["clothing"]}, {"is": "knitted"}]}, "children": [
      {"code": "6110.11", "title": "Of wool", "when": {"material": ["wool"]}},
      {"code": "6110.90", "title": "Of other fibres", "other": true}]},
    {"code": "62", "title": "Clothing, not knitted",
     "when": {"all": [{"function": ["clothing"]}, {"not": {"is": "knitted"}}]}},
    {"code": "95", "title": "Toys", "when": {"function": ["play"]}},
    {"code": "96", "title": "Miscellaneous", "sets": {"function": ["travel"]}, "children": [
      {"code": "9605", "title": "Travel sets", "sets": {"function": ["travel"]}}]}]}
  `

fn boxed(name: Str, start: Str, items: [Text], more: Str = "") -> Text {
  starting(name, start, ", \"set\": true, \"components\": [{items.join(", ")}]{more}")
}

fn toy(name: Str) -> Text { article(name, `"plastic": 100`, "play") }

fn dish(name: Str, more: Str = "") -> Text { article(name, `"plastic": 100`, "serving", more) }

fn woven(name: Str) -> Text {
  article(name, `"wool": 100`, "clothing", `, "facts": {"knitted": false}`)
}

test "a set doesn't start at a heading that holds none of its items" with scenarios {
  toys = boxed("toy box", "39", [toy("duck"), toy("boat")], `, "functions": ["play"]`)
  one_toy = boxed("toy box", "3926", [toy("duck")], `, "functions": ["play"]`)
  outfit = boxed("outfit", "61", [woven("coat"), woven("skirt")], `, "functions": ["clothing"]`)

  result = run_on([toys, one_toy, outfit], gifts)
  expect result.exit_code == 0
  expect result.stdout.lines() == [
    `toy box in Northland: 95 "Toys"`,
    `  - Item duck: Note 39.2 excludes it from 39 "Plastics": it's for play`,
    `  - Item duck: Note 39.2 sends it to 95 "Toys"`,
    `  - Item duck: 95 "Toys" takes it by that note`,
    `  - Item duck by itself: 95 "Toys"`,
    `  - Item boat: Note 39.2 excludes it from 39 "Plastics": it's for play`,
    `  - Item boat: Note 39.2 sends it to 95 "Toys"`,
    `  - Item boat: 95 "Toys" takes it by that note`,
    `  - Item boat by itself: 95 "Toys"`,
    `  - Doesn't start at 39 "Plastics", which holds none of its items`,
    `  - 95 "Toys" holds duck and boat`,
    `toy box in Northland: 95 "Toys"`,
    `  - Item duck: Note 39.2 excludes it from 39 "Plastics": it's for play`,
    `  - Item duck: Note 39.2 sends it to 95 "Toys"`,
    `  - Item duck: 95 "Toys" takes it by that note`,
    `  - Item duck by itself: 95 "Toys"`,
    `  - Doesn't start at 3926 "Other plastics", which holds none of its items`,
    `  - 95 "Toys" holds duck`,
    `outfit in Northland: 62 "Clothing, not knitted"`,
    `  - Item coat: 62 "Clothing, not knitted" describes it: it's for clothing; knitted is false`,
    `  - Item coat by itself: 62 "Clothing, not knitted"`,
    `  - Item skirt: 62 "Clothing, not knitted" describes it: it's for clothing; knitted is false`,
    `  - Item skirt by itself: 62 "Clothing, not knitted"`,
    `  - Doesn't start at 61 "Clothing, knitted", which holds none of its items`,
    `  - 62 "Clothing, not knitted" holds coat and skirt`,
  ]
}

test "Northland's boxes of toys, bolts and woven clothes go where their items do" with scenarios {
  bolt = spares(article("bolt", `"steel": 100`, "fastening", ", PUMP"))
  toys = boxed("toys", "39", [toy("duck"), toy("boat")])
  kit = boxed("kit", "84", [bolt])
  outfit = boxed("outfit", "61", [woven("coat"), woven("skirt")])

  expect headlines(run_on([toys, kit, outfit], northland.utf8_lossy()).stdout) == [
    `toys in Northland: 95 "Toys"`,
    `kit in Northland: 7318 "Screws and bolts"`,
    `outfit in Northland: 62 "Clothing, not knitted"`,
  ]
}

test "a set starts at a heading that holds one item, or that speaks of sets" with scenarios {
  party = boxed("tea party", "39", [toy("duck"), dish("tray")])
  kit = boxed("flight kit", "96", [woven("scarf"), dish("cup")], `, "functions": ["travel"]`)
  unexplained = boxed("flight kit", "9605", [woven("scarf"), dish("cup")])

  result = run_on([party, kit, unexplained], gifts)
  expect result.exit_code == 0
  expect result.stdout.lines() == [
    `tea party in Northland: 3924 "Tableware"`,
    `  - Item duck: Note 39.2 excludes it from 39 "Plastics": it's for play`,
    `  - Item duck: Note 39.2 sends it to 95 "Toys"`,
    `  - Item duck: 95 "Toys" takes it by that note`,
    `  - Item duck by itself: 95 "Toys"`,
    `  - Item tray: 39 "Plastics" describes it: it contains plastic`,
    `  - Item tray: 3924 "Tableware" describes it: it's for serving`,
    `  - Item tray by itself: 3924 "Tableware"`,
    `  - Starts at 39 "Plastics", as the product says`,
    `  - 3924 "Tableware" holds tray`,
    `flight kit in Northland: 9605 "Travel sets"`,
    `  - Item scarf: 62 "Clothing, not knitted" describes it: it's for clothing; knitted is false`,
    `  - Item scarf by itself: 62 "Clothing, not knitted"`,
    `  - Item cup: 39 "Plastics" describes it: it contains plastic`,
    `  - Item cup: 3924 "Tableware" describes it: it's for serving`,
    `  - Item cup by itself: 3924 "Tableware"`,
    `  - Starts at 96 "Miscellaneous", as the product says`,
    `  - 9605 "Travel sets" describes it: it's for travel`,
    `flight kit in Northland: 9605 "Travel sets"`,
    `  - Item scarf: 62 "Clothing, not knitted" describes it: it's for clothing; knitted is false`,
    `  - Item scarf by itself: 62 "Clothing, not knitted"`,
    `  - Item cup: 39 "Plastics" describes it: it contains plastic`,
    `  - Item cup: 3924 "Tableware" describes it: it's for serving`,
    `  - Item cup by itself: 3924 "Tableware"`,
    `  - Starts at 9605 "Travel sets", as the product says`,
  ]
}

test "a set may be asked about from the top, and so is a start that isn't there" with scenarios {
  items = [woven("scarf"), dish("cup", `, "weight": 90`)]
  gift = boxed("gift", "61", items, `, "functions": ["giving"]`)

  result = run_on([gift, boxed("gift", "6X", [woven("scarf")])], gifts)
  expect result.exit_code == 1
  expect result.stdout.lines() == [
    `gift in Northland: What does scarf weigh?`,
    `  Candidate: 39 "Plastics"`,
    `  Candidate: 62 "Clothing, not knitted"`,
    `  Answer in: components[0].weight`,
    `  - Item scarf: 62 "Clothing, not knitted" describes it: it's for clothing; knitted is false`,
    `  - Item scarf by itself: 62 "Clothing, not knitted"`,
    `  - Item cup: 39 "Plastics" describes it: it contains plastic`,
    `  - Item cup: 3924 "Tableware" describes it: it's for serving`,
    `  - Item cup by itself: 3924 "Tableware"`,
    `  - Doesn't start at 61 "Clothing, knitted", which holds none of its items`,
    `gift in Northland: Where does gift start? The tariff has no heading "6X".`,
    `  Answer in: start_at.Northland`,
    `  - Item scarf: 62 "Clothing, not knitted" describes it: it's for clothing; knitted is false`,
    `  - Item scarf by itself: 62 "Clothing, not knitted"`,
  ]
}
