{
  "country": "Northland",
  "tie_breakers": ["most_specific", "greatest_weight", "last_in_order"],
  "materials": {
    "textile": ["wool", "fine animal hair", "cotton", "silk", "linen", "hemp", "man-made fibre",
                "other fibre"],
    "wool": ["merino", "merino wool", "lambswool", "shetland wool", "virgin wool", "other wool"],
    "fine animal hair": ["cashmere", "alpaca", "mohair", "angora", "other fine animal hair"],
    "cotton": ["organic cotton", "pima cotton", "other cotton"],
    "man-made fibre": ["synthetic", "artificial"],
    "synthetic": ["acrylic", "polyester", "nylon", "polyamide", "elastane", "spandex",
                  "other synthetic"],
    "artificial": ["viscose", "rayon", "modal", "lyocell", "acetate", "other artificial"],
    "steel": ["stainless steel", "carbon steel", "other steel"],
    "plastic": [], "aluminium": [], "brass": [], "glass": [], "leather": [], "paper": [],
    "rubber": [], "wood": []
  },
  "headings": [
    {"code": "39", "title": "Plastics", "when": {"material": ["plastic"]},
     "notes": [
       {"label": "39.2", "text": "This chapter does not cover toys.",
        "when": {"function": ["play"]}, "send_to": "95"}],
     "children": [
       {"code": "3924", "title": "Tableware", "when": {"function": ["eating", "serving"]}},
       {"code": "3926", "title": "Other articles of plastics", "other": true}]},
    {"code": "61", "title": "Clothing, knitted", "specificity": 1,
     "when": {"all": [{"function": ["clothing"]}, {"is": "knitted"}]},
     "children": [
       {"code": "6110.11", "title": "Of wool", "when": {"heaviest": "wool"}},
       {"code": "6110.20", "title": "Of cotton", "when": {"heaviest": "cotton"}},
       {"code": "6110.90", "title": "Of other fibres", "other": true}]},
    {"code": "62", "title": "Clothing, not knitted", "specificity": 1,
     "when": {"all": [{"function": ["clothing"]}, {"not": {"is": "knitted"}}]}},
    {"code": "73", "title": "Articles of steel", "when": {"material": ["steel"]},
     "children": [
       {"code": "7318", "title": "Screws and bolts", "when": {"function": ["fastening"]}},
       {"code": "7326", "title": "Other articles of steel", "other": true}]},
    {"code": "82", "title": "Cutlery", "specificity": 1,
     "when": {"all": [{"material": ["steel"]}, {"function": ["cutting", "eating"]}]},
     "children": [
       {"code": "8211", "title": "Knives", "when": {"function": ["cutting"]}},
       {"code": "8215", "title": "Spoons and forks", "when": {"function": ["eating"]}}]},
    {"code": "84", "title": "Machinery and its parts", "specificity": 1,
     "when": {"any": [{"function": ["pumping"]}, {"part_of": {"function": ["pumping"]}}]},
     "notes": [
       {"label": "XVI.1", "text": "This section does not cover parts of general use.",
        "when": {"all": [{"function": ["fastening"]}, {"material": ["steel"]}]},
        "send_to": "7318"}],
     "children": [
       {"code": "8413.70", "title": "Pumps", "when": {"function": ["pumping"]}},
       {"code": "8413.91", "title": "Parts of pumps", "other": true}]},
    {"code": "95", "title": "Toys", "specificity": 1, "when": {"function": ["play"]}}
  ]
}
