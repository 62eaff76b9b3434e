{
  "country": "Southland",
  "tie_breakers": ["most_specific", "essential_character", "greatest_value", "last_in_order"],
  "headings": [
    {"code": "A", "title": "Goods of plastic", "when": {"material": ["plastic"]},
     "notes": [{"label": "A.1", "when": {"function": ["play"]}, "send_to": "D"}]},
    {"code": "B", "title": "Goods of metal", "when": {"material": ["steel", "brass"]},
     "children": [
       {"code": "B10", "title": "Machine parts", "when": {"part_of": {"all": []}}},
       {"code": "B90", "title": "Other goods of metal", "other": true}]},
    {"code": "C", "title": "Clothing", "when": {"function": ["clothing"]},
     "children": [
       {"code": "C10", "title": "At least 85% wool",
        "when": {"share": {"of": ["wool"], "at_least": 85}}},
       {"code": "C90", "title": "Other clothing", "other": true}]},
    {"code": "D", "title": "Toys", "when": {"function": ["play"]},
     "notes": [{"label": "D.1", "when": {"function": ["bathing"]}, "send_to": "A"}]}
  ]
}
