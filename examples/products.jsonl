{"name": "jumper", "materials": {"wool": 60, "cotton": 40}, "functions": ["clothing"], "facts": {"knitted": true}}
{"name": "shirt", "materials": {"cotton": 100}, "functions": ["clothing"]}
{"name": "pump bolt", "materials": {"steel": 100}, "functions": ["fastening"], "part_of": {"name": "pump", "functions": ["pumping"]}}
{"name": "bath duck", "materials": {"plastic": 100}, "functions": ["play", "bathing"]}
{"name": "picnic set", "set": true, "essential": ["plate"], "components": [{"name": "knife", "materials": {"steel": 100}, "functions": ["cutting"], "weight": 60}, {"name": "fork", "materials": {"steel": 100}, "functions": ["eating"], "weight": 45}, {"name": "plate", "materials": {"plastic": 100}, "functions": ["serving"], "weight": 90}]}
