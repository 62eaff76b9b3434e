// These tests run the real main on a simulated machine.
import server/scenarios { CommandResult, run_command }
import ./command { headlines, run_in_both, run_on, with_files }
import ./samples { northland, products }

const southland: [u8] = embed "../examples/southland.json"

const vest = `{"name": "vest", "materials": {"wool": 90, "silk": 10}, "functions": ["clothing"]}`

fn with_examples(scene: fn()) {
  with_files([("north", northland), ("south", southland), ("products", products)], scene)
}

test "each product is classified in each tariff" with scenarios {
  with_examples(() => {
    result = run_command("products north south")
    expect result.exit_code == 1 and result.stderr == ""
    expect headlines(result.stdout) == [
      `jumper in Northland: 6110.11 "Of wool"`,
      `jumper in Southland: C90 "Other clothing"`,
      `shirt in Northland: Is "knitted" true or false of shirt?`,
      `shirt in Southland: C90 "Other clothing"`,
      `pump bolt in Northland: 7318 "Screws and bolts"`,
      `pump bolt in Southland: B10 "Machine parts"`,
      `bath duck in Northland: 95 "Toys"`,
      `bath duck in Southland: circular notes: D.1 sends it from D to A, and A.1 sends it from A to D`,
      `picnic set in Northland: 8211 "Knives"`,
      `picnic set in Southland: A "Goods of plastic"`,
    ]
  })
}

test "standard input is read, and JSON is written" with scenarios {
  with_examples(() => {
    stdout = `{"product":"vest","country":"Southland","status":"classified",`
      + `"summary":"C10 \"At least 85% wool\"","code":"C10","reasoning":[`
      + `"C \"Clothing\" describes it: it's for clothing",`
      + `"C10 \"At least 85% wool\" describes it: it's 90% wool"]}`
      + "\n"

    expect run_command("- south --json", input: vest) == CommandResult { stdout }
    expect run_command("- south", input: "") == CommandResult {}
  })
}

test "a bad product is reported by its line, and the rest are still classified" with scenarios {
  with_examples(() => {
    result = run_command("- north", input: "\n" + `{"name": "x", "colour": 1}` + "\n" + vest)
    expect result.exit_code == 2
    expect result.stderr.starts_with("customs: line 2: colour: ")
    expect headlines(result.stdout) == [`vest in Northland: Is "knitted" true or false of vest?`]
  })
}

test "a bad or missing tariff stops the run before any answer" with scenarios {
  with_examples(() => {
    scenarios.write_file("bad", `{"country": "XA", "headings": []}`)
    expect run_command("products north bad") == CommandResult {
      exit_code: 2,
      stderr: "customs: bad: headings: needs at least one heading\n",
    }

    expect run_command("products gone")
      == CommandResult { exit_code: 2, stderr: "customs: \"gone\": no such file or folder\n" }
    expect run_command("products").exit_code == 2
  })
}

test "a Turkish capital is the same name as its small letter" with scenarios {
  tariff = `
    {"country": "Türkiye", "tie_breakers": ["first_in_order"], "headings": [
      {"code": "50", "title": "Silk", "when": {"material": ["ipek"]}},
      {"code": "62", "title": "Women's", "when": {"choice": {"of": "kim", "among": ["kadın"]}}},
      {"code": "99", "title": "Other", "other": true}]}
    `

  scarf = `{"name": "scarf", "materials": {"İpek": 100}, "facts": {"kim": "erkek"}}`
  coat = `{"name": "coat", "materials": {"yün": 100}, "facts": {"KİM": "KADIN"}}`
  shawl = `
    {"name": "shawl", "materials": {"yün": 100}, "facts": {"kim": "erkek"},
     "start_at": {"TÜRKİYE": "50"}}
    `

  result = run_on([scarf, coat, shawl], tariff)
  expect result.exit_code == 0
  expect result.stdout.lines() == [
    `scarf in Türkiye: 50 "Silk"`,
    `  - 50 "Silk" describes it: it contains ipek`,
    `coat in Türkiye: 62 "Women's"`,
    `  - 62 "Women's" describes it: kim is kadin`,
    `shawl in Türkiye: 50 "Silk"`,
    `  - Starts at 50 "Silk", as the product says`,
  ]
}

test "a question offers the words of each candidate and its notes, and no others" with scenarios {
  tariff = `
    {"country": "Northland", "tie_breakers": [], "headings": [
      {"code": "6109", "title": "T-shirts",
       "when": {"choice": {"of": "style", "among": ["t-shirt", "vest"]}}},
      {"code": "6110", "title": "Pullovers",
       "when": {"choice": {"of": "style", "among": ["Pullover", "VEST", "cardigan"]}}, "children": [
        {"code": "6110.1", "title": "Polo necks",
         "when": {"choice": {"of": "style", "among": ["polo neck"]}}},
        {"code": "6110.9", "title": "Other pullovers", "other": true}]},
      {"code": "6111", "title": "Babies' clothes",
       "when": {"all": [{"is": "for babies"}, {"choice": {"of": "style", "among": ["romper"]}}]}},
      {"code": "6114", "title": "Other", "other": true, "notes": [
        {"label": "61.1", "when": {"choice": {"of": "style", "among": ["bib"]}},
         "send_to": "6111"}]}]}
    `

  top = `{"name": "top", "facts": {"for babies": false}}`
  pullover = `{"name": "top", "facts": {"for babies": false, "style": "pullover"}}`

  result = run_on([top, pullover], tariff)
  expect result.exit_code == 1
  expect result.stdout.lines() == [
    `top in Northland: Is "style" t-shirt, vest, pullover, cardigan or bib for top, or what else?`,
    `  Candidate: 6109 "T-shirts"`,
    `  Candidate: 6110 "Pullovers"`,
    `  Candidate: 6114 "Other"`,
    `  Answer in: facts.style`,
    `top in Northland: 6110.9 "Other pullovers"`,
    `  - 6110 "Pullovers" describes it: style is pullover`,
    `  - 6110.9 "Other pullovers" takes it, as no heading beside it does`,
  ]
}

test "a part and its machine are each offered the words for their own fact" with scenarios {
  tariff = `
    {"country": "Northland", "tie_breakers": [], "headings": [
      {"code": "8413", "title": "Pumps and parts", "when": {"any": [
        {"choice": {"of": "type", "among": ["pump"]}},
        {"part_of": {"choice": {"of": "type", "among": ["pump", "hydrant"]}}}]}},
      {"code": "8414", "title": "Fans and parts", "when": {"any": [
        {"choice": {"of": "type", "among": ["fan"]}},
        {"part_of": {"choice": {"of": "type", "among": ["fan", "blower"]}}}]}},
      {"code": "8487", "title": "Other", "other": true}]}
    `

  rotor = `{"name": "rotor", "part_of": {"name": "machine"}}`
  spare = `{"name": "rotor", "facts": {"type": "spare"}, "part_of": {"name": "machine"}}`

  result = run_on([rotor, spare], tariff)
  expect result.exit_code == 1
  expect result.stdout.lines() == [
    `rotor in Northland: Is "type" pump or fan for rotor, or what else?`,
    `  Candidate: 8413 "Pumps and parts"`,
    `  Candidate: 8414 "Fans and parts"`,
    `  Candidate: 8487 "Other"`,
    `  Answer in: facts.type`,
    `rotor in Northland: Is "type" pump, hydrant, fan or blower for machine, or what else?`,
    `  Candidate: 8413 "Pumps and parts"`,
    `  Candidate: 8414 "Fans and parts"`,
    `  Candidate: 8487 "Other"`,
    `  Answer in: part_of.facts.type`,
  ]
}

test "a tariff that uses a fact as a number and as a word stops the run" with scenarios {
  tariff = `
    {"country": "Northland", "tie_breakers": ["first_in_order"], "headings": [
      {"code": "1", "title": "Small", "when": {"any": [
        {"number": {"of": "size", "at_most": 34}},
        {"choice": {"of": "size", "among": ["XS", "S"]}}]}},
      {"code": "2", "title": "Other", "other": true}]}
    `

  expect run_on([`{"name": "coat", "facts": {"size": 44}}`], tariff) == CommandResult {
    exit_code: 2,
    stderr: "customs: tariff: heading 1: it uses \"size\" as a word, but heading 1 uses it as a number\n",
  }
}

test "so does one whose second use is deep in a note about sets" with scenarios {
  tariff = `
    {"country": "Northland", "tie_breakers": [], "headings": [
      {"code": "62", "title": "Coats", "when": {"is": "Lining"}},
      {"code": "63", "title": "Other", "other": true, "children": [
        {"code": "6307", "title": "Other articles", "other": true, "notes": [{"label": "63.1",
         "sets": {"component": {"not": {"choice": {"of": "lining", "among": ["fur"]}}}}}]}]}]}
    `

  expect run_on([`{"name": "coat", "facts": {"lining": true}}`], tariff) == CommandResult {
    exit_code: 2,
    stderr: "customs: tariff: heading 6307: note 63.1 uses \"lining\" as a word, but heading 62 uses it as a flag\n",
  }
}

test "two tariffs may differ on a fact's kind, and the wrong kind is asked for again"
    with scenarios {
  tariff = `
    {"country": "LAND", "tie_breakers": [], "headings": [{"code": "1", "title": "Small", "when": IT}]}
    `

  by_number = tariff.replace("IT", `{"number": {"of": "size", "at_most": 34}}`)
  by_word = tariff.replace("IT", `{"choice": {"of": "size", "among": ["S"]}}`)

  result = run_in_both(
    `{"name": "coat", "facts": {"size": 30}}`,
    by_number.replace("LAND", "Northland"),
    by_word.replace("LAND", "Southland"),
  )
  expect headlines(result.stdout)
    == [`coat in Northland: 1 "Small"`, `coat in Southland: Is "size" s for coat, or what else?`]
}

// Changes one byte of the tariff or of the products. Each is either refused or works.
test "damaged input doesn't crash the library" (position: u16, new_byte: u8, is_tariff: Bool) {
  var tariff_source = copy northland, catalogue = copy products
  edit damaged = if is_tariff { tariff_source } else { catalogue }
  damaged[Int(position) % damaged.size] = new_byte

  tree = read_tariff(tariff_source) catch Invalid(_) { return }
  for line in catalogue.split('\n') {
    goods = read_product(line) catch Invalid(_) { continue }
    expect not report.answer(tree, goods).text().is_empty()
  }
}
