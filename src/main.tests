// The command's own job: its arguments, input, output and exit codes. The tests that run it to try
// a rule are with that rule's other tests.
import server/scenarios { CommandResult, run_command }
import ./command { headlines, with_files }
import ./samples { northland, products }

const southland: [u8] = embed "../examples/southland.json"

const vest = `{"name": "vest", "materials": {"wool": 90, "silk": 10}, "functions": ["clothing"]}`

fn with_examples(scene: fn()) {
  with_files([("north", northland), ("south", southland), ("products", products)], scene)
}

test "each product is classified in each tariff" with scenarios {
  with_examples(() => {
    result = run_command("products north south")
    expect result.exit_code == 1 and result.stderr == ""
    expect headlines(result.stdout) == [
      `jumper in Northland: 6110.11 "Of wool"`,
      `jumper in Southland: C90 "Other clothing"`,
      `shirt in Northland: Is "knitted" true or false of shirt?`,
      `shirt in Southland: C90 "Other clothing"`,
      `pump bolt in Northland: 7318 "Screws and bolts"`,
      `pump bolt in Southland: B10 "Machine parts"`,
      `bath duck in Northland: 95 "Toys"`,
      `bath duck in Southland: circular notes: D.1 sends it from D to A, and A.1 sends it from A to D`,
      `picnic set in Northland: 8211 "Knives"`,
      `picnic set in Southland: A "Goods of plastic"`,
    ]
  })
}

test "standard input is read, and JSON is written" with scenarios {
  with_examples(() => {
    stdout = `{"product":"vest","country":"Southland","status":"classified",`
      + `"summary":"C10 \"At least 85% wool\"","code":"C10","reasoning":[`
      + `"C \"Clothing\" describes it: it's for clothing",`
      + `"C10 \"At least 85% wool\" describes it: it's 90% wool"]}`
      + "\n"

    expect run_command("- south --json", input: vest) == CommandResult { stdout }
    expect run_command("- south", input: "") == CommandResult {}
  })
}

test "a bad product is reported by its line, and the rest are still classified" with scenarios {
  with_examples(() => {
    result = run_command("- north", input: "\n" + `{"name": "x", "colour": 1}` + "\n" + vest)
    expect result.exit_code == 2
    expect result.stderr.starts_with("customs: line 2: colour: ")
    expect headlines(result.stdout) == [`vest in Northland: Is "knitted" true or false of vest?`]
  })
}

test "a bad or missing tariff stops the run before any answer" with scenarios {
  with_examples(() => {
    scenarios.write_file("bad", `{"country": "XA", "headings": []}`)
    expect run_command("products north bad") == CommandResult {
      exit_code: 2,
      stderr: "customs: bad: headings: needs at least one heading\n",
    }

    expect run_command("products gone")
      == CommandResult { exit_code: 2, stderr: "customs: \"gone\": no such file or folder\n" }
    expect run_command("products").exit_code == 2
  })
}
