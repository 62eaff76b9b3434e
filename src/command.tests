// Runs the real main on a simulated machine, for the tests of any rule.
import server/scenarios { CommandResult, run_command }
import ./main

// Each file is a name and its contents.
pub fn with_files(files: [(Str, [u8])], scene: fn()) {
  scenarios.run(main.main, autostart: false, () => {
    for (name, contents) in files { scenarios.write_file(name, contents) }
    scene()
  })
}

fn run_with(files: [(Str, [u8])], arguments: Str, input: Str) -> CommandResult {
  var result = CommandResult {}
  with_files(files, () => { result = run_command(arguments, input) })
  result
}

// Gives the command each product on a line of its own.
pub fn run_on(goods: [Str], tariff: Str, options: Str = "") -> CommandResult {
  input = goods.map(each => each.replace("\n", " ")).join("\n")
  run_with([("tariff", tariff.bytes)], "- tariff {options}", input)
}

pub fn run_in_both(goods: Str, north: Str, south: Str) -> CommandResult {
  run_with([("north", north.bytes), ("south", south.bytes)], "- north south", goods)
}

// Returns the first line of each answer.
pub fn headlines(output: Str) -> List<Str> {
  output.lines().filter(line => not line.starts_with(" "))
}
