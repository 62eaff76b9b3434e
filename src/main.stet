// customs PRODUCTS TARIFF... [--json]
//
// Drives the library: classifies each product of a file in each tariff.
import cli
import io
import json
import system
import ./input { Invalid }
import ./product { read_product }
import ./report
import ./tariff { Tariff }
import ./tariff_file { read_tariff }

// Every report that the command makes has the claims of `report.answer`.
claim never uses report.of except [report.answer]

// Finds each product's customs code in each country's tariff. PRODUCTS has a JSON object on each
// line, and may be - for standard input.
data Options {
  products: cli.FileOrDash,
  tariffs: TariffFiles,
  as_json: Bool,  // print a line of JSON for each answer
}

type TariffFiles = List<cli.File> where not it.is_empty(), "needs at least one file"

Options is cli.Cli {
  products as "PRODUCTS", tariffs as "TARIFF", as_json as "--json"
}

// A run exits with the worst of these that it meets.
const all_classified: u8 = 0
const some_without_code: u8 = 1
const bad_input: u8 = 2

fn complain(message: Str) -> u8 {
  io.report(bad_input, "customs: {system.unquoted_line(message)}")
}

fn load(file: cli.File) -> Tariff {
  source = io.read(file.path())
  read_tariff(source) catch e { fail Invalid { place: file.text(), reason: "{e}" } }
}

// A bad line is reported and the rest go on, so that one product can't hold up a catalogue.
fn run(options: Options) -> u8 {
  tariffs = options.tariffs.map(file => load(file))
  var exit_code = all_classified, line_number = 0
  io.with_stdout(print => {
    io.reader_or_stdin(options.products.path()).each_line(line => {
      line_number += 1
      if line.trim().is_empty() { return }

      goods = read_product(line) catch e {
        exit_code = complain("line {line_number}: {e}")
        return
      }

      for tree in tariffs {
        answer = report.answer(tree, goods)
        print(if options.as_json { json.encode(answer) + "\n" } else { answer.text() })
        if answer.code is none { exit_code = max(exit_code, some_without_code) }
      }
    })
  })

  exit_code
}

fn main() -> u8 {
  options = cli.read<Options>("customs") catch e { return cli.report(e) }
  run(options) catch e { complain("{e}") }
}
