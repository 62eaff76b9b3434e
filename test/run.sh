#!/bin/sh
# Tests the output and exit codes of the built program, $PROGRAM.
. "$(dirname "$0")/checks.sh"

trial "the examples"
expect_run 1 "$examples/products.jsonl" "$examples/northland.json" "$examples/southland.json"
expect_text out 'jumper in Northland: 6110.11 "Of wool"'
expect_text out 'Answer in: facts.knitted'
expect_text out 'bath duck in Southland: circular notes'

trial "standard input and JSON"
head -n 1 "$examples/products.jsonl" > jumper
expect_run 0 - "$examples/northland.json" --json < jumper
expect_text out '"code":"6110.11"'

trial "a missing file"
expect_run 2 missing "$examples/northland.json"
expect_text err 'no such file or folder'

trial "help"
expect_run 0 --help
expect_text out usage
