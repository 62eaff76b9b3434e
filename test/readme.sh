#!/bin/sh
# Runs README.md's examples as they're shown.
. "$(dirname "$0")/checks.sh"

trial "the library's sample"
new_shop
awk '/^```/ { is_sample = $0 == "```stet"; next } is_sample' "$project/README.md" > src/main.stet
run_shop
expect_line out 'duck in Northland: 95 "Toys"'
expect_line out '95'
expect_line out '62 "Clothing, not knitted"'
