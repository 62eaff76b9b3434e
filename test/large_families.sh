#!/bin/sh
# Runs the built program on very long lists of materials. Each run takes about a second, or many
# minutes if each product is compared with the whole list.
. "$(dirname "$0")/checks.sh"

# A list of 20,000 kinds of one family, and a chain of $1 families below its first kind.
fibres() {
  awk -v depth="$1" 'BEGIN {
    printf "{\"country\": \"XA\", \"tie_breakers\": [\"greatest_weight\"], \"materials\": {"
    for (d = 0; d < depth; d++) printf "\"%s\": [\"d%d\"], ", d ? "d" (d - 1) : "k0", d
    printf "\"textile\": ["
    for (k = 0; k < 20000; k++) printf "%s\"k%d\"", k ? "," : "", k
    printf "]}, \"headings\": ["
    for (k = 0; k < 20; k++)
      printf "{\"code\": \"%d\", \"title\": \"\", \"when\": {\"heaviest\": \"k%d\"}},", k, k
    print "{\"code\": \"all\", \"title\": \"\", \"when\": {\"share\": {\"of\": [\"textile\"], \"less_than\": 1}}}]}"
  }'
}

trial "100,000 blends in a list of 20,000 kinds"
fibres 3 > tariff
awk 'BEGIN {
  for (p = 0; p < 100000; p++) {
    printf "{\"name\": \"p%d\", \"materials\": {\"k%d\": 40, \"k%d\": 35, \"d2\": 25}}\n", p, 1 + p % 19, 20 + p % 19980
    print 1 + p % 19 > "heaviest"
  }
}' > blends

expect_run 0 blends tariff
expect_codes heaviest

trial "one product has every kind, and a material at the end of a chain of 200,000 families"
fibres 200000 > tariff
awk 'BEGIN {
  printf "{\"name\": \"rag\", \"materials\": {\"d199999\": 50"
  for (k = 1; k < 20000; k++) printf ", \"k%d\": null", k
  print "}}"
}' > rag

expect_run 0 rag tariff
expect_text out 'k0 (d199999) weighs the most'
