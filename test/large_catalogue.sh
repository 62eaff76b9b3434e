#!/bin/sh
# Runs the built program at the size of a real tariff and catalogue.
. "$(dirname "$0")/checks.sh"

# 100 chapters of 20 headings of 10 leaves. Each odd chapter sends fragile goods to the one before.
tariff() {
  awk 'BEGIN {
    printf "{\"country\": \"XA\", \"tie_breakers\": [\"greatest_weight\"], \"headings\": ["
    for (c = 0; c < 100; c++) {
      printf "%s{\"code\": \"%d\", \"title\": \"\", \"when\": {\"function\": [\"f%d\"]}, ", c ? "," : "", c, c
      if (c % 2) printf "\"notes\": [{\"label\": \"n\", \"when\": {\"is\": \"fragile\"}, \"send_to\": \"%d\"}], ", c - 1
      printf "\"children\": ["
      for (h = 0; h < 20; h++) {
        printf "%s{\"code\": \"%d.%d\", \"title\": \"\", \"when\": {\"material\": [\"m%d\"]}, \"children\": [", h ? "," : "", c, h, h
        for (l = 0; l < 10; l++)
          printf "%s{\"code\": \"%d.%d.%d\", \"title\": \"\", \"when\": {\"number\": {\"of\": \"size\", \"at_least\": %d, \"less_than\": %d}}}", l ? "," : "", c, h, l, l, l + 1
        printf "]}"
      }
      printf "]}"
    }
    print "]}"
  }'
}

# Prints 100,000 products, and writes their codes to the file expected.
products() {
  awk 'BEGIN {
    for (p = 0; p < 100000; p++) {
      c = p % 100; h = p % 19; l = p % 7; fragile = p % 3 == 0
      printf "{\"name\": \"p%d\", \"functions\": [\"f%d\"], \"materials\": {\"m%d\": 60, \"m19\": 40}, ", p, c, h
      printf "\"facts\": {\"size\": %d, \"fragile\": %s}}\n", l, fragile ? "true" : "false"
      printf "%d.%d.%d\n", fragile ? c - c % 2 : c, h, l > "expected"
    }
  }'
}

trial "100,000 products in a tariff of 22,100 headings"
tariff > tariff
products > products
expect_run 0 products tariff
expect_codes expected

trial "the same products start in their chapters, and no longer say what they're for"
tariff > tariff
products | sed 's/"functions": \["f\([0-9]*\)"\]/"start_at": {"XA": "\1"}/' > products
expect_run 0 products tariff
expect_codes expected
