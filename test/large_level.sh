#!/bin/sh
# Runs the built program on one level of 200,000 headings. Each run takes about a second.
. "$(dirname "$0")/checks.sh"

# The headings all match, and each one's note points at the next code. The last points at $1, and
# the file lists the codes in steps of $2.
chain() {
  awk -v last="$1" -v step="$2" 'BEGIN {
    printf "{\"country\": \"XA\", \"tie_breakers\": [], \"headings\": ["
    for (at = 0; at < 200000; at++) {
      h = at * step % 200000
      printf "{\"code\": \"%d\", \"title\": \"\", \"when\": {\"all\": []}, ", h
      printf "\"notes\": [{\"label\": \"n\", \"when\": {\"all\": []}, \"send_to\": \"%s\"}]},", h < 199999 ? h + 1 : last
    }
    print "{\"code\": \"end\", \"title\": \"\", \"other\": true}]}"
  }'
}

# The chain runs forward through the file, backward, or all over it. It would take many minutes if
# it were followed afresh from each heading.
for step in 1 199999 7919; do
  trial "a chain of notes, in steps of $step"
  chain end $step > tariff
  echo '{"name": "p"}' > products
  expect_run 0 - tariff --json < products
  expect_text out '"code":"end"'

  trial "a circle of notes, in steps of $step"
  chain 0 $step > tariff
  echo '{"name": "p"}' > products
  expect_run 1 - tariff --json < products
  expect_text out '"status":"circular"'
done

# This would take many minutes if the tariff were searched for each one's code.
trial "100,000 products start at the last heading"
chain 0 7919 > tariff
awk 'BEGIN { for (p = 0; p < 100000; p++) print "{\"name\": \"p\", \"start_at\": {\"XA\": \"end\"}}" }' > products
expect_run 0 products tariff
[ "$(grep -c '^p in XA: end ' out)" = 100000 ] || fail "some didn't get that heading's code"
