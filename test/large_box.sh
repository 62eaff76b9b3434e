#!/bin/sh
# Runs the built program on a very large set. This takes about a second, or many minutes if each item
# gets a copy of the machine.
. "$(dirname "$0")/checks.sh"

trial "a box of 50,000 spares for a pump of 50,000 components"
awk 'BEGIN {
  printf "{\"name\": \"box\", \"set\": true, \"components\": ["
  for (i = 0; i < 50000; i++)
    printf "%s{\"name\": \"i%d\", \"materials\": {\"steel\": 100}, \"functions\": []}", i ? "," : "", i
  printf "], \"part_of\": {\"name\": \"pump\", \"functions\": [\"pumping\"], \"components\": ["
  for (i = 0; i < 50000; i++) printf "%s{\"name\": \"c%d\"}", i ? "," : "", i
  print "]}}"
}' > spares

expect_run 0 spares "$examples/northland.json"
expect_line out 'box in Northland: 8413.91 "Parts of pumps"'
