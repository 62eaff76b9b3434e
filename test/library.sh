#!/bin/sh
# Adds the library to a new project, as a user would, and runs README.md's sample there.
set -eu

library=$(cd "$(dirname "$0")/.." && pwd)

stet new shop tool empty > /dev/null
cd shop
stet add "$library" market/customs
cp -R "$library/examples" .
awk '/^```/ { is_sample = $0 == "```stet"; next } is_sample' "$library/README.md" > src/main.stet
stet needs src/main.stet --fix > /dev/null
stet run src/main.stet > out

grep -qxF 'duck in Northland: 95 "Toys"' out
grep -qxF '95' out
