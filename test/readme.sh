#!/bin/sh
# Runs README.md's examples as they're shown.
. "$(dirname "$0")/checks.sh"

# In a console block, a line that begins with $ is a command, and the rest is what it prints.
trial "the command's examples"
cp -R "$examples" .
mkdir tmp
ln -s "$PROGRAM" tmp/main
awk '/^```/ { is_shown = $0 == "```console"; next } is_shown' "$project/README.md" > shown
sed -n 's/^\$ //p' shown > commands
expect_text commands tmp/main
expect_exit 0 sh commands
grep -v '^\$ ' shown | diff - out

trial "the library's sample"
new_shop
awk '/^```/ { is_sample = $0 == "```stet"; next } is_sample' "$project/README.md" > src/main.stet
run_shop
expect_line out 'duck in Northland: 95 "Toys"'
expect_line out '95'
expect_line out '62 "Clothing, not knitted"'
