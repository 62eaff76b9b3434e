#!/bin/sh
# Runs the built program at the size of a real tariff and catalogue, and on a very long circle.
set -eu

# 100 chapters of 20 headings of 10 leaves. Each odd chapter sends fragile goods to the one before.
awk 'BEGIN {
  printf "{\"country\": \"XA\", \"tie_breakers\": [\"greatest_weight\"], \"headings\": ["
  for (c = 0; c < 100; c++) {
    printf "%s{\"code\": \"%d\", \"title\": \"\", \"when\": {\"function\": [\"f%d\"]}, ", c ? "," : "", c, c
    if (c % 2) printf "\"notes\": [{\"label\": \"n\", \"when\": {\"is\": \"fragile\"}, \"send_to\": \"%d\"}], ", c - 1
    printf "\"children\": ["
    for (h = 0; h < 20; h++) {
      printf "%s{\"code\": \"%d.%d\", \"title\": \"\", \"when\": {\"material\": [\"m%d\"]}, \"children\": [", h ? "," : "", c, h, h
      for (l = 0; l < 10; l++)
        printf "%s{\"code\": \"%d.%d.%d\", \"title\": \"\", \"when\": {\"number\": {\"of\": \"size\", \"at_least\": %d, \"less_than\": %d}}}", l ? "," : "", c, h, l, l, l + 1
      printf "]}"
    }
    printf "]}"
  }
  print "]}"
}' > tariff

awk 'BEGIN {
  for (p = 0; p < 100000; p++) {
    c = p % 100; h = p % 19; l = p % 7; fragile = p % 3 == 0
    printf "{\"name\": \"p%d\", \"functions\": [\"f%d\"], \"materials\": {\"m%d\": 60, \"m19\": 40}, ", p, c, h
    printf "\"facts\": {\"size\": %d, \"fragile\": %s}}\n", l, fragile ? "true" : "false"
    printf "%d.%d.%d\n", fragile ? c - c % 2 : c, h, l > "expected"
  }
}' > products

"$PROGRAM" products tariff > out
awk '/^p/ { print $4 }' out | cmp - expected

# The same products start in their chapters, and no longer say what they're for.
sed 's/"functions": \["f\([0-9]*\)"\]/"start_at": {"XA": "\1"}/' products > started
"$PROGRAM" started tariff > out
awk '/^p/ { print $4 }' out | cmp - expected

# 200,000 headings on one level all match, and each one's note points at the next code. The last
# points at $1, and the file lists the codes in steps of $2. This takes about a second, or many
# minutes if the chain is followed afresh from each heading.
chain() {
  awk -v last="$1" -v step="$2" 'BEGIN {
    printf "{\"country\": \"XA\", \"tie_breakers\": [], \"headings\": ["
    for (at = 0; at < 200000; at++) {
      h = at * step % 200000
      printf "{\"code\": \"%d\", \"title\": \"\", \"when\": {\"all\": []}, ", h
      printf "\"notes\": [{\"label\": \"n\", \"when\": {\"all\": []}, \"send_to\": \"%s\"}]},", h < 199999 ? h + 1 : last
    }
    print "{\"code\": \"end\", \"title\": \"\", \"other\": true}]}"
  }' > chain
  code=0
  echo '{"name": "p"}' | timeout 60 "$PROGRAM" - chain --json > out || code=$?
}

# The chain runs forward through the file, backward, or all over it.
for step in 1 199999 7919; do
  chain end $step
  [ "$code" = 0 ]
  grep -qF '"code":"end"' out

  chain 0 $step
  [ "$code" = 1 ]
  grep -qF '"status":"circular"' out
done

# 100,000 products start at the last of those headings. This takes about a second, or many minutes
# if the tariff is searched for each one's code.
awk 'BEGIN { for (p = 0; p < 100000; p++) print "{\"name\": \"p\", \"start_at\": {\"XA\": \"end\"}}" }' > started
timeout 60 "$PROGRAM" started chain > out
[ "$(grep -c '^p in XA: end ' out)" = 100000 ]

# A box of 50,000 spares for a pump of 50,000 components. This takes about a second, or many minutes
# if each item gets a copy of the pump.
awk 'BEGIN {
  printf "{\"name\": \"box\", \"set\": true, \"components\": ["
  for (i = 0; i < 50000; i++)
    printf "%s{\"name\": \"i%d\", \"materials\": {\"steel\": 100}, \"functions\": []}", i ? "," : "", i
  printf "], \"part_of\": {\"name\": \"pump\", \"functions\": [\"pumping\"], \"components\": ["
  for (i = 0; i < 50000; i++) printf "%s{\"name\": \"c%d\"}", i ? "," : "", i
  print "]}}"
}' > spares

timeout 60 "$PROGRAM" spares "$(dirname "$0")/../examples/northland.json" > out
grep -qxF 'box in Northland: 8413.91 "Parts of pumps"' out

# A list of 20,000 kinds of one family, and a chain of $1 families below its first kind.
fibres() {
  awk -v depth="$1" 'BEGIN {
    printf "{\"country\": \"XA\", \"tie_breakers\": [\"greatest_weight\"], \"materials\": {"
    for (d = 0; d < depth; d++) printf "\"%s\": [\"d%d\"], ", d ? "d" (d - 1) : "k0", d
    printf "\"textile\": ["
    for (k = 0; k < 20000; k++) printf "%s\"k%d\"", k ? "," : "", k
    printf "]}, \"headings\": ["
    for (k = 0; k < 20; k++)
      printf "{\"code\": \"%d\", \"title\": \"\", \"when\": {\"heaviest\": \"k%d\"}},", k, k
    print "{\"code\": \"all\", \"title\": \"\", \"when\": {\"share\": {\"of\": [\"textile\"], \"less_than\": 1}}}]}"
  }' > fibres
}

# These take about a second, or many minutes if each product is compared with the whole list.
fibres 3
awk 'BEGIN {
  for (p = 0; p < 100000; p++) {
    printf "{\"name\": \"p%d\", \"materials\": {\"k%d\": 40, \"k%d\": 35, \"d2\": 25}}\n", p, 1 + p % 19, 20 + p % 19980
    print 1 + p % 19 > "heaviest"
  }
}' > blends

timeout 60 "$PROGRAM" blends fibres > out
awk '/^p/ { print $4 }' out | cmp - heaviest

# One product has every kind, and a material at the end of a very long chain.
fibres 200000
awk 'BEGIN {
  printf "{\"name\": \"rag\", \"materials\": {\"d199999\": 50"
  for (k = 1; k < 20000; k++) printf ", \"k%d\": null", k
  print "}}"
}' > rag

timeout 60 "$PROGRAM" rag fibres > out
grep -qF 'k0 (d199999) weighs the most' out

# 100,000 candidates each name a word of their own for the goods, and another for a box's machine.
# This takes about a second, or many minutes if each word is compared with those before it.
awk 'BEGIN {
  printf "{\"country\": \"XA\", \"tie_breakers\": [], \"headings\": ["
  for (h = 0; h < 100000; h++) {
    printf "%s{\"code\": \"%d\", \"title\": \"\", ", h ? "," : "", h
    printf "\"when\": {\"choice\": {\"of\": \"style\", \"among\": [\"w%d\", \"W0\"]}}, ", h
    printf "\"sets\": {\"component\": {\"part_of\": {\"choice\": {\"of\": \"style\", \"among\": [\"m%d\"]}}}}}", h
  }
  print "]}"
}' > styles

cat > tops <<'END'
{"name": "top"}
{"name": "box", "set": true, "part_of": {"name": "loom"}, "components": [{"name": "top", "start_at": {"XA": "0"}}]}
END

code=0
timeout 60 "$PROGRAM" tops styles > out || code=$?
[ "$code" = 1 ]
words() { awk -v prefix="$1" 'BEGIN { for (w = 0; w < 99999; w++) printf "%s%s%d", w ? ", " : "", prefix, w }'; }
{
  echo "top in XA: Is \"style\" $(words w) or w99999 for top, or what else?"
  echo "box in XA: Is \"style\" $(words m) or m99999 for loom, or what else?"
} > expected
grep -v '^ ' out | cmp - expected
