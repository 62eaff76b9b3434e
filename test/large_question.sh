#!/bin/sh
# Runs the built program on a question that offers very many words. This takes about a second, or
# many minutes if each word is compared with those before it.
. "$(dirname "$0")/checks.sh"

trial "100,000 candidates each name a word for the goods, and another for a box's machine"
awk 'BEGIN {
  printf "{\"country\": \"XA\", \"tie_breakers\": [], \"headings\": ["
  for (h = 0; h < 100000; h++) {
    printf "%s{\"code\": \"%d\", \"title\": \"\", ", h ? "," : "", h
    printf "\"when\": {\"choice\": {\"of\": \"style\", \"among\": [\"w%d\", \"W0\"]}}, ", h
    printf "\"sets\": {\"component\": {\"part_of\": {\"choice\": {\"of\": \"style\", \"among\": [\"m%d\"]}}}}}", h
  }
  print "]}"
}' > styles

cat > tops <<'END'
{"name": "top"}
{"name": "box", "set": true, "part_of": {"name": "loom"}, "components": [{"name": "top", "start_at": {"XA": "0"}}]}
END

words() { awk -v prefix="$1" 'BEGIN { for (w = 0; w < 99999; w++) printf "%s%s%d", w ? ", " : "", prefix, w }'; }
{
  echo "top in XA: Is \"style\" $(words w) or w99999 for top, or what else?"
  echo "box in XA: Is \"style\" $(words m) or m99999 for loom, or what else?"
} > expected

expect_run 1 tops styles
grep -v '^ ' out | cmp - expected || fail "the questions don't offer each word once, in order"
