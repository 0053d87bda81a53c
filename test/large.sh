#!/bin/sh
# Runs the built program on a device far larger than any meter: a chain of 5,000 parts with 10
# attributes each, in 5 versions, with 500 tests, and 20 markets of 200 rows.
set -eu

# Each version adds 2% to attribute a0 of every part, and only the last part has a function.
awk 'function comma(i) { return i ? "," : "" }
BEGIN {
  printf "{\"kinds\": [\"hardware\"], \"functions\": [\"measure\"], \"attributes\": ["
  for (a = 0; a < 10; a++) printf "%s\"a%d\"", comma(a), a
  printf "], \"designs\": {"
  for (v = 0; v < 5; v++) {
    printf "%s\"v%d\": {\"parts\": {\n", comma(v), v
    for (p = 0; p < 5000; p++) {
      target = p < 4999 ? "p" (p + 1) : "measure"
      printf "%s\"p%d\": {\"kind\": \"hardware\", \"affects\": [\"%s\"], ", comma(p), p, target
      printf "\"attributes\": {\"a0\": %d", 100 + 2 * v
      for (a = 1; a < 10; a++) printf ", \"a%d\": 1", a
      printf "}}\n"
    }
    printf "}}"
  }
  printf "}, \"tests\": ["
  for (t = 0; t < 500; t++) {
    printf "%s{\"name\": \"t%d\", \"version\": \"v%d\", \"covers\": [\"p%d\"]}\n", comma(t), t, t % 5, t
  }
  printf "], \"markets\": {"
  for (m = 0; m < 20; m++) {
    printf "%s\"m%d\": {\"approved\": \"v%d\", \"tables\": [{\"name\": \"T\", \"rows\": [\n", comma(m), m, m % 5
    for (r = 0; r < 200; r++) {
      printf "%s{\"function\": \"measure\", \"outcome\": \"%s\", ", comma(r), r < 5 ? "document" : "seek_approval"
      printf "\"size\": {\"unit\": \"percent\", \"over\": %d, \"up_to\": %d}}\n", r, r + 1
    }
    printf "]}]}"
  }
  printf "}}\n"
}' > large.json

"$PROGRAM" large.json v4 > report

expect_lines() {
  found=$(grep -c -- "$2" report || true)
  [ "$found" = "$1" ] || { echo "expected $1 lines with '$2', but got $found"; exit 1; }
}

expect_lines 8 '^m[0-9]* (v[01] -> v4): seek approval$'
expect_lines 8 '^m[0-9]* (v[23] -> v4): document internally$'
expect_lines 4 '^m[0-9]* (v4 -> v4): nothing to file$'
expect_lines 80000 ', a0: '
expect_lines 80000 'affects measure$'
expect_lines 8000 ', run on '

"$PROGRAM" large.json v4 --json > report

expect_lines 80000 '"attribute": "a0"'
expect_lines 8000 '"changed_parts": '
