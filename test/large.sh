#!/bin/sh
# Runs the built program on a device far larger than any meter: a chain of 5,000 parts with 10
# attributes each, in 5 versions, with 500 tests, and 20 markets of 200 rows.
set -eu

# Each version adds 2% to attribute a0 of every part, and only the last part has a function.
awk 'function comma(i) { return i ? "," : "" }
BEGIN {
  printf "{\"kinds\": [\"hardware\"], \"functions\": [\"measure\"], \"attributes\": ["
  for (a = 0; a < 10; a++) printf "%s\"a%d\"", comma(a), a
  printf "], \"designs\": {"
  for (v = 0; v < 5; v++) {
    printf "%s\"v%d\": {\"parts\": {\n", comma(v), v
    for (p = 0; p < 5000; p++) {
      target = p < 4999 ? "p" (p + 1) : "measure"
      printf "%s\"p%d\": {\"kind\": \"hardware\", \"affects\": [\"%s\"], ", comma(p), p, target
      printf "\"attributes\": {\"a0\": %d", 100 + 2 * v
      for (a = 1; a < 10; a++) printf ", \"a%d\": 1", a
      printf "}}\n"
    }
    printf "}}"
  }
  printf "}, \"tests\": ["
  for (t = 0; t < 500; t++) {
    printf "%s{\"name\": \"t%d\", \"version\": \"v%d\", \"covers\": [\"p%d\"]}\n", comma(t), t, t % 5, t
  }
  printf "], \"markets\": {"
  for (m = 0; m < 20; m++) {
    printf "%s\"m%d\": {\"approved\": \"v%d\", \"tables\": [{\"name\": \"T\", \"rows\": [\n", comma(m), m, m % 5
    for (r = 0; r < 200; r++) {
      printf "%s{\"function\": \"measure\", \"outcome\": \"%s\", ", comma(r), r < 5 ? "document" : "seek_approval"
      printf "\"size\": {\"unit\": \"percent\", \"over\": %d, \"up_to\": %d}}\n", r, r + 1
    }
    printf "]}]}"
  }
  printf "}}\n"
}' > large.json

"$PROGRAM" large.json v4 > report

expect_lines() {
  found=$(grep -c -- "$2" report || true)
  [ "$found" = "$1" ] || { echo "expected $1 lines with '$2', but got $found"; exit 1; }
}

expect_lines 8 '^m[0-9]* (v[01] -> v4): seek approval$'
expect_lines 8 '^m[0-9]* (v[23] -> v4): document internally$'
expect_lines 4 '^m[0-9]* (v4 -> v4): nothing to file$'
expect_lines 80000 ', a0: '
expect_lines 80000 'affects measure$'
expect_lines 8000 ', run on '

"$PROGRAM" large.json v4 --json > report

expect_lines 80000 '"attribute": "a0"'
expect_lines 8000 '"changed_parts": '

# The four markets that approved v3 were told of v4, and the four that approved v2 were told of v3.
# Each of the eight has a ruling on every change that it was told of, and one on its table, which
# gains a total for that.
awk '/"approved": "v[23]"/ {
  match($0, /"approved": "v/)
  from = substr($0, RSTART + RLENGTH, 1)
  entry = "\"from\": \"v" from "\", \"version\": \"v" (from + 1) "\""
  printf "%s\"notified\": {%s}, \"rulings\": [\n", substr($0, 1, RSTART - 1), entry
  for (p = 0; p < 5000; p++) {
    printf "{%s, \"reference\": \"SR-%d\", \"outcome\": \"notify\", ", entry, p
    printf "\"part\": \"p%d\", \"attribute\": \"a0\"},\n", p
  }
  printf "{%s, \"reference\": \"SR\", \"outcome\": \"notify\", \"table\": \"T\"}], ", entry
  $0 = substr($0, RSTART)
  sub(/"rows":/, "\"totals\": [{\"at_least\": 5000, \"outcome\": \"document\"}], &")
}
{ print }' large.json > recorded.json

"$PROGRAM" recorded.json v4 > report

expect_lines 4 '^  Due now, after notifying v4: nothing to file$'
expect_lines 4 '^  Due now, after notifying v3: ask a specialist, and at least notify$'
expect_lines 20000 '^    ruling SR-[0-9]*: notify$'
expect_lines 20000 '^    ruling SR-[0-9]* (notify) has lapsed: ask a specialist$'
expect_lines 4 '^    ruling SR: notify$'
expect_lines 4 '^    ruling SR (notify) has lapsed: ask a specialist$'
expect_lines 20004 '^    already notified$'
expect_lines 20000 '^    corrects the notification$'

"$PROGRAM" recorded.json v2 --json > report

expect_lines 20000 '"told": '

# Each of the 500 studies gets 100 reruns. The last is on v4, except that t0's is on v3, and t1's is
# for m0 alone. Then 5,000 runs share a name, and each covers a part of its own, so none is replaced.
awk '/^\], "markets"/ {
  for (run = 1; run <= 100; run++) {
    for (t = 0; t < 500; t++) {
      version = run < 100 ? run % 4 : t == 0 ? 3 : 4
      markets = run == 100 && t == 1 ? ", \"markets\": [\"m0\"]" : ""
      printf ",{\"name\": \"t%d\", \"version\": \"v%d\", \"covers\": [\"p%d\"]%s}\n", t, version, t, markets
    }
  }
  for (p = 0; p < 5000; p++) {
    printf ",{\"name\": \"each\", \"version\": \"v%d\", \"covers\": [\"p%d\"]}\n", p == 7 ? 0 : 4, p
  }
}
{ print }' large.json > rerun.json

"$PROGRAM" rerun.json v4 > report

expect_lines 59 ', run on '
expect_lines 20 '^    t0, run on v3 (changed since: p0)$'
expect_lines 19 '^    t1, run on v3 (changed since: p0, p1)$'
expect_lines 20 '^    each, run on v0 '
