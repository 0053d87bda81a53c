#!/bin/sh
# A report that couldn't be written, or only in part, has to end with exit code 3. A script that
# took it for the whole report could miss a market's filing.
set -eu

# The report on 20,000 new parts is far more than a pipe holds.
awk 'BEGIN {
  printf "{\"kinds\": [\"label\"], \"attributes\": [], \"functions\": [],\n"
  printf "\"markets\": {\"US\": {\"approved\": \"A\", \"tables\": []}},\n"
  printf "\"designs\": {\"A\": {\"parts\": {}}, \"B\": {\"parts\": {\n"
  for (p = 0; p < 20000; p++) {
    printf "%s\"p%d\": {\"kind\": \"label\", \"affects\": []}\n", p ? "," : "", p
  }
  printf "}}}}\n"
}' > records.json

check() {
  code=0
  "$PROGRAM" records.json "$@" 2> errors || code=$?
  echo "$code" > code
}

expect_lost() {
  [ "$(cat code)" = 3 ] || { echo "$1: expected exit code 3, but got $(cat code)"; exit 1; }
  grep -q '^filing-check: the report is incomplete: ' errors || { echo "$1: no message"; exit 1; }
}

for format in "" --json; do
  check B $format > report
  [ "$(cat code)" = 0 ] && [ ! -s errors ] || { echo "a report that was written failed"; exit 1; }

  # Version A has a short report, which a buffer would hold until the program had ended.
  for version in A B; do
    check $version $format 1< /dev/null
    expect_lost "output that can't be written to"

    if [ -c /dev/full ]; then
      check $version $format > /dev/full
      expect_lost "a full disk"
    fi
  done

  check B $format | head -c 1 > /dev/null
  expect_lost "a reader that stops early"
done
