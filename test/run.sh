#!/bin/sh
# Runs the built program, $PROGRAM, on the examples, in an empty folder.
set -eu

top=$(dirname "$0")/..

# Checks the last line of the report for an example and a table.
expect_summary() {
  "$PROGRAM" "$top/examples/$1.code" --table "$top/examples/$2.table" --out fenced > report
  [ "$(tail -n 1 report)" = "$3" ] || { echo "$1 with $2: $(tail -n 1 report)"; exit 1; }
}

expect_summary ring weak "6 fences to add: 4 light and 2 full, with 6 in loops."
if grep -q "may spin" report; then echo "the ring has a fence in a wait"; exit 1; fi

expect_summary ring buffered "2 fences to add: 0 light and 2 full, with 2 in loops."
expect_summary peterson weak "12 fences to add: 10 light and 2 full, with 4 in loops."
expect_summary peterson buffered "2 fences to add: 0 light and 2 full, with 0 in loops."
expect_summary message buffered "No fences to add."
cmp fenced "$top/examples/message.code"

# README.md quotes this listing, its table, its report, and the last thread of the fenced code.
expect_summary message weak "2 fences to add: 2 light and 0 full, with 0 in loops."
tail -n 5 fenced | cat "$top/examples/message.code" "$top/examples/weak.table" report - |
  sed 's/^./    &/' > quoted
if grep -vxF -f "$top/README.md" quoted; then echo "README.md lacks those lines"; exit 1; fi

# It quotes the report for the trimmed ring too, which is left with just its two full fences.
"$PROGRAM" "$top/examples/ring.code" --table "$top/examples/weak.table" --out ring > report
"$PROGRAM" ring --table "$top/examples/buffered.table" --trim --out ring > report
[ "$(tail -n 1 report)" = "4 fences to remove." ]
[ "$(grep -o 'fence\.[a-z]*' ring | tr '\n' ' ')" = "fence.full fence.full " ]
sed 's/^./    &/' report > quoted
if grep -vxF -f "$top/README.md" quoted; then echo "README.md lacks those lines"; exit 1; fi

# It also quotes the pool's fenced code, and its first cycle.
expect_summary pool buffered "No fences to add."
expect_summary pool weak "2 fences to add: 2 light and 0 full, with 2 in loops."
{ head -n 5 report; tail -n 13 fenced; } | sed 's/^./    &/' > quoted
if grep -vxF -f "$top/README.md" quoted; then echo "README.md lacks those lines"; exit 1; fi

code=0
"$PROGRAM" missing --table "$top/examples/weak.table" 2> error || code=$?
[ "$code" = 2 ]
grep -q 'no such file or folder' error
