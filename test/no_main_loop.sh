#!/bin/sh
# Large pools with no main loop. Each run takes about a second, and the limit allows for a slow
# machine.
set -eu

here=$(dirname "$0")

fences() { timeout 30 "$PROGRAM" "$@" --table "$here/../examples/weak.table" > report; }

# Takes a shape, a form and the summary.
expect_summary() {
  python3 "$here/workers.py" "$1" 1 "$2" > code
  fences code --out fenced
  [ "$(tail -n 1 report)" = "$3" ]
  fences fenced --trim
  printf 'No fences to add.\nNo fences to remove.\n' | cmp - report
}

expect_summary counters pool "No fences to add."
expect_summary counters pasted "No fences to add."
expect_summary handlers pool "543 fences to add: 409 light and 134 full, with 0 in loops."
expect_summary handlers pasted "34752 fences to add: 26176 light and 8576 full, with 0 in loops."

for seed in $(seq 8); do
  for form in pool pasted; do
    python3 "$here/workers.py" drawn "$seed" "$form" > code
    fences code --trim || { echo "seed $seed, $form: exit $?"; exit 1; }
  done
done
