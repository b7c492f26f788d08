#!/bin/sh
# Fences and trims large generated programs, and checks that a second run changes nothing.
set -eu

here=$(dirname "$0")
printf 'load load light\nload store light\nstore load full\nstore store light\n' > table

fence_twice() {
  "$PROGRAM" code --table table --out once > report
  tail -n 1 report | grep -q 'fences to add: '
  "$PROGRAM" once --table table --out twice > report
  [ "$(cat report)" = "No fences to add." ]
  cmp once twice
}

# Moves the fenced code to another processor.
trim_twice() {
  buffered=$here/../examples/buffered.table
  "$PROGRAM" once --table "$buffered" --out untrimmed > report
  "$PROGRAM" once --table "$buffered" --trim --out trimmed > report
  removed=$(grep -c ' is spare$' report)
  [ "$(grep -c 'fence\.' untrimmed)" = $(($(grep -c 'fence\.' trimmed) + removed)) ]
  "$PROGRAM" trimmed --table "$buffered" --trim --out twice > report
  printf 'No fences to add.\nNo fences to remove.\n' | cmp - report
  cmp trimmed twice
}

for shape in "loops 8 20000 500" "pipeline 64 1000 1300" "straight 200 50 3000" "tangle 4 10000 300"
do
  python3 "$here/generate.py" $shape > code
  fence_twice
  trim_twice
done

# The largest pool, with atomics, and with cells that are named both by self and by number.
python3 "$here/generate.py" loops 1 4000 100 | sed -E '
  1b
  s/^thread t0/& * 64/
  s/store (v[0-9]*[0-2]),/swap r1, \1,/
  s/v1[0-9]/ring0[self]/
  s/v(2[0-9])/ring0[\1]/' > code
fence_twice
trim_twice

{
  head -n 1 once
  for copy in $(seq 0 63); do sed "1d; s/^thread .*/thread t$copy/; s/self/$copy/g" once; done
} > pasted
[ "$("$PROGRAM" pasted --table table)" = "No fences to add." ]
