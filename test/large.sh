#!/bin/sh
# Fences large generated programs, and checks that a second run changes nothing.
set -eu

here=$(dirname "$0")
printf 'load load light\nload store light\nstore load full\nstore store light\n' > table

for shape in "loops 8 20000 500" "pipeline 64 1000 1300" "straight 200 50 3000" "tangle 4 10000 300"
do
  python3 "$here/generate.py" $shape > code
  "$PROGRAM" code --table table --out once > report
  tail -n 1 report | grep -q 'fences to add: '
  "$PROGRAM" once --table table --out twice > report
  [ "$(cat report)" = "No fences to add." ]
  cmp once twice
done
