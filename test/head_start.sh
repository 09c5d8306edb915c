#!/bin/sh
# Gives the largest puzzles the longest head start, and makes them again by the command on the key.
set -eu

for tiling in rosette quilt meadow; do
  for grade in '' gentle tricky fiendish; do
    timeout 10 "$PROGRAM" --seed 1 --size large --tiling $tiling ${grade:+--grade $grade} \
      --head-start 10 -o sheet.svg -k key.svg
    grep -q 'class="cross"' sheet.svg

    options=$(sed -n 's/.*: truffles \(.* --head-start 10\)<.*/\1/p' key.svg)
    "$PROGRAM" $options -o sheet-again.svg -k key-again.svg
    cmp sheet.svg sheet-again.svg
    cmp key.svg key-again.svg
  done
done
