#!/bin/sh
# Makes a puzzle of every grade, tiling, size and ending, each in the ten seconds that it's allowed.
set -eu

for grade in gentle tricky fiendish; do
  for tiling in rosette quilt meadow; do
    for size in small medium large; do
      for ending in total counts; do
        options="--seed 1 --tiling $tiling --size $size --ending $ending --grade $grade"
        if ! timeout 10 "$PROGRAM" $options -o sheet.svg -k key.svg; then
          echo "$options: it failed, or took too long"
          exit 1
        fi

        grep -qi ">$grade<" sheet.svg
        grep -q -- "truffles $options<" key.svg
      done
    done
  done
done
