#!/bin/sh
# Makes the largest puzzle of each kind with the built program, $PROGRAM.
set -eu

for tiling in rosette quilt meadow; do
  "$PROGRAM" --seed 1 --size large --tiling "$tiling" -o total.svg --key key.svg
  grep -q 'The total leaves' key.svg
  grep -q 'truffles are buried in all' total.svg

  "$PROGRAM" --seed 1 --size large --tiling "$tiling" --ending counts > counts.svg
  grep -q '</svg>' counts.svg
  if grep -q 'buried in all' counts.svg; then
    echo "$tiling: the total is printed, though it isn't needed"
    exit 1
  fi
done
