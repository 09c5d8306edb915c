#!/bin/sh
# Sends the sheet and the key to one file and to two, by each way of naming a file. It takes a real
# shell to redirect standard output.
set -eu

recipe='--seed 1 --size small'
"$PROGRAM" $recipe -o true-sheet.svg -k true-key.svg

failed=0
complain() { echo "$1"; failed=1; }

# The key mustn't replace a sheet that was printed.
code=0
"$PROGRAM" $recipe -k page.svg > page.svg 2> errors || code=$?
[ $code = 2 ] && cmp -s page.svg true-sheet.svg || complain "-k page.svg > page.svg: exit code $code"

exit $failed
