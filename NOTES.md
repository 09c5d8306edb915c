# Notes

## Open questions about the spec
- **Does every puzzle end on the total?** The spec says both that the total comes in at the very end,
  and that it's given only when it's needed. Here a puzzle is built to need it, unless the editor
  asks for one that doesn't, and then it isn't printed.
- **What does "needs it" mean?** Here it's the strict reading: without the total, more than one
  answer would fit all the counts.
- **Does each cell get its own number in the key?** Here cells that are decided by the same piece of
  reasoning share a number, since none of them comes before the others.

## Rules that must always hold
1. Every count is exact, under the meaning of neighbor that the sheet pictures.
2. No numbered cell holds a truffle.
3. What's printed on the sheet allows exactly one answer.
4. I can follow the key without guessing: each cell follows from the clues that its step names, and
   from cells with lower numbers.
5. The total is printed only if I need it, and I need it only for the last step.
6. I get ahead by comparing overlapping neighborhoods, and not just by reading one count at a time.
7. Every board mixes squares, triangles and octagons, and cells that look as if they touch do touch.
