# Notes

## Open questions about the spec
- **Does every puzzle end on the total?** The spec says both that the total comes in at the very end,
  and that it's given only when it's needed. Here a puzzle is built to need it, unless the editor
  asks for one that doesn't, and then it isn't printed.
- **What does "needs it" mean?** Here it's the strict reading: without the total, more than one
  answer would fit all the counts.
- **Does each cell get its own number in the key?** Here cells that are decided by the same piece of
  reasoning share a number, since none of them comes before the others. Where two pieces are
  possible at once, the key takes one first. It could instead give both the same number.
- **Should every picture of neighbors show a truffle that isn't counted?** Here it has one only if that
  fits its frame, which on a rosette the square's never does. Zooming out would make room.
- **Should the readers' sheet carry the command that makes it?** Here it does, so anyone who has the
  program can make the key. It could be on the key alone.
- **How small may the key's print be?** On a large rosette, the letters in triangles are about 5 points.
  Larger ones would need the list of steps to go on a page of its own.

## Rules that must always hold
1. Every count is exact, under the meaning of neighbor that the sheet pictures.
2. No numbered cell holds a truffle.
3. What's printed on the sheet allows exactly one answer.
4. I can follow the key without guessing: each cell follows from the clues that its step names, and
   from cells with lower numbers. Each sentence is true when I get to it, and decides just the cells
   that bear its number.
5. The total is printed only if I need it, and I need it only for the last step.
6. I get ahead by comparing overlapping neighborhoods, and not just by reading one count at a time.
7. Every board mixes squares, triangles and octagons, and cells that look as if they touch do touch.

## Other rules
- Three cells in ten hold a truffle, rounded down.
- No count decides anything by itself at the start, so there's never a 0.
- The total decides at most six cells. Each of them touches a count, and none could be decided without it.
- The key compares two counts only when no single count would help.
- A board looks the same upside down. Its truffles and counts have no symmetry.
- The truffles in the pictures of neighbors are made up, and say nothing about the answer.
- The key names the counts by letters, leaving out I and O. They're in the reading order of the cells'
  middles, so a triangle may come before a square that's to its left.
- The sheet is written before the key. If both would go to one file, even through standard output, it
  keeps the sheet, and that counts as a mistake in the options.
- The exit code is 2 for a mistake in the options, and 1 if a file can't be saved or the search gives up.
  If the sheet is printed to a pipe that has closed, it's 141, and the key isn't saved.
