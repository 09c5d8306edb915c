# Notes

README.md explains the words that are used here, such as the kinds of step.

## Rules that must always hold
1. Every count is exact, under the meaning of neighbor that the sheet pictures.
2. No numbered cell holds a truffle.
3. What's printed on the sheet allows exactly one answer.
4. I can follow the key without guessing: each cell follows from the clues that its step names, and
   from cells with lower numbers. Each sentence is true when I get to it, and decides just the cells
   that bear its number.
5. The total is printed only if the counts alone allow another answer, and I need it only for the last step.
6. I get ahead by comparing overlapping neighborhoods, and not just by reading one count at a time.
7. Every board mixes squares, triangles and octagons, and cells that look as if they touch do touch.
8. The same options and seed always make the same pages.
9. Whatever a page tells me about solving is true if I take it at its word, on any puzzle.
10. No print on either page is under 6.5 points on A4.
11. The printed grade is true. If I know that grade's kinds of step, I can finish, with the total if it's
    given. If I know only the easier kinds, I get stuck with more than six cells open, in whatever order I work.
12. Every mark on the sheet's board agrees with the key, and a step is filled in whole or not at all.
13. The command on the key makes the same two pages again.
14. A head start never lets the total do the hard work. Say that I treat the total as one more count, which
    touches every cell, and know only the kinds of step that are easier than the grade's hardest, or only
    singles if there's no grade. From a head start's marks, I get stuck with more than six cells open, in
    whatever order I work. The head start stops short only where it must.

## Other rules

### The puzzle
- A board looks the same upside down. Its truffles and counts have no symmetry.
- The number of truffles is rounded down.
- The total's step is of no kind. It has no bearing on the grade, and isn't in the tally.
- Every grade works with every tiling, size and ending, and so does a head start.
- To fit its page, a gentle key has at most 72 steps, a tricky one 69 and a fiendish one 63. The search
  passes over a longer one.

### The sheet
- The truffles in the pictures of neighbors are made up, and say nothing about the answer. One uncounted
  truffle somewhere among them is enough.
- Under the rules, a fiendish sheet warns that some steps take three counts at once. Under that, a sheet
  with marks says "We've made a start for you. A cross marks an empty cell." A mark has no step number.

### The key
- The cells of one step share a number, and two steps never do, even if both are possible at once.
- The counts are named by letters, which go under them and leave out I and O. They're in the reading
  order of the cells' middles, so a triangle may come before a square that's to its left.
- A step names the side that gets the truffles first, as in "A needs 0 more than B.", "A needs 1 more than
  B and C." or "B and C need 1 more than A."
- The guide says when a comparison works, and that any other pair decides nothing, "unless one of the two
  has all its truffles or needs all its open cells".
- Only a key that uses the total mentions it. Its guide says that only one way to fill the last cells fits
  both the counts and what the total leaves. Only a fiendish key mentions the triple, and its guide teaches it.
- A graded key gives each comparison's kind in italics, and its guide says how the list marks them. The tally
  is above the list, has just the kinds that are used, and includes steps that begin with six cells open or fewer.
- With no grade, the list has three columns, or four smaller ones if it has more than 48 steps. With a grade,
  the guide is in smaller print, and the list has two columns, or three smaller ones if it has more than 32 steps.
- The command at the foot names the seed, tiling, size and ending, then any grade, and then any head start as
  it was asked for.

### Mistakes and failures
- The exit code is 2 for a mistake in the options, and 1 if a file can't be saved or the search gives up.
  If the sheet is printed to a pipe that has closed, it's 141, and the key isn't saved.
- The sheet is written before the key. Sending both to one file, even through standard output, counts as a
  mistake in the options.
- The message for a wrong `--grade` lists the three grades, and the one for a wrong `--head-start` names the
  option and its range.
