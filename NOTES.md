# Notes

## Open questions about the spec
None.

## Rules that must always hold
1. Every count is exact, under the meaning of neighbor that the sheet pictures.
2. No numbered cell holds a truffle.
3. What's printed on the sheet allows exactly one answer.
4. I can follow the key without guessing: each cell follows from the clues that its step names, and
   from cells with lower numbers. Each sentence is true when I get to it, and decides just the cells
   that bear its number.
5. The total is printed only if I need it, and I need it only for the last step.
6. I get ahead by comparing overlapping neighborhoods, and not just by reading one count at a time.
7. Every board mixes squares, triangles and octagons, and cells that look as if they touch do touch.
8. The same options and seed give the same board, counts, answer and order of steps as they always have.
   A command without `--grade` makes the same pages as it did before there were grades, and one without
   `--head-start` makes the same pages as it did before there were head starts. A sheet with no total keeps
   the marks that its head start has always had.
9. Whatever a page tells me about solving is true if I take it at its word, on any puzzle.
10. No print on either page is under 6.5 points on A4.
11. The printed grade is true. If I know that grade's kinds of step, I can finish, with the total if it's
    given. If I know only the easier kinds, I get stuck with more than six cells open, in whatever order I work.
12. Every mark on the sheet's board agrees with the key, and a step is filled in whole or not at all.
13. The command on the key makes the same two pages again.
14. A head start never lets the total do the hard work. Say that I treat the total as one more count, which
    touches every cell, and know only the kinds of step that are easier than the grade's hardest, or only
    singles if there's no grade. From a head start's marks, I get stuck with more than six cells open, in
    whatever order I work. The head start stops short only where it must.

## Other rules
- A puzzle ends on the total unless `--ending counts` is given.
- A puzzle needs the total if the counts alone allow another answer.
- The cells of one step share a number, and two steps never do, even if both are possible at once.
- One uncounted truffle somewhere in a sheet's pictures of neighbors is enough.
- The sheet's foot says just "Puzzle 7", where 7 is the seed, whether it was given or drawn. The command
  appears nowhere in the sheet's file. The key's foot says "Puzzle 7" too, and then the whole command.
- Three cells in ten hold a truffle, rounded down.
- No count decides anything by itself at the start, so there's never a 0.
- The total decides at most six cells. Each of them touches a count, and none could be decided without it.
- The key compares two counts only when no single count would help.
- The key's guide says when a comparison works: one count needs more than the other by exactly the number
  of open cells that only it touches, which may be none. Those cells then hold truffles, and the open
  cells that only the other touches are empty. A step names that count first, as in "A needs 0 more than B".
  Any other pair decides nothing, "unless one of the two has all its truffles or needs all its open cells".
- A key that uses the total says that only one way to fill the last cells fits both the counts and what
  the total leaves. Other keys don't mention the total.
- A board looks the same upside down. Its truffles and counts have no symmetry.
- The truffles in the pictures of neighbors are made up, and say nothing about the answer.
- The key names the counts by letters, which go under them and leave out I and O. They're in the reading
  order of the cells' middles, so a triangle may come before a square that's to its left.
- The key is one page, each label stays inside its cell, and nothing overlaps. With no grade, a list of
  more than 48 steps has four columns, in smaller print, to leave room for the board.
- The sheet is written before the key. If both would go to one file, even through standard output, it
  keeps the sheet, and that counts as a mistake in the options.
- The exit code is 2 for a mistake in the options, and 1 if a file can't be saved or the search gives up.
  If the sheet is printed to a pipe that has closed, it's 141, and the key isn't saved.

## Rules for grades
- `--grade` is `gentle`, `tricky` or `fiendish`. Any other value is a mistake, whose message lists the three.
- The kinds of step, easiest first:
  1. *Single:* one count has all its truffles, or needs all its open cells.
  2. *Nested:* a comparison where every open cell of one count also touches the other.
  3. *Crossing:* a comparison where each count has open cells of its own.
  4. *Triple:* two counts that share no open cell act as one, with their needs added and their open cells
     pooled. They're compared, either way round, with a third count that shares an open cell with each.
     The key says "A needs 1 more than B and C." or "B and C need 1 more than A."
- The hardest kind is nested in a gentle puzzle, crossing in a tricky one and triple in a fiendish one.
  At least three steps of that kind begin with more than six cells open. Others may come later, and they
  count in the tally.
- A graded key always takes the easiest kind that would decide a cell anywhere on the board.
- The total's step is of no kind. It has no bearing on the grade, and isn't in the tally.
- A puzzle never opens with a triple, but triples count toward the third of steps that are comparisons.
- Every grade works with every tiling, size and ending, in under ten seconds, on the board that the seed
  lays without a grade.
- Both pages show the grade above the title. A fiendish sheet warns that some steps take three counts at
  once. The key's command ends with the grade's option, unless a head start's follows it.
- A graded key's list names each comparison's kind in italics after its sentence, and its guide says so.
  Above the list is a tally of the kinds that it uses. Only a fiendish key mentions the triple, and its guide teaches it.
- A graded key's guide is in smaller print. Its list has two columns, or three smaller ones if it has more
  than 32 steps.
- To fit its page, a gentle key has at most 72 steps, a tricky one 69 and a fiendish one 63. The search
  passes over a longer one.

## Rules for a head start
- `--head-start` is a whole number from 1 to 10. Any other value is a mistake, whose message names the
  option and its range. It goes with any tiling, size, ending and grade, and doesn't change the puzzle.
- The sheet fills in the cells of the key's first steps, with a truffle or, in an empty cell, a small cross.
  Each mark stays inside its cell, and has no step number. The counts and any total include the truffles shown.
- Under the rules, and under any fiendish warning, the sheet says "We've made a start for you. A cross marks
  an empty cell."
- On a sheet with a total, a head start fills in as many of its steps as keep rule 14. For that rule, using the
  total alone is a single step, and comparing it with one count is a nested step.
- On a sheet with no total, it stops just before a graded key's last step of the hardest kind that begins with
  more than six cells open, or the last comparison of a key with no grade. One such step left is enough.
- If it stops short, the command says on standard error how many steps it filled in and why, and the exit code
  is still 0. If that's "after step 0", the sheet is the one without a head start.
- The key is the same as without a head start, but that its command ends with the option as it was asked for.
