# Count the Buried Truffles

Makes pencil puzzles in which each number counts the truffles in the neighboring cells, on boards
that mix squares, triangles and octagons. Cells are neighbors if they share a side or a corner.

Each puzzle has two A4 pages, in SVG. The **sheet** has the board, the rules and pictures of what a
neighbor is. The **key** numbers the cells in the order they can be decided, and gives the reason for
each step, with a guide to the method. A puzzle opens with a comparison of two overlapping counts, and
at least a third of its steps are comparisons. By default, its last few cells need the total.

## Running it

    stet release -o out/truffles

    out/truffles > sheet.svg
    out/truffles --seed 7 --tiling rosette --size small --out sheet.svg --key key.svg
    out/truffles --tiling meadow --size large --ending counts --out sheet.svg --key key.svg
    out/truffles --grade fiendish --out sheet.svg --key key.svg
    out/truffles --grade gentle --head-start 3 --out sheet.svg --key key.svg

| Option | |
|-|-|
| `-o`, `--out FILE` | Saves the sheet, which is otherwise printed. |
| `-k`, `--key FILE` | Saves the key too, in another file. |
| `--seed N` | From 0 to 4294967295, and random by default. The foot of each page gives it, as in "Puzzle 7". The key's also has the command that makes the puzzle again. |
| `--tiling` | `rosette` rings each octagon with squares and triangles. `quilt` cuts up some octagons of a tiled floor. `meadow` scatters octagons over a grid. The last two differ with the seed, which also picks the tiling by default. |
| `--size` | `small` (about 65 cells), `medium` (about 115, the default) or `large` (150 to 210, which can take a few seconds). |
| `--ending` | `total` (the default), or `counts` for a puzzle that doesn't need the total and doesn't print it. |
| `--grade` | `gentle`, `tricky` or `fiendish`, as below. Without it, a puzzle has no grade, and may need any comparison of two counts. |
| `--head-start N` | From 1 to 10. Fills in the key's first N steps on the sheet, as below. |

If both pages would go to one file, the command keeps the sheet and reports the mistake. But it can't
see where a pipe leads, so `truffles -k a.svg | tee a.svg` can't be detected, and loses the sheet.

## Grades

There are four kinds of step. Easiest first:

| Kind | | It's the hardest in |
|-|-|-|
| single | One count has all its truffles, or needs all its open cells. | |
| nested | A comparison where every open cell of one count also touches the other. | `gentle` |
| crossing | A comparison where each count has open cells of its own. | `tricky` |
| triple | Two counts that share no open cell act as one, and are compared with a third that shares an open cell with each. | `fiendish` |

Both pages show the grade above the title. The key names each comparison's kind after its sentence,
and has a tally of the kinds. A seed lays the same board at every grade, with different truffles and counts.

**Use each seed once.** A seed's puzzle with no grade may repeat one of its graded puzzles, as
`--seed 294 --tiling rosette --size small` does with `--grade tricky`.

## A head start

With `--head-start N`, the sheet shows the cells that the key's first N steps decide: a truffle, or a
cross in an empty cell. The puzzle is the same, so the counts and any total include the truffles shown.
The key is the same too, and its command ends with the option.

A head start never does all of the hard work. If N steps would make the grade untrue, or leave a puzzle
with no grade needing no comparison, it stops at the last step that doesn't. Both pages are still made,
the exit code is 0, and standard error says so:

    truffles: --head-start stopped after step 3, or the puzzle would no longer be fiendish

That's most likely on a small board that's tricky or fiendish. Another seed or a larger size may take all N.
If it can't fill in even one step, it says "after step 0", and the sheet is the one without a head start.

On a sheet with a total, that allows for a reader who treats the total as one more count, which touches
every cell. They may use it alone, which is a single step, or compare it with one count, which is a nested
step. With only the kinds that are easier than the grade's hardest, or only singles if there's no grade,
they have to get stuck with more than six cells open.

**That's the limit: a reader who weighs the total against several counts at once may still find a short cut.**

## What's proved, and what's tested

A cell is *open* until it's decided, and a count *needs* the truffles that it still lacks.

The search for a puzzle isn't proved. Its result goes through an audit (src/audit.stet) on every run,
and nothing is printed if that fails. It's **proved** that in any puzzle that passes the audit:

- Every count is exact, any total is right, and no numbered cell holds a truffle.
- The clues allow exactly one answer.
- The key decides every cell, and each step follows from the earlier steps and the counts that it
  names. Only the last step may use the total, together with any of the counts.
- Each step's reason is true when the reader gets to it, and the step has just the cells that the
  reason decides. A count that has all its truffles empties its open neighbors, and one that needs
  them all fills them. A comparison fills the open cells that only one count touches, and
  empties those that only the other touches, when the first needs just that many more truffles. A triple
  does the same with two counts on one side, which share no open cell, though each shares one with the third.
- Two counts are compared only if they share an open cell, and only when no single count would decide a cell.
- The total is given just when the last step uses it. That step has six cells at most, and the counts
  alone would leave each of them in doubt.
- If it has a grade, its key finishes with just that grade's kinds of step, and the total if it's given.
  Each step but the total's is of the easiest kind that would decide a cell anywhere on the board. At least
  three are of the grade's hardest kind, and begin with more than six cells open.
- If it has a grade, a reader who takes only steps of the easier kinds, and doesn't use the total, gets
  stuck with more than six cells open, in whatever order they work (src/any_order.stet).

It's also proved that the key works out correctly what each count needs, and what the total leaves.
Turning those numbers into a sentence, such as "A needs 2 more than B", is only tested.

Of a head start, it's proved that:

- The marks that the sheet is drawn from agree with the key, and fill just its first steps, each one whole.
- On a sheet with a total, if it fills in anything, the reader described under "A head start" gets stuck with
  more than six cells open, in whatever order they work (src/shortcuts.stet). It stops short only if every
  longer start, up to N, would let that reader get down to six.
- On a sheet with no total, a reader who takes only steps of the easier kinds still gets stuck with more than
  six cells open. With no grade, a reader who takes one count at a time can't finish, though they may get down
  to the last few cells.
- With no total, it stops short only to leave the reader a hard step. With a grade, that's a step of the hardest
  kind that begins with more than six cells open. With no grade, it's any comparison.

Only a head start allows for a reader who uses the total early. Nothing checks that of a sheet with no marks.

The search **checks on every run** that a puzzle opens with a comparison of two counts, that at least a
third of its steps are comparisons or triples, that no count is 0, that it ends as `--ending` asked, that
each of the total's cells touches a count, and that a graded key has no more steps than its page is laid
out for. It's proved that both pages are drawn from one puzzle, which has passed those checks and the
audit, at the grade that the search was asked for.

The proofs take two cells to be neighbors if they have a corner in common, and they stop short of the
SVG. These are **only tested**:

- That a common corner is the same as touching on the page, and that boards have all three shapes
  and no gaps.
- That the pages show the audited puzzle, with the right letters and sentences. For that, a test reader
  (src/reader.tests) is given just the two pages, and solves the sheet by taking the key at its word.
- That the key's guide is true. The test reader tries its rule on every pair of counts at every step,
  and on generated pairs, against what the two counts really decide. The rule for a triple is tried
  on generated triples.
- That the pages print the audited grade, and the right kinds and tally. The test reader works those out
  for itself.
- That the sheet shows a head start's marks, each inside its cell, with the line that explains them, and that
  the command says when it stops short. The test reader works out how many steps there should be for the N given,
  with any total as one more count.
- That a head start changes no count and nothing on the key but its command, which makes both pages again.
- That the pictures of neighbors are right.
- That no print is under 6.5 points on A4, each label stays inside its cell, and no text overlaps. The
  key's layout is tried with every number of steps that a board or a grade allows. Text widths are estimated, and
  not measured in a real font.
- That the sheet has no command, and that a recipe makes the same puzzle from one version to the next.
  Three pairs of pages with no grade are held to the bytes that they had before there were grades, and
  three graded pairs to those that they had before there were head starts. Four pairs with a head start and
  no total are held to their bytes too.
- That a key with no grade has no triple, and that a grade doesn't change a seed's board.
- That the options are obeyed, and that the key never goes to the sheet's file, except through a pipe.
- That the search finds a puzzle at all, and that the audit accepts it. A graded one has ten seconds.
- That three cells in ten hold a truffle.
