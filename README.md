# Count the Buried Truffles

`truffles` makes pencil puzzles for a puzzle editor to print. Truffles are buried on a board that mixes
squares, triangles and octagons, and each number on the board counts the truffles in the neighboring
cells. Two cells are neighbors if they share a side or a corner. The reader finds all the truffles by
comparing counts that overlap, and never has to guess.

Each puzzle has two A4 pages, in SVG. The **sheet** is for the reader, and has the board, the rules and
pictures of what a neighbor is. The **key** numbers the cells in the order they can be decided, gives the
reason for each step, and has a guide to the method.

## Making a sheet and its key

From the top of the project, build the program and then run it:

    stet release -o out/truffles
    out/truffles --seed 7 --tiling rosette --size small --out sheet.svg --key key.svg

The second command prints nothing, and saves two files that you can open in a browser. sheet.svg has a
board of 57 cells, of which 19 show a count, and says that 17 truffles are buried in all. key.svg solves
it in 18 steps, from "B needs 0 more than A." to "The total leaves 4 for these 5 cells."

The foot of the sheet says just "Puzzle 7", after the seed. The foot of the key also has the command that
makes both pages again. That command appears nowhere in the sheet's file.

You can leave out any option. With none, the program prints the sheet of a random puzzle.

| Option | What it does |
|-|-|
| `-o`, `--out FILE` | It saves the sheet, which is otherwise printed. |
| `-k`, `--key FILE` | It saves the key too, in another file. |
| `--seed N` | It chooses the puzzle. N is from 0 to 4294967295, and is random by default. |
| `--tiling` | `rosette` rings each octagon with squares and triangles, `quilt` cuts up some octagons of a tiled floor, and `meadow` scatters octagons over a grid. The last two differ with the seed, which also picks the tiling by default. |
| `--size` | A `small` board has about 65 cells, and a `medium` one, which is the default, has about 115. A `large` one has 150 to 210, and can take a few seconds. |
| `--ending` | With `total`, which is the default, the last few cells need the total number of truffles. With `counts`, the puzzle doesn't need the total and doesn't print it. |
| `--grade` | It makes the puzzle `gentle`, `tricky` or `fiendish`. Without it, a puzzle has no grade, and may need any comparison of two counts. |
| `--head-start N` | It fills in the key's first N steps on the sheet. N is from 1 to 10. |

**Use each seed once.** A seed's puzzle with no grade may repeat one of its graded puzzles, as
`--seed 294 --tiling rosette --size small` does with `--grade tricky`.

**Send the pages to different files.** If both would go to one file, the command keeps the sheet and
reports the mistake. But it can't see where a pipe leads, so `truffles -k a.svg | tee a.svg` loses the
sheet with no warning.

## Steps and grades

A cell is *open* until it's decided, and a count *needs* the truffles that it still lacks. Comparing two
counts works when one needs more than the other by exactly the number of open cells that only it touches.
Those cells then hold truffles, and the open cells that only the other touches are empty.

There are four kinds of step, shown here with the easiest first. A grade names the hardest that a puzzle needs.

| Kind | What the reader does | It's the hardest in |
|-|-|-|
| single | They use one count that has all its truffles, or that needs all its open cells. | |
| nested | They compare two counts, where every open cell of one also touches the other. | `gentle` |
| crossing | They compare two counts that each have open cells of their own. | `tricky` |
| triple | They add up two counts that share no open cell, and compare them, either way round, with a third that shares an open cell with each. | `fiendish` |

Both pages show the grade above the title. The key names each comparison's kind after its sentence, and
has a tally of the kinds. A seed lays the same board at every grade, with different truffles and counts.

## A head start

A head start helps a reader into a puzzle. With `--head-start N`, the sheet shows the cells that the key's
first N steps decide, each with a truffle or, if it's empty, a cross. The puzzle is the same, so the counts
and any total include the truffles shown. The key is the same too, and its command ends with the option.

A head start never does all of the hard work. If N steps would make the grade untrue, or leave a puzzle
with no grade needing no comparison, it stops at the last step that doesn't. Both pages are still made,
the exit code is 0, and standard error says so:

    $ out/truffles --seed 89 --tiling rosette --size small --grade fiendish --head-start 10 --out sheet.svg
    truffles: --head-start stopped after step 3, or the puzzle would no longer be fiendish

That's most likely on a small board that's tricky or fiendish, and another seed or a larger size may take
all N. If it can't fill in even one step, it says "after step 0", and the sheet is the one without a head start.

Where it stops depends on whether the sheet has a total:

- **With no total,** it leaves the reader one of the key's hard steps. With a grade, that's a step of the
  hardest kind that begins with more than six cells open. With no grade, it's any comparison.
- **With a total,** it allows for a reader who treats the total as one more count, which touches every cell.
  They may use it alone, which is a single step, or compare it with one count, which is a nested step. With
  only the kinds that are easier than the grade's hardest, or only singles if there's no grade, they have to
  get stuck with more than six cells open.

**A reader who weighs the total against several counts at once may still find a short cut.** And only a head
start allows for a reader who uses the total early. Nothing checks that of a sheet with no marks.

## What's proved, and what's only tested

The search for a puzzle isn't proved. Instead, its result goes through an audit on every run, and nothing is
printed if that fails. It's proved that both pages are drawn from one puzzle, which has passed the audit at the
grade that the search was asked for, and that all of these are true of any such puzzle:

- **The clues are right.** Every count is exact, any total is right, and no numbered cell holds a truffle.
  The clues allow exactly one answer.
- **The key never guesses.** It decides every cell, and each step follows from the earlier steps and the
  counts that it names. Each reason is true when the reader gets to it, and the step has just the cells that
  the reason decides. Two counts are compared only if they share an open cell, and only when no single count
  would decide a cell. The key works out correctly what each count needs, and what the total leaves.
- **The total is given only when it's needed.** Just the last step uses it, together with any of the counts.
  That step has six cells at most, and the counts alone would leave each of them in doubt.
- **The grade is true.** Apart from the total's step, the key uses just that grade's kinds, and always takes
  the easiest kind that would decide a cell anywhere on the board. At least three steps are of the hardest
  kind, and begin with more than six cells open. A reader who knows only the easier kinds, and doesn't use
  the total, gets stuck with more than six cells open, in whatever order they work.
- **A head start is fair.** The marks that the sheet is drawn from agree with the key, and fill just its first
  steps, each one whole. It stops short only where the two rules above say that it must. If it fills in
  anything, a reader who knows only the easier kinds, and treats any total as one more count, still gets stuck
  with more than six cells open, in whatever order they work. The exception is a sheet with no total and no
  grade, where a reader who takes one count at a time can't finish, but may get down to the last few cells.

The search also **checks on every run** that a puzzle is worth printing. No count is 0, or decides anything by
itself at the start. The puzzle opens with a comparison of two counts, and at least a third of its steps are
comparisons or triples. It ends as `--ending` asked, each of the total's cells touches a count, and a graded key
has no more steps than its page has room for.

The proofs take two cells to be neighbors if they have a corner in common, and they stop short of the SVG.
The rest is **only tested**:

- **The boards are sound.** A common corner is the same as touching on the page. Each board has all three
  shapes and no gaps, and three cells in ten hold a truffle.
- **The pages tell the truth.** A test reader is given just the two pages, and solves the sheet by taking the
  key at its word. It checks the letters, sentences, grade, kinds and tally, and a head start's marks and
  length. It tries the guide's rule on every pair of counts at every step, and on generated pairs and triples.
  Other tests check the pictures of neighbors.
- **The pages can be read.** No print is under 6.5 points on A4, each label and mark stays inside its cell,
  and no text overlaps, with any number of steps that a board or a grade allows. Text widths are estimated,
  and not measured in a real font.
- **The command does as this page says.** It obeys its options, says when a head start stops short, and never
  sends the key to the sheet's file, except through a pipe. The sheet has no command, and a key with no grade
  has no triple. A grade doesn't change a seed's board, and a head start doesn't change its puzzle.
- **A puzzle can be made again.** The key's command makes the same two pages, and ten pairs of pages are held
  to the same bytes from one version to the next.
- **The search succeeds.** It finds a puzzle that the audit accepts, and a graded one takes under ten seconds.

## Working on the program

NOTES.md has the rules that a change must keep. To check a change, run `stet prove --thorough` and then
`stet test --thorough --scripts`.

| In src/ | What it holds |
|-|-|
| main.stet | It reads the options and saves the pages. |
| tilings.stet, maker.stet, solver.stet | They lay a board and search for a puzzle on it. |
| audit.stet | It lists all that a `Puzzle` promises, and runs the checks in audit/. |
| head_start.stet, shortcuts.stet | They decide how many steps to fill in. |
| sheet.stet, legend.stet, key_*.stet | They draw the two pages. |
| rules/ | It defines the terms that the claims use. Start with reading.stet, which describes a reader's work. |
| proofs/ | It has every lemma, in a file for each argument. |
| reader.tests, lessons.tests, proofreader.tests | They judge the pages from what page_scanner.tests reads in the SVG. |

The functions in rules/ and the test reader repeat some of what the program does. Never merge them with the
code that they check, or one slip would change both.
