# Reviews

## 2027-01-09, a second look, at 0274521

No new bug. The head start's bug in the review below is still there, since no code has changed.

### For the owner to decide

These are in addition to the three questions below.

1. **May a seed's tricky puzzle be the very one that it makes with no grade?** These two sheets differ
   only by the word "Tricky", so an editor who ran both would print one puzzle twice:

       truffles --seed 294 --tiling rosette --size small
       truffles --seed 294 --tiling rosette --size small --grade tricky

   That happened in 19 of 10,874 pairs of small rosettes (seeds 0 to 5436, with each ending). In 13 more,
   the puzzle with no grade had the truffles of the gentle or tricky one, with other counts. README.md
   says that a seed has "different truffles and counts" at every grade. No two of the three grades ever
   shared an answer, and the grade is true, so I don't call it a bug. Using each seed once avoids it.
2. **Should the pages fit US Letter paper?** Chromium prints a sheet on one page of A4, but splits a sheet
   or a key over two pages of Letter. README.md promises only A4.

### What I tried

The last review ran mostly small boards, and measured lines of text. So I tried these:

- 5,442 medium and large puzzles, over every tiling, ending, grade and head start, with seeds from the
  whole range. The slowest took 4.2 seconds, with four running at once, and the search never gave up.
- A new checker read back both pages of those, and of 12,000 small ones, and took neighbors from the
  drawn outlines. Every count, total, sentence and mark was right, and no print was under 6.5 points.
  The longest keys had 72 steps if gentle, 68 if tricky, 63 if fiendish and 67 with no grade.
- The labels in those medium and large boards' triangles and squares, by their ink in Chromium, with
  Liberation Sans for Helvetica. In 18,517 placings, none touches its cell's outline.
- The pictures of neighbors for 360,000 quilts and meadows, from a caller of my own. Each sheet's have
  an uncounted truffle, captions that match the shaded cells, and counts that are large enough.
- One seed at every grade and ending, to compare the answers, which found the first question above.
- Saving to a named pipe, to `>(cmd)`, to a folder, through a linked folder and through a loop of links.
  A save that a limit on file size cut short left the old sheet whole, and a private key file stayed
  private. Closed standard streams, another locale and a single core changed no page. 200 runs at once
  drew 200 different seeds.

## 2027-01-09, at 66c648f

One small bug, in the head start. No wrong count, answer, sentence or mark, no panic and no slow run.

### Bug: a head start can leave a puzzle with no grade needing no comparison

    truffles --seed 31 --tiling rosette --size small --head-start 10 -o sheet.svg -k key.svg

- **The right answer** is to stop short and say so. README.md says that a head start "never does all
  of the hard work", and stops if it would "leave a puzzle with no grade needing no comparison". That's
  also rule 6 in NOTES.md, though the narrower line there, about the key's last comparison, is kept.
- **What it did:** it filled in all ten steps, said nothing and exited with 0. The sheet has just six
  open cells, and shows 16 of the 17 truffles. Only one of those cells touches both E and F (the key's
  letters), which each lack a truffle, so the last one is there. That's the total's step, as the key's
  guide teaches it. The reader never needs step 11, "N needs 0 more than L".
- With `--seed 50`, it says that it "stopped after step 9, or the puzzle would no longer need a
  comparison". But that sheet has five open cells, which the total's step settles too.
- **How often:** with `--size small --head-start 10`, seeds 0 to 2999 and each tiling, single counts alone
  get 254 of the 9,000 sheets down to six open cells or fewer, which the total's step then settles.
  Of those, 176 are rosettes.

### For the owner to decide

1. **Should a grade allow for a reader who uses the total early?** With a head start, the total can get
   a reader around the one hard step that's left. In `--seed 30 --tiling rosette --size small --grade tricky
   --head-start 10`, four singles leave eight cells open. The total then leaves 3 and A needs 3, so the
   cells that A doesn't touch are empty, and singles finish it with no crossing step. Rule 11 holds as
   written, since the total is of no kind. On small boards with a total and N = 10, that worked on 25 of
   468 tricky sheets and 10 of 483 fiendish ones (as with seed 596). Without a head start, it worked on
   none of 843.
2. **Is a short head start acceptable?** This is the open question in NOTES.md. The ticket asks for N
   steps, but `--seed 578 --tiling meadow --size small --grade tricky --head-start 10` fills in two. Only
   standard error says so, since the exit code is 0 and the key's command says 10. On small boards with
   N = 10, it stopped short on 43% of fiendish sheets, 25% of tricky, 5% of gentle and 8% with no grade.
3. `truffles -k a.svg | tee a.svg` loses the sheet with no warning, as README.md says. The command on
   the key makes it again.

### What I tried

- 22,000 runs over every tiling, size, ending, grade and head start, about 20,000 of them small. A
  checker of my own read just the two pages, and took neighbors from the drawn outlines. It checked the
  counts, the total, each sentence, the kinds, the tally, the marks, the pictures of neighbors, the size of
  print and the key's command. It also solved each sheet with only the easier kinds, and always got stuck.
- The ticket's four boards have the truffles and crosses that it lists.
- On 400 recipes, the pages are byte for byte those of the program before head starts, and with no grade,
  before grades. A head start changed only the key's command.
- 1,500 large fiendish rosettes, the slowest kind. None took two seconds, and the search never gave up.
- 256 pages measured in Chromium, with the longest keys among them. No line of text overlaps another, the
  board or the page's edge. The fonts were DejaVu Serif and Liberation Sans, as there's no Georgia here.
- Odd values of `--head-start` and `--seed`. One file for both pages by a hard link, a dangling link and
  a descriptor. A missing folder, a full or closed output, odd file names, and six runs saving at once.
