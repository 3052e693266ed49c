# Reviews

## 2027-01-07, at 9264226
One bug found. In the outlines below, `;` stands for a line break.

### Bug: a mark beside a bay gets no door, though there's room for one
- **Input:** a letter U, with the start on the inner edge of its left arm, run with `--age 8`:

      0 0; 50 0; 50 150; 120 150; 120 0; 170 0; 170 200; 0 200; start 50 60

- **Right answer:** a maze with its entrance at the mark, and the arrow in the bay. README.md says that the entrance is the usable door nearest the start. Cells come within 4 mm of this edge, and the bay is 70 mm wide and open to the outside, so a door there meets every rule for doors in README.md and NOTES.md. The program draws that very door if the right arm is taken away (`0 0; 50 0; 50 150; 170 150; 170 200; 0 200; start 50 60`).
- **What it did:** exited with 1, saying "no door within 30 mm of the start on line 9". It does so at every age, in square cells.
- **Also seen:**
  - With `start 50 20`, it gives no warning, and puts the arrow on top of the arm, 27 mm from the mark. Without the right arm, the arrow is beside the mark.
  - outlines/cat.txt with `start 99 112`, a corner on the cat's back, is refused at `--age 8`. There are about 19 mm of white between the back and the tail.
  - A letter C with the finish inside its curve is refused at `--age 8` in all three cell shapes: `0 0; 170 0; 170 70; 130 70; 130 40; 40 40; 40 160; 130 160; 130 130; 170 130; 170 200; 0 200; finish 70 40`.

### For the owner to decide
README.md or NOTES.md allows each of these, but they could hurt. "The square" is `0 0; 170 0; 170 170; 0 170`.
1. **Small holes can empty a third of the picture, with no report.** Give the square 100 holes of 2 by 2, like a strawberry's seeds, at x and y = 40, 50, … 130. At `--age 6`, the middle 100 by 100 mm has no cells, and no "Left out" line is printed. The outer 36 holes alone do the same. NOTES.md says that a small hole needn't be named, but rule 4 says that you're told what was too narrow. Should such a patch be reported?
2. **Two editions can have different mazes and the same small print.** outlines/cat.txt at `--age 8` has 139 cells on its route with `--wall 1`, and 94 with `--wall 2`. Both say "Ages 8-9 · square cells of 8 mm, seed 1", so one edition's key could be printed with the other's puzzle. This is an open question in NOTES.md.
3. **One wall may not do for the whole book.** outlines/cat.txt with `--age 12 --cells hex --wall 1.5` is refused for the pencil's sake. This is the other open question.
4. **Both marks in one corner can fail for every seed.** The square with `start 0 0; finish 0 0`, at `--age 4 --cells ring`, was refused for all of seeds 1 to 20, and for 3 of them in square cells. README.md says "now and then", and the refusal suggests another seed.
5. **Roomy parts can be reported as too narrow.** `0 0; 170 0; 170 134; 0 134` with `--age 6 --cells ring` reports all four corners. A plump shape traced in 100,000 points, with jags of 0.2 mm, got four such lines.
6. **An outline that's pasted twice** is refused as "too narrow everywhere", which doesn't point to the mistake.
7. **A title of 28 Ws** runs off both sides of the page, with no warning. "WOW MOM" four times over still fits.

### Tried, and found sound
- 33,000 runs on generated outlines with holes and marks, across ages, cell shapes, papers and walls. None panicked. A separate reader of the SVG checked the 20,930 that made pages: one route, the reported forks and depth, the temptation (except in rings), the wall's thickness, a pencil's room, bold walls off the edges and signs, the key's line, and each sign at its mark.
- 150 runs without `--wall` matched the build from before that option, byte for byte. In 150 more, `--cell-size 7 --wall 0.7` matched `--cell-size 7`.
- Odd and extreme values of `--wall`, `--cell-size` and `--seed`, titles with markup and control characters, and a mark at 1e308.
- An outline from a pipe, through a link, cut short in mid-line, or in a page's own place. Pages and folders that are links, a report that can't be written, and six runs at once into one folder, 20 times.
- Outlines traced in pixels. A million points took 8 to 20 s, or 38 s to refuse a mark, and 100,000 holes took 13 s, with four such runs at once.
