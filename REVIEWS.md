# Reviews

## 2027-01-07, at 9264226
One bug found. In the outlines below, `;` stands for a line break.

### Bug: a mark beside a bay gets no door, though there's room for one
- **Input:** a letter U, with the start on the inner edge of its left arm, run with `--age 8`:

      0 0; 50 0; 50 150; 120 150; 120 0; 170 0; 170 200; 0 200; start 50 60

- **Right answer:** a maze with its entrance at the mark, and the arrow in the bay. README.md says that the entrance is the usable door nearest the start. Cells come within 4 mm of this edge, and the bay is 70 mm wide and open to the outside, so a door there meets every rule for doors in README.md and NOTES.md. The program draws that very door if the right arm is taken away (`0 0; 50 0; 50 150; 170 150; 170 200; 0 200; start 50 60`).
- **What it did:** exited with 1, saying "no door within 30 mm of the start on line 9". It does so at every age, in square cells.
- **Also seen:**
  - With `start 50 20`, it gives no warning, and puts the arrow on top of the arm, 27 mm from the mark. Without the right arm, the arrow is beside the mark.
  - outlines/cat.txt with `start 99 112`, a corner on the cat's back, is refused at `--age 8`. There are about 19 mm of white between the back and the tail.
  - A letter C with the finish inside its curve is refused at `--age 8` in all three cell shapes: `0 0; 170 0; 170 70; 130 70; 130 40; 40 40; 40 160; 130 160; 130 130; 170 130; 170 200; 0 200; finish 70 40`.

### For the owner to decide
README.md or NOTES.md allows each of these, but they could hurt. "The square" is `0 0; 170 0; 170 170; 0 170`.
1. **Small holes can empty a third of the picture, with no report.** Give the square 100 holes of 2 by 2, like a strawberry's seeds, at x and y = 40, 50, … 130. At `--age 6`, the middle 100 by 100 mm has no cells, and no "Left out" line is printed. The outer 36 holes alone do the same. NOTES.md says that a small hole needn't be named, but rule 4 says that you're told what was too narrow. Should such a patch be reported?
2. **Two editions can have different mazes and the same small print.** outlines/cat.txt at `--age 8` has 139 cells on its route with `--wall 1`, and 94 with `--wall 2`. Both say "Ages 8-9 · square cells of 8 mm, seed 1", so one edition's key could be printed with the other's puzzle. This is an open question in NOTES.md.
3. **One wall may not do for the whole book.** outlines/cat.txt with `--age 12 --cells hex --wall 1.5` is refused for the pencil's sake. This is the other open question.
4. **Both marks in one corner can fail for every seed.** The square with `start 0 0; finish 0 0`, at `--age 4 --cells ring`, was refused for all of seeds 1 to 20, and for 3 of them in square cells. README.md says "now and then", and the refusal suggests another seed.
5. **Roomy parts can be reported as too narrow.** `0 0; 170 0; 170 134; 0 134` with `--age 6 --cells ring` reports all four corners. A plump shape traced in 100,000 points, with jags of 0.2 mm, got four such lines.
6. **An outline that's pasted twice** is refused as "too narrow everywhere", which doesn't point to the mistake.
7. **A title of 28 Ws** runs off both sides of the page, with no warning. "WOW MOM" four times over still fits.

### Tried, and found sound
- 33,000 runs on generated outlines with holes and marks, across ages, cell shapes, papers and walls. None panicked. A separate reader of the SVG checked the 20,930 that made pages: one route, the reported forks and depth, the temptation (except in rings), the wall's thickness, a pencil's room, bold walls off the edges and signs, the key's line, and each sign at its mark.
- 150 runs without `--wall` matched the build from before that option, byte for byte. In 150 more, `--cell-size 7 --wall 0.7` matched `--cell-size 7`.
- Odd and extreme values of `--wall`, `--cell-size` and `--seed`, titles with markup and control characters, and a mark at 1e308.
- An outline from a pipe, through a link, cut short in mid-line, or in a page's own place. Pages and folders that are links, a report that can't be written, and six runs at once into one folder, 20 times.
- Outlines traced in pixels. A million points took 8 to 20 s, or 38 s to refuse a mark, and 100,000 holes took 13 s, with four such runs at once.

## 2027-01-07, second review, at a274c23
This looked where the review above didn't. One small bug found, and the bug above is still there. As before, `;` stands for a line break.

### Bug: refusing a mark in a finely traced hole takes minutes
- **Input:** a square with the finish in a C-shaped moat that's 8 mm wide and has a million points, run with `--age 4 --cells hex`:

      awk 'BEGIN { print "0 0\n170 0\n170 170\n0 170\nfinish 39 85\nhole"; n = 500000
        for (i = 0; i < 2 * n; i++) { r = i < n ? 50 : 42; a = 0.5 + 5.28 * (i < n ? i : 2 * n - i) / n
          printf "%.5f %.5f\n", 85 + r * cos(a), 85 + r * sin(a) } }' > moat.txt

- **Right answer:** "no room for a door at the finish on line 5", within seconds. README.md says that an outline of a million points takes about 20. Without its `finish` line, this file gets a maze in 18 s.
- **What it did:** gave that refusal after 257 s, with nothing else running, and printed nothing meanwhile.
- **Also seen:** a face with the finish in a thin smile of a million points took 89 s to refuse. It takes a very fine tracing to hurt: the moat takes 13 s in 100,000 points, and 0.2 s in 1,000.

### For the owner to decide
1. **The arrow can be at the finish, and the star at the start, with no warning.** Add `start 112 149; finish 101 154` to outlines/cat.txt, and run it with `--age 12 --cells ring`. The arrow is 7 mm from the finish and 18 from the start. The star is 7 mm from the start and 21 from the finish. Exchanging the two marks gives the same pages, byte for byte.
   - Rule 11 says "never swapped". But both signs are within its 30 mm, and your ticket gives the start first pick of the doors, so I haven't called this a bug. Should the two doors be exchanged when that brings each sign nearer its own mark?
   - With marks 10 to 35 mm apart, each sign was nearer the other's mark on 40 of 15,014 pages. With both marks in one hole, it was 68 of 2,997. I didn't see it with marks over 19 mm apart.
2. **A door's path can cut a piece off the picture.** outlines/cat.txt with `start 114 98`, at `--age 8 --cells ring`, has a white band through the tail, whose tip floats free. The arrow is beyond the tail, some 40 mm from its door. The rules keep a path off holes, but not off other parts of the outline.
3. **A refusal blames the mark when a neck is at fault.** Take two rooms joined by a 6 mm neck, with a mark in each: `0 0; 75 0; 75 47; 90 47; 90 0; 170 0; 170 100; 90 100; 90 53; 75 53; 75 100; 0 100; start 0 20; finish 170 80`. At `--age 6`, it says only "no door within 30 mm of the finish". Nothing says that the finish's whole room was left out, so the editor would move the mark, and not widen the neck.
4. **A page can be too large to open.** Every point of the outline is drawn, so a circle of a million points gives a 13 MB page. The SVG library librsvg refuses it with an XML parse error at 10 MB, in its default settings. With 100,000 points, it opens.
5. **With very large cells, the key's line hides the signs.** On `0 0; 170 0; 170 170; 0 170` with `--age 4 --cell-size 40`, it covers the arrow's head and half of the star.
6. **An accent in a comment can refuse a whole outline.** A file with `# Kätzchen` that's saved as Windows-1252 gets "it isn't UTF-8 text", and so does any file in UTF-16. README.md doesn't mention the encoding.

### Tried, and found sound
- 19 everyday shapes with no marks, such as a heart, a tree and an hourglass, at every age, in every cell shape, with three seeds. All 855 got a maze.
- 29,000 runs with marks on such shapes' edges, or both in one hole. Apart from the bay bug, the refusals that I read were for marks close together, at a sharp tip or notch, or on a part without cells, or for a slim shape.
- 8,000 runs with holes, marks and cell sizes up to 33 mm matched the build from before `--wall`, byte for byte, refusals too.
- The temptation in rings, which the review above left out. A separate reader of the SVG agreed on all 1,845 pages: exactly on 1,685, and within the page's rounding on the rest.
- Tabs, comments that say "hole" or "start", two shapes in one file, a pentagram, points sorted into scan order, sizes down to 5e-324, and a key given as the outline.
- Saving over pages that have hard links, and into a folder whose pages link to another folder's, which is refused. The other folder's pair stayed whole both times.
- A snowflake of 786,000 points took 12 s. A circle of a million, with 0.1 mm of noise, took 68 s, with four runs at once.
