# Notes

## Rules that must always hold
1. Every cell can be reached, and exactly one route joins the entrance to the exit, with holes too. The key marks that route.
2. The maze stays inside my outline, and no cell or wall lies in a hole.
3. A pencil fits through every passage, with 2.8 mm between the walls.
4. I'm told about the parts of my outline that were too narrow to use.
5. The grade comes from the finished maze's forks and dead ends. It counts every wrong turn that a child meets before the exit's cell, and nothing else.
6. I never get a maze that doesn't suit the age I chose. No cell, even past the exit, is farther from the route than the deepest dead end allowed for that age.
7. The arrow is at my start and the star at my finish, never swapped: within 30 mm, or in the same hole. If both are outside or in one hole, they're never each nearer the other's mark.
8. A marked door's path never cuts a second part of my picture, and its arrow or star stands on white. That holds for a path into a hole too, and across a path's whole width.
9. On a page saved with `--wall`, every wall has the thickness that I asked for.
10. The same outline, options and seed give the same pages.
11. A key is never left beside a puzzle that it doesn't solve.

## Other rules

### Outlines and pages
- Where an outline or a hole crosses itself, a part that it encloses twice is outside it. In a hole, such a part is tinted, and may hold another hole.
- A hole may have no width, as a line for a smile does. Cells keep clear of it all the same.
- A hole or a mark touches an edge if it's within a billionth of a millimeter on the page. A door's 30 mm has the same allowance for rounding, and so does "nearer" when doors are exchanged.
- The page is always upright, and the outline is never turned to fit it.
- The key's line is three tenths of the cell size, or narrower if it would come within 0.1 mm of a wall.
- If saving fails, the folder may hold a puzzle with no key.

### Cells and walls
- Only whole cells are used, and only their largest connected group. The rest of the outline is drawn as a tinted silhouette.
- Cells keep a tenth of their size from the edges of the outline and its holes, or more if a bolder wall would cover the edge's line.
- A maze that covers under half of what the age's smallest cells would is a last resort, for when no other cell size gives a suitable one that covers half. Those cells are the measure even if they're too small for the walls. There's no least number of cells.
- Rings around the finish's hole never shift to fit more cells. Their middle is the center of the box around the hole, though for a crescent that lies outside it.
- The pencil's room is measured anywhere across any cell, whichever of its sides are open. Cells are at least 5 mm, which leaves enough between the usual walls. `--wall` has to be in range as it's written, the rounded wall is the one that has to fit, and it's never thinned.
- Whether a wrong turn is nearer the exit is judged in whole millimeters, from a cell's center to the middle of the exit's door. A tie isn't nearer.

### Doors
- The seed never moves a door. The arrow and the star are clear of the walls, and 5 mm from the paper's edge. The way in never meets the way out, and each keeps off the drawn edge of every hole but its own. A path into a hole never leaves the outline.
- A door that has no mark is close to the outline, and needs a way past the whole maze. Its path may cut through other parts of the picture. With no marks at all, the entrance is the one nearer the top left.
- A marked door's round white space is at least 1 mm past the edge, and is sought in steps of half a millimeter, until the middle of the path would come back into the picture. Distances to its arrow or star are to the center of that space. The door may be wider than its hole or bay.
- A marked door's white strip stops short of a second part that's beside its middle. If the middle wouldn't be out of the picture by then, the door isn't usable. A gap is measured along the path.

### Narrow parts
- "Too narrow" means too narrow for the cells in use, which can be 20 mm, though a pencil needs less.
- The ragged fringe around the cells isn't reported, and nor is a part with less than a cell's length of outline. A stretch of outline shorter than a cell needn't be named, and nor need a hole that's less than that all round.
- A slit parts the shape however thin it is, so a narrow strip between two slits is reported.
- Tracings aren't smoothed. One whose jags are deeper than they're wide may have them reported as narrow parts, even if they're only 0.3 mm deep. Rings may have a square corner reported too.
- A narrow part beside a hole is placed, as "at the top", within the whole picture.
- The space among the holes is measured in straight lines, and a patch of it that's under half a cell across may be missed.

### Refusals
- A line that can't be read is refused first, then a bad outline, then a bad hole, and then an outline whose file is one of the two pages, so that it isn't saved over.
- If no cell size gives a maze, the refusal is that of the earliest size that got the furthest. A size needs room for two doors, then doors for the marks, then room for a pencil, and last a maze that suits the age. The start is tried before the finish, so a refusal may name one mark though only the other fails at every size.
