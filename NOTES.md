# Notes

## Open questions
- May a marked door's path run through the root of a tail? It never leaves the picture there, so it cuts no second part, and for now it may. But a root that's narrower than the door is cut through, and the tail comes loose.

## Rules that must always hold
1. Exactly one route joins the entrance to the exit, with holes too, and the key marks that route.
2. Every cell can be reached, with holes too.
3. The maze stays inside my outline, and a pencil fits through every passage.
4. I'm told about the parts of my outline that were too narrow to use.
5. The grade comes from the finished maze's forks and dead ends, and I never get a maze that doesn't suit the age I chose.
6. The same outline, options and seed give the same pages.
7. A key is never left beside a puzzle that it doesn't solve.
8. The grade counts every wrong turn that a child meets before the exit's cell, and nothing else.
9. No cell of a saved maze, even past the exit, is farther from the route than the deepest dead end allowed for its age.
10. No cell or wall lies in a hole.
11. The arrow is at my start and the star at my finish, never swapped: within 30 mm, or in the same hole. If both are outside or in one hole, they're never each nearer the other's mark.
12. On a page saved with `--wall`, every wall has the thickness that I asked for.
13. With no marks and no `--wall`, I get exactly the pages that I always have.
14. A marked door's path never cuts a second part of my picture, and its arrow or star stands on white.

## Other rules
- The figures for each age are those in README.md's table.
- When no maze suits the age, nothing is saved, and the refusal says what the best try measured.
- Only whole cells are used, and only their largest connected group. The rest of the outline is drawn as a tinted silhouette.
- A maze that covers under half of what the age's smallest cells would is a last resort, for when no other cell size gives a suitable one that covers half. Those cells are the measure even if they're too small for the walls. There's no least number of cells.
- "Too narrow" means too narrow for the cells in use, which can be 20 mm, though a pencil needs less.
- A pencil needs 2.8 mm between the walls of the tightest passage. Cells are at least 5 mm, which leaves that much between the usual walls, a tenth of the cell size.
- A cell size is passed over if the walls would leave less than 2.8 mm anywhere across any cell, whichever of its sides are open. Walls are never thinned to fit, and if no size is left, the run is refused.
- Editions with different walls may have different mazes.
- `--wall` has to be from 0.2 to 3 as it's written. It's then rounded to a hundredth, and the rounded wall is the one that has to fit.
- Cells keep a tenth of their size from the edges of the outline and its holes, or more if a bolder wall would cover the edge's line.
- At one cell size, a wall that's thinner than usual gives the same maze and report as the usual one.
- The key's line is three tenths of the cell size, or narrower if it would come within 0.1 mm of a wall.
- The ragged fringe around the cells isn't reported as left out, and nor is a part with less than a cell's length of outline. A stretch of outline shorter than a cell needn't be named, and nor need a hole that's less than that all round.
- The space among the holes is measured in straight lines, and a patch of it that's under half a cell across may be missed.
- A slit parts the shape however thin it is, so a narrow strip between two slits is reported.
- Tracings aren't smoothed. One whose jags are deeper than they're wide may have them reported as narrow parts, even if they're only 0.3 mm deep. Rings may have a square corner reported too.
- Where an outline or a hole crosses itself, a part that it encloses twice is outside it. In a hole, such a part is tinted, and may hold another hole.
- A hole may have no width, as a line for a smile does. Cells keep clear of it all the same.
- A hole or a mark touches an edge if it's within a billionth of a millimeter on the page. A door's 30 mm has the same allowance for rounding.
- A line that can't be read is refused first, then a bad outline, and then a bad hole.
- A narrow part beside a hole is placed, as "at the top", within the whole picture.
- The page is always upright, and the outline is never turned to fit it.
- The seed never moves a door. Doors have room for the arrow and the star clear of the walls, and their paths, arrow and star never meet.
- For an exchange of the doors, a sign's center is that of its round space, and nearer means by over a billionth of a millimeter.
- A door that has no mark is far from the other, and close to the outline. With no marks at all, the entrance is the one nearer the top left.
- A door's path, and its arrow or star, keep off the drawn edge of every hole but its own. A path into a hole never leaves the outline.
- A marked door's arrow or star needs a round white space 11 mm across, straight ahead of the door and at least 1 mm past the edge. It takes the first such place, in steps of half a millimeter, before the middle of the path would come back into the picture. The door may be wider than the hole or the bay.
- Rule 14 holds for a path into a hole too, and across a path's whole width. The white strip stops short of a second part that's beside its middle. If the middle wouldn't be out of the picture by then, the door isn't usable. A gap is measured along the path.
- A door that has no mark needs a way past the whole maze, and its path may cut through other parts of the picture.
- Rings around the finish's hole never shift to fit more cells.
- A hole's middle is the center of the box around it, though for a crescent that lies outside the hole.
- If any cell size has doors for the marks, a refusal isn't about a mark. It's about the walls if they're too thick for every such size, and otherwise about the age.
- A refusal names the mark that failed at the earliest cell size tried, and the start if both did, even if only the other fails at every size.
- If holes block every way outside for a door that has no mark, the refusal is "too narrow everywhere".
- The arrow and the star stay 5 mm from the paper's edge.
- Whether a wrong turn is nearer the exit is judged in whole millimeters, from a cell's center to the middle of the exit's door. A tie isn't nearer.
- An outline whose file is one of the two pages is refused, so that it isn't saved over.
- If saving fails, the folder may hold a puzzle with no key.
