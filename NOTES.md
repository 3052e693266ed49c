# Notes

## Open questions
None.

## Rules that must always hold
1. Exactly one route joins the entrance to the exit, and the key marks that route.
2. Every cell can be reached.
3. The maze stays inside my outline, and a pencil fits through every passage.
4. I'm told about the parts of my outline that were too narrow to use.
5. The grade comes from the finished maze's forks and dead ends, and I never get a maze that doesn't suit the age I chose.
6. The same outline, options and seed give the same pages.
7. A key is never left beside a puzzle that it doesn't solve.
8. The grade counts every wrong turn that a child meets before the exit's cell, and nothing else.
9. No cell of a saved maze, even past the exit, is farther from the route than the deepest dead end allowed for its age.

## Other rules
- The figures for each age are those in README.md's table.
- When no maze suits the age, nothing is saved, and the refusal says what the best try measured.
- Only whole cells are used, and only their largest connected group. The rest of the outline is drawn as a tinted silhouette.
- A maze that covers under half of what the age's smallest cells would is a last resort, for when no other cell size gives a suitable one that covers half. There's no least number of cells.
- "Too narrow" means too narrow for the cells in use, which can be 20 mm, though a pencil needs less.
- Cells are at least 5 mm, which leaves 2.8 mm between the walls of the tightest passage.
- The ragged fringe around the cells isn't reported as left out, and nor is a part with less than a cell's length of outline. A stretch of outline shorter than a cell needn't be named.
- A slit parts the shape however thin it is, so a narrow strip between two slits is reported.
- Tracings aren't smoothed. One whose jags are deeper than they're wide may have them reported as narrow parts, even if they're only 0.3 mm deep. Rings may have a square corner reported too.
- Where an outline crosses itself, a part that it encloses twice is outside.
- The page is always upright, and the outline is never turned to fit it.
- The program chooses the doors, whatever the seed: far apart, close to the outline, with room for the arrow and the star clear of the walls, with paths and marks that never meet, and with the entrance nearer the top left.
- The arrow and the star stay 5 mm from the paper's edge.
- Whether a wrong turn is nearer the exit is judged in whole millimeters, from a cell's center to the middle of the exit's door. A tie isn't nearer.
- An outline whose file is one of the two pages is refused, so that it isn't saved over.
- If saving fails, the folder may hold a puzzle with no key.
