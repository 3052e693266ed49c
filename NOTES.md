# Notes

## Open questions
- The spec gives no figures for what suits an age. Ours, in README.md, are a judgment, and haven't been tried on children.
- The spec doesn't say what to do when an outline can't hold a maze for the chosen age. We save nothing, and say what the best try measured.
- Should a passage that leads on from the exit's cell count? It tempts nobody, but we count it as a fork and a dead end. On slim outlines, one or two mazes in a hundred suit their age only because of it. Not counting it would refuse more outlines.
- How much of the picture may be left out? "Too narrow" means too narrow for the cells in use, which can be 20 mm, though a pencil needs less. We accept a maze that covers half of what the age's smallest cells would, and set no least number of cells. Always taking the fullest maze would give young children narrower passages.
- Should a rough tracing be smoothed? We take every point as meant, so its jags can fill the report with small "left out" lines. Smoothing could hide a real slit or whisker.

## Rules that must always hold
1. Exactly one route joins the entrance to the exit, and the key marks that route.
2. Every cell can be reached.
3. The maze stays inside my outline, and a pencil fits through every passage.
4. I'm told about the parts of my outline that were too narrow to use.
5. The grade comes from the finished maze's forks and dead ends, and I never get a maze that doesn't suit the age I chose.
6. The same outline, options and seed give the same pages.
7. A key is never left beside a puzzle that it doesn't solve.

## Other rules
- Only whole cells are used, and only their largest connected group. The rest of the outline is drawn as a tinted silhouette.
- A maze that covers under half of what the age's smallest cells would is a last resort, for when no other cell size gives a suitable one that covers half.
- Cells are at least 5 mm, which leaves 2.8 mm between the walls of the tightest passage.
- The ragged fringe around the cells isn't reported as left out, and nor is a part with less than a cell's length of outline.
- A slit parts the shape however thin it is, so a narrow strip between two slits is reported.
- A tracing whose jags are deeper than they're wide may have them reported as narrow parts, even if they're only 0.3 mm deep. Rings may have a square corner reported too.
- Where an outline crosses itself, a part that it encloses twice is outside.
- The page is always upright, and the outline is never turned to fit it.
- The program chooses the doors, whatever the seed: far apart, close to the outline, with room for the arrow and the star clear of the walls, with paths and marks that never meet, and with the entrance nearer the top left.
- The arrow and the star stay 5 mm from the paper's edge.
- Whether a wrong turn is nearer the exit is judged in whole millimeters, from a cell's center to the middle of the exit's door. A tie isn't nearer.
- A wrong turn in the exit's own cell counts as a fork, but the search avoids leaving one there.
- An outline whose file is one of the two pages is refused, so that it isn't saved over.
- If saving fails, the folder may hold a puzzle with no key.
