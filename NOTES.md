# Notes

## Open questions
- The spec gives no figures for what suits an age. Ours are a judgment, and haven't been tried on children.
- The spec doesn't say what to do when an outline can't hold a maze for the chosen age. We save nothing, and say how near we came.

## Rules that must always hold
1. Exactly one route joins the entrance to the exit, and the key marks that route.
2. Every cell can be reached.
3. The maze stays inside my outline, and a pencil fits through every passage.
4. I'm told about the parts of my outline that were too narrow to use.
5. The grade comes from the finished maze's forks and dead ends, and I never get a maze that doesn't suit the age I chose.
6. The same outline, options and seed give the same pages.
7. A key is never left beside a puzzle that it doesn't solve.
