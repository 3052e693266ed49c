# Mazes in Any Outline

Carves a maze inside an outline, on square, hexagonal or ring-shaped cells, and adjusts it until its forks and dead ends suit a child's age. It saves an SVG puzzle page, and a half-size key with the route marked.

Build it with `stet build`, and then:

    $ tmp/main outlines/cat.txt --age 8 --cells hex --seed 3 --title "The cat" --out tmp/cat
    Maze: 230 hex cells of 8 mm, seed 3, with 81 on the route
    Grade: ages 8-9 (18 forks, dead ends up to 20 deep, temptation 125)
    Left out as too narrow: 9 mm of the outline at the top, from line 5 to line 7
    Left out as too narrow: 201 mm of the outline at the right, from line 15 to line 27
    Left out as too narrow: 8 mm of the outline at the top left, from line 37 to line 3

That saves tmp/cat/puzzle.svg and tmp/cat/key.svg, in place of any that were there. Another `--seed` gives another maze. `--paper letter` changes the page from A4, and `--cell-size MM` overrides the age's cell size. Smaller cells reach into narrower parts.

It exits with 1 if the outline can't hold a maze for that age, with 2 for a bad outline or option, and with 3 if the pages couldn't be saved.

## Outlines
An outline is a text file with one point on each line, as `x y` or `x,y`, in order round the shape. As in SVG, y runs down. Any units will do, since it's scaled to fill the page. A `#` begins a comment. There are three in outlines/.

## Grades
A *fork* is a cell on the route that offers a wrong turn. A wrong turn's *depth* is the number of steps to its farthest dead end. The maze's *temptation* is the sum of those depths, where a turn counts twice if its first step ends nearer the exit than the right step does. Temptation sets the grade. A maze suits an age if it has that age's grade, and its forks and deepest dead end are in range too.

| Ages | Temptation | Forks | Deepest dead end | Usual cell size (and range) |
|-|-|-|-|-|
| 4-5 | under 30 | 2 to 6 | 2 to 6 | 12 mm (8 to 20) |
| 6-7 | 30 to 79 | 6 to 11 | 6 to 12 | 10 mm (7 to 14) |
| 8-9 | 80 to 179 | 11 to 18 | 12 to 20 | 8 mm (6 to 12) |
| 10-11 | 180 to 399 | 18 to 30 | 20 to 32 | 6 mm (5 to 8) |
| 12+ | 400 or more | 30 to 50 | 32 to 60 | 5 mm (5 to 6) |

## How sure it is
**Proved**
- In every maze, each cell can be reached, and exactly one route joins the entrance to the exit. The solver returns that route. The proof is about the tree in src/maze.stet, and not about the drawing of it.
- A maze gets the highest grade that its temptation reaches, so more temptation never gets a younger grade.
- A maze that passes as suitable has at least two forks, by its measures. For ages 4-5 it has at most six, and no dead end deeper than six.
- No file is written unless a maze was made.

**Checked on every run**
- Whatever the carver proposes has to be such a tree, with passages only through shared walls.
- The finished maze is measured again, and refused if it doesn't suit the age.

**Only tested**
- Counting forks, depths and temptation, against a slow walker.
- The pages. A test solves the maze from the SVG's walls, and compares that with the key and the measures.
- That cells stay inside the outline, that a pencil fits, that the doors lead outside, and that narrow parts are reported.
- That the search finds a suitable maze. It can give up on an outline that has one.
- That a seed repeats, and that a key is never left beside another puzzle, after a failing disk or two runs at once.

A run usually takes under a second. An outline of a million points takes about 15.
