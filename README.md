# Mazes in Any Outline

This command makes mazes for a children's activity book, in the shape of whatever a page is about. You give it an outline and a child's age. It fills the outline with square, hexagonal or ring-shaped cells, carves a maze, and adjusts the forks and dead ends until they suit that age. It saves the puzzle as an SVG page, with a half-size key that has the route marked.

## Making a maze
From this folder, build the program with `stet build`. Then run it on one of the five outlines in outlines/:

    $ tmp/main outlines/cat.txt --age 8 --cells hex --seed 3 --title "The cat" --out tmp/cat
    Maze: 230 hex cells of 8 mm, seed 3, with 81 on the route
    Grade: ages 8-9 (18 forks, dead ends up to 20 deep, temptation 125)
    Left out as too narrow: 9 mm of the outline at the top, from line 5 to line 7
    Left out as too narrow: 201 mm of the outline at the right, from line 15 to line 27
    Left out as too narrow: 8 mm of the outline at the top left, from line 37 to line 3

That saves tmp/cat/puzzle.svg and tmp/cat/key.svg, in place of any that were there. The child goes in at an arrow, and finds the way to a star. The report gives the maze's grade, and names the parts of the outline that were too narrow for the cells. Here those are the cat's ears and its tail.

Only the outline, `--age` and `--out` are required.

| Option | What it does |
|-|-|
| `--age YEARS` | It gives the child's age, from 4 up. |
| `--out FOLDER` | It names the folder for the two pages. |
| `--cells SHAPE` | It chooses `square`, `hex` or `ring` cells. They're square by default. |
| `--seed N` | Each seed gives another maze. The default is 1. |
| `--title TEXT` | It sets the heading, which is otherwise "Find the way". |
| `--paper letter` | It changes the page from A4. |
| `--cell-size MM` | It overrides the age's cell size. Smaller cells reach into narrower parts. |
| `--wall MM` | It sets the walls' thickness, from 0.2 to 3. |

## Drawing an outline
An outline is a text file with one point on each line, as `x y` or `x,y`, in order round the shape. As in SVG, y runs down. Any units will do, since it's scaled to fill the page. A `#` begins a comment.

A line that says `hole` begins a hole, such as an eye or a window. The points after it, up to the next `hole`, go round it in either direction. It needs at least three, and has to lie inside the outline, clear of other holes. A hole is white, and edged like the outline, and cells keep clear of it.

The lines `start X Y` and `finish X Y` are *marks*, which say where you want the arrow and the star. Each may stand once, on any line, and name a place on or off the shape. They don't change its scale. In this square, the way in is on the left, and the star is in the hole:

    0 0
    100 0
    100 100
    0 100
    hole
    40 40
    60 40
    60 60
    40 60
    start 0 50
    finish 50 50

There are more examples in outlines/fish-with-eye.txt and outlines/doughnut.txt.

## Limits
- An outline has to be UTF-8 text.
- Every point is drawn, so a million points make pages of about 13 MB each.
- A marked door's path may run through the root of a thin tail, and cut it loose. Moving the mark is the remedy.
- A title shrinks to fit the page, but its width is an estimate, so a long one in very wide letters can overflow.
- The search can give up on an outline that has a suitable maze, as it now and then does for ages 4-5 when both marks are in one corner.
- A run usually takes under a second, and one with a million points or 100,000 holes takes 1 to 5 seconds. But edges that add up to kilometers on the page, as in a dense scribble, can take minutes.

## The details

### Grades
A *wrong turn* is a passage that leaves the route anywhere before the exit's cell, even in the entrance's. A *fork* is a cell on the route that offers one. A wrong turn's *depth* is the number of steps to its farthest dead end. The maze's *temptation* is the sum of those depths, where a turn counts twice if its first step ends nearer the exit than the right step does. Temptation sets the grade. A maze suits an age if it has that age's grade, its forks and deepest dead end are in range, and it doesn't run on too far past the exit.

| Ages | Temptation | Forks | Deepest dead end | Usual cell size (and range) |
|-|-|-|-|-|
| 4-5 | under 30 | 2 to 6 | 2 to 6 | 12 mm (8 to 20) |
| 6-7 | 30 to 79 | 6 to 11 | 6 to 12 | 10 mm (7 to 14) |
| 8-9 | 80 to 179 | 11 to 18 | 12 to 20 | 8 mm (6 to 12) |
| 10-11 | 180 to 399 | 18 to 30 | 20 to 32 | 6 mm (5 to 8) |
| 12+ | 400 or more | 30 to 50 | 32 to 60 | 5 mm (5 to 6) |

A passage that leads on from the exit's cell tempts nobody, so it adds nothing to the forks, the deepest dead end or the temptation. The search avoids leaving one. If one is left, the steps from the exit's cell to its farthest end may be at most the top of the age's range for dead ends.

### Doors
A *door* is an opening in the maze's outer wall, with a straight white path to the arrow or the star. The entrance is the usable door nearest the start, and the exit is the nearest to the finish that keeps apart from it. An end with no mark goes far from the other. No door's path can cross a hole.

A mark in a hole, or on its edge, gets a door into that hole. The hole needs room for the arrow or the star, which is about 12 mm on the page, and more to be sure that a door lines up with it. If the finish is in a hole, rings are laid around that hole.

Every other door leads outside, and is at most 30 mm from its mark, both at the middle of its opening and at the center of its arrow or star. A marked door may open into a bay, whatever lies across it. Its arrow or star takes the first round white space 11 mm across, straight ahead, so a bay also has to be about 12 mm wide. Once a marked door's path has left the picture, it never enters it again, though gaps under 1 mm don't count.

If both doors lead outside or into one hole, and the arrow and the star would each be nearer the other's mark, the doors are exchanged. If that would put one over 30 mm from its mark, the finish has no door.

### Walls
Walls are a tenth of the cell size, unless `--wall` gives their thickness, which is drawn to the nearest hundredth of a millimeter. The key is at half size, walls included. The edges of the outline and its holes, the arrow and the star keep their own line widths.

A pencil needs 2.8 mm between the walls, so these are the boldest walls that fit:

| Cell size | Square | Hex | Ring (a few boards take more) |
|-|-|-|-|
| 5 mm | 2.2 | 0.53 | 0.58 to 0.69 |
| 6 mm | 3 | 1.2 | 1.26 to 1.39 |
| 7 mm | 3 | 1.86 | 1.94 to 2.09 |
| 8 mm | 3 | 2.53 | 2.61 to 2.79 |
| 9 mm and up | 3 | 3 | 3 |

At one cell size, a wall that's thinner than usual gives the same maze and report as the usual one. A bolder one may give another maze, since it also needs more room from the edges, the arrow and the star. A slim outline may then have none for the age. The key's line narrows if it would touch a wall.

The small print on both pages gives the options that make the maze again. Unless the walls, as drawn, are a tenth of the cell size, it ends with their thickness, as in "Ages 8-9 · square cells of 8 mm, seed 1, walls 2 mm". So it tells the keys of two editions apart.

### Narrow parts beside holes
Narrow parts beside a hole are reported after the outline's. Holes that are too small to name can still keep the cells out of a large area. If a tinted spot is over three cells from every cell's center, and its nearest edge belongs to a hole that no line names, the report ends with "Left out as too narrow: the space among the holes".

### Refusals
The program passes over a cell size that has no doors for the marks, is too small for the walls or gives no maze for the age. If none is left, it saves nothing, and says why:
- If a mark has no door, the refusal names it, as in "no door within 30 mm of the start on line 5".
- If the walls leave no room for a pencil, you can ask for a thinner wall or a larger `--cell-size`.
- If no maze suits the age, the refusal says what that age needs, and what the best try had. When that try ran on too far, it says so too: "It ran on for 7 steps past the exit, and the most is 6."
- If there's no room for two doors, the outline is "too narrow everywhere". You also get that, however wide it is, if holes block every way out for an end that has no mark. Leave a gap between the holes, or move them in from the edge.

Those refusals exit with 1. The program exits with 2 for a bad outline or option, and with 3 if the pages couldn't be saved. If the pages were saved but the report couldn't be printed, it exits with 101, or with 141 for a closed pipe.

## How sure it is

### Proved
These hold for every maze that the program works out, in the cells that it has laid out and by the distances that it has measured.

- Every cell can be reached, and exactly one route joins the entrance to the exit, with or without holes. The program finds that route for the key.
- The maze uses all of the cells that were laid out, and its passages only join neighbors. Its entrance and its exit are doors in its edge, in different cells.
- The entrance is at the start, and the exit at the finish. A mark that was found to be in a hole gets a door that was made for that hole. Any other mark gets an outside door, with its opening and its arrow or star within 30 mm. An end with no mark gets an outside door.
- If both marks are outside or in one hole, the arrow and the star are never each nearer the other's mark.
- The forks, the deepest dead end and the temptation are exact for the finished maze. They count every wrong turn before the exit's cell, and nothing else. The steps past the exit are exact too.
- A maze gets the highest grade that its temptation reaches, so more temptation never gets a younger grade.
- A maze suits an age exactly when it meets the rules under Grades, with the figures that the program has for that age. It then has at least two forks, and for ages 4-5 at most six, with no dead end deeper than six.
- No cell of a saved maze, even past the exit, is more steps from the route than the deepest dead end allowed for its age.
- The walls are as thick as `--wall` asks, to the nearest hundredth, or else a tenth of the cell size.
- Nothing is saved unless a maze was made for the chosen age, wall and cell size, and both pages are drawn from that one maze.
- To save, the program takes a lock, removes the old key, saves the puzzle and saves the new key, in that order.
- Making and drawing the maze use neither the clock nor the machine's random numbers.

### Checked on every run
- Every maze that the search tries has to join all of the cells through their neighbors, with no loop. The first two proofs rest on this check.
- The finished maze is measured again, and refused if it doesn't suit the age. The proofs about a saved maze's age rest on this check.
- Every cell has to leave a pencil 2.8 mm between the walls, or its cell size is passed over. It's proved that no saved maze skips this check.

### Only tested
Reading the outline, laying out the cells, measuring distances, drawing the pages and printing the report are only tested. The proofs don't show that a run finds a maze, or that it never crashes.

**The pages** are tested for every age and shape of cell, and on generated outlines with any wall. A test reads the SVG, and walks the maze from the arrow to the star. It expects these things:
- There's one route, every cell is reached, and the forks, depth and temptation as far as the star are those that were reported.
- The outline is the editor's own, with every wall inside it and no bold one over an edge's line. A pencil has 2.8 mm in every passage.
- The holes are the editor's own, with no cell or wall in one or around one. No door's path touches any but its own.
- The key's line follows the route, and touches no wall.
- The arrow points in, both it and the star are clear of the walls, and the way in never touches the way out.
- The arrow is at the start and the star at the finish, within 30 mm or wholly inside the same hole.
- A marked door's arrow or star is on white, and its path goes through no second part of the picture.

**Other tests** cover the rest:
- The program finds which hole a mark is in, and chooses the nearest door, beside a bay too. That door's path leads where it should. Swapped doors are exchanged, and not just refused. Rings go around the finish's hole.
- The program has the figures in the table under Grades, and follows `--cells` and `--seed`.
- The search finds a suitable maze for the five sample outlines, at every age and in every shape of cell, and it avoids a passage past the exit. For ages 4 to 7, the maze is at least half as large as one in the age's smallest cells.
- Narrow parts are reported. On generated outlines, the report has to name the outline around every area of two cells or more that's over three and a half cells' walk from a cell's center, and all outline that's over three cells from every center. The same goes for the edges of holes, but for stretches of about a cell's length or less. Only outlines that were made by hand test smaller parts, and that nothing is reported needlessly.
- On generated patches of small holes, the space among the holes is reported just when there is some.
- A tenth of the cell size gives the same pages as no `--wall`, and a thinner wall changes nothing else but the small print.
- A seed repeats, and the options in the small print make the same pages again, given the same outline, title and paper. With no marks and no `--wall`, four of the samples get the same pages as ever.
- Bad holes, marks and walls are refused. A refusal about the age names the forks, depth and temptation that it needs, and the steps past the exit just when there are too many.
- With a million points or 100,000 holes, refusing a mark takes at most three times as long as a maze without it.
- A page isn't saved over the outline. The lock keeps other runs out, and a key is never left beside another puzzle, after a crash, a failing disk or two runs at once.

The tests of a module are beside it in src/, and those that run the whole command are in src/main.tests and src/command/. `stet prove` checks the proofs, and `stet test --scripts` runs all of the tests.
