// These tests run the real main on a simulated machine.
import codec
import sha256
import sim
import server/scenarios {
  CommandResult, check_concurrent, read_file, read_file_bytes, run_command, start_command,
  write_file,
}
import ./drawing { Drawing }
import ./samples { cat, doughnut, fish, fish_with_eye, rocket }
import ./shapes { file_of }

fn with_tool(scene: fn()) {
  box = "0 0\n10 0\n10 3\n0 3\n"
  thread = "0 0\n100 0\n100 1\n0 1\n"
  scenarios.run(main, autostart: false, files: [("box", box), ("thread", thread)], scene)
}

fn refused(exit_code: u8, message: Str) -> CommandResult {
  CommandResult { exit_code, stderr: "mazes: {message}\n" }
}

test "saves both pages, and reports the grade" with scenarios {
  with_tool(() => {
    expect run_command("box --age 5 --title Crate --paper letter -o book/p1") == CommandResult {
      stdout: """
        Maze: 56 square cells of 12 mm, seed 1, with 29 on the route
        Grade: ages 4-5 (6 forks, dead ends up to 6 deep, temptation 23)

        """,
    }

    puzzle_page = read_file("book/p1/puzzle.svg") else panic("it was saved")
    expect puzzle_page.contains(">Crate<")
      and puzzle_page.contains(`width="215.9mm" height="279.4mm"`)
    expect read_file("book/p1/key.svg") is some(key) and key.contains(">Key: Crate<")
  })
}

test "a narrow part is reported" with scenarios {
  with_tool(() => {
    write_file("radio", "# A radio\n0 0\n80 0\n80 -40\n82 -40\n82 0\n100 0\n100 60\n0 60\n")
    expect run_command("radio --age 6 -o out").stdout.lines()[2..]
      == ["Left out as too narrow: 138 mm of the outline at the top right, from line 3 to line 6"]
  })
}

test "each sample outline gets a maze at every age, in every shape of cell" with scenarios {
  set_time_limit(120s)
  options = "--age {each(4, 6, 8, 10, 12)} --cells {each(Shape.all).name}"
  with_tool(() => {
    for sample in [cat, fish, fish_with_eye, doughnut, rocket] {
      write_file("sample", sample)
      expect run_command("sample {options} -o out").exit_code == 0
    }
  })
}

test "the cat in README.md has all three of its narrow parts reported" with scenarios {
  with_tool(() => {
    write_file("cat", cat)
    expect run_command("cat --age 8 --cells hex --seed 3 -o out") == CommandResult {
      stdout: """
        Maze: 230 hex cells of 8 mm, seed 3, with 81 on the route
        Grade: ages 8-9 (18 forks, dead ends up to 20 deep, temptation 125)
        Left out as too narrow: 9 mm of the outline at the top, from line 5 to line 7
        Left out as too narrow: 201 mm of the outline at the right, from line 15 to line 27
        Left out as too narrow: 8 mm of the outline at the top left, from line 37 to line 3

        """,
    }
  })
}

// The editor's book has these pages, so they mustn't change. Each sum is of one sample's puzzles
// and keys, in every shape of cell and at every age.
test "with no marks and no --wall, the pages are the same as ever" with scenarios {
  set_time_limit(120s)
  (sample, sum) = each(
    (cat, "2b4f55605069c11f"),
    (fish, "20cc8f913f8e948b"),
    (rocket, "ae5e51cf1bbde963"),
    (doughnut, "7f2dc316f3761751"),
  )

  with_tool(() => {
    write_file("sample", sample.replace("start", "# start").replace("finish", "# finish"))
    var saved = ""
    for shape in Shape.all {
      for age in 4..=12 by 2 {
        expect run_command("sample --age {age} --cells {shape.name} -o out").exit_code == 0
        for name in ["puzzle", "key"] {
          saved.add(read_file("out/{name}.svg") else panic("it was saved"))
        }
      }
    }

    expect codec.hex(sha256.sha256(saved)).starts_with(sum)
  })
}

test "a seed makes the same pages again" with scenarios {
  with_tool(() => {
    for options in ["--seed -4 -o a", "--seed -4 -o b", "--seed 5 -o c"] {
      expect run_command("box --age 6 --cells ring {options}").exit_code == 0
    }

    expect read_file("a/puzzle.svg") == read_file("b/puzzle.svg")
    expect read_file("a/key.svg") == read_file("b/key.svg")
    expect read_file("a/key.svg") != read_file("c/key.svg")
  })
}

test "nothing is saved if there's no maze for the age" with scenarios {
  with_tool(() => {
    expect run_command("thread --age 5 -o out")
      == refused(1, "the outline is too narrow everywhere for cells this wide")
    expect run_command("box --age 12 --cell-size 40 -o out") == refused(
      1,
      "found no maze for ages 12+, who need 30 to 50 forks, a deepest dead end of 32 to 60 "
        + "and temptation of 400 or more. "
        + "The best in 4 cells of 40 mm had 0 forks, dead ends up to 0 deep, temptation 0. "
        + "Try another age, seed, cell shape or cell size",
    )
    expect read_file("out/puzzle.svg") is none
  })
}

test "a maze that isn't tempting enough is refused for that reason" with scenarios {
  with_tool(() => {
    write_file("plank", "0 0\n150 0\n150 22\n0 22\n")
    result = run_command("plank --age 12 --cells hex --seed 5 --cell-size 5 -o out")
    expect result.exit_code == 1
    expect result.stderr.contains("had 30 forks, dead ends up to 37 deep, temptation 127")
    expect result.stderr.contains("temptation of 400 or more")
  })
}

// Runs on an outline that's one cell wide everywhere, so that it holds only one maze. Where it ends
// in a thin bracket, that leaves no room for a door, and the exit comes before the last cell.
fn run_on_corridor(points: Str) -> CommandResult { run_with("--age 4 --cell-size 10", points) }

test "a passage past the exit can't make up for too few forks" with scenarios {
  with_tool(() => {
    result = run_on_corridor(
      "0 60; 60 60; 60 20; 90 20; 90 60; 270 60; 270 73; 336 73; 336 -16; 230 -16; 230 -20;"
        + "340 -20; 340 170; 230 170; 230 166; 336 166; 336 77; 270 77; 270 90; 0 90"
    )
    expect result.exit_code == 1 and result.stdout == ""
    expect result.stderr.contains("had 1 fork, dead ends up to 2 deep, temptation 2. Try")
  })
}

test "a passage past the exit can't make up for shallow dead ends" with scenarios {
  with_tool(() => {
    result = run_on_corridor(
      "0 60; 60 60; 60 40; 90 40; 90 60; 100 60; 100 40; 130 40; 130 60; 270 60; 270 73; 336 73;"
        + "336 -16; 230 -16; 230 -20; 340 -20; 340 170; 230 170; 230 166; 336 166; 336 77; 270 77;"
        + "270 90; 0 90"
    )
    expect result.exit_code == 1 and result.stdout == ""
    expect result.stderr.contains("had 2 forks, dead ends up to 1 deep, temptation 2. Try")
  })
}

test "a passage past the exit isn't in the report" with scenarios {
  with_tool(() => {
    result = run_on_corridor(
      "0 60; 60 60; 60 20; 90 20; 90 60; 100 60; 100 20; 130 20; 130 60; 270 60; 270 73; 336 73;"
        + "336 -16; 190 -16; 190 -20; 340 -20; 340 170; 190 170; 190 166; 336 166; 336 77; 270 77;"
        + "270 90; 0 90"
    )
    expect result == CommandResult {
      stdout: """
        Maze: 17 square cells of 10 mm, seed 1, with 9 on the route
        Grade: ages 4-5 (2 forks, dead ends up to 2 deep, temptation 4)
        Left out as too narrow: 547 mm of the outline at the right, from line 11 to line 22

        """,
    }
  })
}

test "a maze for the youngest may run on for six steps past the exit" with scenarios {
  with_tool(() => {
    result = run_on_corridor(
      "0 60; 20 60; 20 40; 50 40; 50 60; 60 60; 60 20; 90 20; 90 60; 200 60; 200 20; 230 20;"
        + "230 60; 250 60; 250 73; 336 73; 336 -76; 150 -76; 150 -80; 340 -80; 340 170; 150 170;"
        + "150 166; 336 166; 336 77; 250 77; 250 90; 0 90"
    )
    expect result == CommandResult {
      stdout: """
        Maze: 17 square cells of 10 mm, seed 1, with 7 on the route
        Grade: ages 4-5 (2 forks, dead ends up to 2 deep, temptation 3)
        Left out as too narrow: 707 mm of the outline at the right, from line 15 to line 26

        """,
    }
  })
}

test "a maze that runs on for seven steps past the exit is refused for that reason" with scenarios {
  with_tool(() => {
    result = run_on_corridor(
      "0 60; 20 60; 20 40; 50 40; 50 60; 60 60; 60 20; 90 20; 90 60; 200 60; 200 0; 230 0;"
        + "230 60; 250 60; 250 73; 336 73; 336 -76; 150 -76; 150 -80; 340 -80; 340 170; 150 170;"
        + "150 166; 336 166; 336 77; 250 77; 250 90; 0 90"
    )
    expect result.exit_code == 1 and result.stdout == ""
    expect result.stderr.contains(
      "had 2 forks, dead ends up to 2 deep, temptation 3. "
        + "It ran on for 7 steps past the exit, and the most is 6. Try"
    )
    expect read_file("out/puzzle.svg") is none
  })
}

test "a maze that ends at its exit has all of its side passages graded" with scenarios {
  with_tool(() => {
    result = run_on_corridor(
      "0 60; 80 60; 80 20; 110 20; 110 60; 160 60; 160 20; 190 20; 190 60; 340 60; 340 90; 0 90"
    )
    expect result == CommandResult {
      stdout: """
        Maze: 20 square cells of 10 mm, seed 1, with 16 on the route
        Grade: ages 4-5 (2 forks, dead ends up to 2 deep, temptation 4)

        """,
    }
  })
}

const square = "0 0; 170 0; 170 170; 0 170"

test "even a hole that would fit inside one cell cuts a corridor" with scenarios {
  with_tool(() => {
    result = run_on_corridor("0 0; 170 0; 170 15; 0 15; hole; 116 7; 117 7; 117 8; 116 8")
    expect result.exit_code == 1 and result.stdout == ""
    expect result.stderr.contains("The best in 11 cells of 10 mm had 0 forks")
  })
}

// Runs on an outline whose lines are separated by semicolons.
fn run_with(options: Str, lines: Str) -> CommandResult {
  write_file("shape", file_of(lines))
  run_command("shape {options} -o out")
}

fn run_on(lines: Str) -> CommandResult { run_with("--age 8", lines) }

test "narrow parts beside holes are reported after the outline's, in file order" with scenarios {
  with_tool(() => {
    holes = "hole; 60 166; 110 166; 85 130; hole; 60 4; 110 4; 85 40; hole; 80 80; 90 80; 85 90"
    expect run_on("{square}; {holes}").stdout.lines()[2..] == [
      "Left out as too narrow: 51 mm of the outline at the top, from line 1 to line 2",
      "Left out as too narrow: 49 mm of the outline at the bottom, from line 3 to line 4",
      "Left out as too narrow: 49 mm of the hole at the bottom, from line 6 to line 7",
      "Left out as too narrow: 49 mm of the hole at the top, from line 10 to line 11",
    ]
  })
}

test "a thin tongue in a hole is reported as the hole's" with scenarios {
  with_tool(() => {
    hole = "hole; 40 40; 83 40; 83 100; 87 100; 87 40; 130 40; 130 130; 40 130"
    expect run_on("{square}; {hole}") == CommandResult {
      stdout: """
        Maze: 256 square cells of 8 mm, seed 1, with 97 on the route
        Grade: ages 8-9 (18 forks, dead ends up to 18 deep, temptation 112)
        Left out as too narrow: 124 mm of the hole at the middle, from line 7 to line 10

        """,
    }
  })
}

// Runs on the square with a hole of 2 by 2 at each x and y from 40 to 130, by tens, that `has`
// passes.
fn run_on_seeds(has: fn(Int, Int) -> Bool) -> CommandResult {
  var lines = Text(square)
  for x in 40..=130 by 10 {
    for y in 40..=130 by 10 {
      if has(x, y) {
        lines.add("; hole; {x} {y}; {x + 2} {y}; {x + 2} {y + 2}; {x} {y + 2}")
      }
    }
  }

  run_with("--age 6", lines)
}

test "the space among many small holes is reported" with scenarios {
  with_tool(() => {
    expect run_on_seeds((_, _) => true) == CommandResult {
      stdout: """
        Maze: 156 square cells of 10 mm, seed 1, with 57 on the route
        Grade: ages 6-7 (9 forks, dead ends up to 12 deep, temptation 69)
        Left out as too narrow: the space among the holes

        """,
    }
  })
}

test "the space that small holes fence in is reported" with scenarios {
  with_tool(() => {
    expect run_on_seeds((x, y) => x is 40 | 130 or y is 40 | 130) == CommandResult {
      stdout: """
        Maze: 156 square cells of 10 mm, seed 1, with 87 on the route
        Grade: ages 6-7 (10 forks, dead ends up to 10 deep, temptation 65)
        Left out as too narrow: the space among the holes

        """,
    }
  })
}

test "small holes with cells between them aren't reported" with scenarios {
  with_tool(() => {
    expect run_on_seeds((x, y) => x is 40 | 130 and y is 40 | 130) == CommandResult {
      stdout: """
        Maze: 252 square cells of 10 mm, seed 1, with 99 on the route
        Grade: ages 6-7 (11 forks, dead ends up to 12 deep, temptation 79)

        """,
    }
  })
}

test "a bad hole is refused by its line" with scenarios {
  with_tool(() => {
    expect run_on("{square}; hole; 70 70; 100 70")
      == refused(2, "shape: line 5: a hole needs at least three points")
    expect run_on("{square}; hole; 70 70; 100 70; 85 100; hole; 40 40; 130 40; 130 130; 40 130")
      == refused(2, "shape: line 9: a hole must lie inside the outline, clear of other holes")
    expect run_on("{square}; hole; 70 70; 100 70; hole; 200 10; 210 10; 210 20")
      == refused(2, "shape: line 5: a hole needs at least three points")
  })
}

const towers = "0 60; 80 60; 80 20; 110 20; 110 60; 160 60; 160 20; 190 20; 190 60; 240 60; 240 20;"
  + "270 20; 270 60; 340 60; 340 90; 0 90"

test "a report counts the comments of a Windows file among its lines" with scenarios {
  lines = "# three towers;{towers.replace("; ", ";").replace(" ", ",")};"
    + "start 0,75 # the gate;finish 340,75;"
  with_tool(() => {
    result = run_with("--age 5 --cell-size 10 --paper letter", lines.replace(";", "\r;"))
    expect result == CommandResult {
      stdout: """
        Maze: 21 square cells of 10 mm, seed 1, with 17 on the route
        Grade: ages 4-5 (2 forks, dead ends up to 2 deep, temptation 4)
        Left out as too narrow: 28 mm of the outline at the top right, from line 11 to line 14

        """,
    }
  })
}

test "the route runs from the start to the finish" with scenarios {
  with_tool(() => {
    expect run_on_corridor("{towers}; start 340 75; finish 95 20") == CommandResult {
      stdout: """
        Maze: 22 square cells of 10 mm, seed 1, with 14 on the route
        Grade: ages 4-5 (3 forks, dead ends up to 4 deep, temptation 8)

        """,
    }
  })
}

test "with only a start, the route runs to the far end" with scenarios {
  with_tool(() => {
    expect run_on_corridor("start 255,20  # the top of the last tower; {towers}") == CommandResult {
      stdout: """
        Maze: 22 square cells of 10 mm, seed 1, with 15 on the route
        Grade: ages 4-5 (3 forks, dead ends up to 3 deep, temptation 7)

        """,
    }
  })
}

test "the route ends in the hole that has the finish" with scenarios {
  with_tool(() => {
    result = run_on_corridor(
      "0 0; 80 0; 80 -20; 98 -20; 98 0; 170 0; 170 70; 0 70;"
        + "hole; 18 18; 152 18; finish 40 22; 152 52; 18 52; start -3 30"
    )
    expect result == CommandResult {
      stdout: """
        Maze: 42 square cells of 10 mm, seed 1, with 36 on the route
        Grade: ages 4-5 (2 forks, dead ends up to 4 deep, temptation 10)

        """,
    }
  })
}

test "a mark in a hole that's too small for its sign is refused" with scenarios {
  with_tool(() => {
    expect run_on("{square}; hole; 81 81; 89 81; 89 89; 81 89; start 0 40; finish 85 85")
      == refused(1, "no room for a door at the finish on line 11")
  })
}

test "a mark that's far from every door is refused" with scenarios {
  word = each("start", "finish")
  with_tool(() => {
    expect run_on("{square}; {word} 85 85")
      == refused(1, "no door within 30 mm of the {word} on line 5")
    expect read_file("out/puzzle.svg") is none
  })
}

test "an outline that's too narrow everywhere is refused for that, and not for its marks"
    with scenarios {
  with_tool(() => {
    expect run_on("0 0; 100 0; 100 1; 0 1; start 0 0; finish 900 900")
      == refused(1, "the outline is too narrow everywhere for cells this wide")
  })
}

test "both doors may open into a bay" with scenarios {
  with_tool(() => {
    result = run_on_corridor(
      "0 0; 18 0; 18 62; 152 62; 152 0; 170 0; 170 80; 119 80; 119 100; 101 100; 101 80; 69 80;"
        + "69 100; 51 100; 51 80; 0 80; start 30 42; finish 140 32"
    )
    expect result == CommandResult {
      stdout: """
        Maze: 32 square cells of 10 mm, seed 1, with 23 on the route
        Grade: ages 4-5 (3 forks, dead ends up to 3 deep, temptation 10)

        """,
    }
  })
}

test "a mark beyond a second part of the picture gets no door through it" with scenarios {
  with_tool(() => {
    lines = "0 24; 44 24; 44 0; 62 0; 62 24; 92 24; 92 0; 110 0; 110 24; 170 24; 170 42; 3 42;"
      + "3 50; 150 50; 150 54; 0 54; start 75 56; finish 170 33"
    expect run_with("--age 4 --cell-size 12", lines)
      == refused(1, "no door within 30 mm of the start on line 17")
  })
}

test "a mark in a bay that's too narrow for its sign is refused" with scenarios {
  with_tool(() => {
    expect run_on("0 0; 82 0; 82 150; 88 150; 88 0; 170 0; 170 200; 0 200; start 82 75")
      == refused(1, "no door within 30 mm of the start on line 9")
  })
}

test "the doors are exchanged before carving, if each would be at the other's mark" with scenarios {
  (marks, grade) = each(
    ("start 67 42; finish 64 42", "dead ends up to 6 deep, temptation 8"),
    ("start 64 42; finish 67 42", "dead ends up to 4 deep, temptation 6"),
  )

  with_tool(() => {
    lines = "0 24; 66 24; 66 0; 84 0; 84 24; 170 24; 170 42; 0 42; {marks}"
    expect run_with("--age 4 --cell-size 12", lines) == CommandResult {
      stdout: """
        Maze: 15 square cells of 12 mm, seed 1, with 3 on the route
        Grade: ages 4-5 (2 forks, {grade})

        """,
    }
  })
}

test "the finish is refused if an exchange would put a door out of reach" with scenarios {
  with_tool(() => {
    lines = "0 24; 66 24; 66 0; 84 0; 84 24; 170 24; 170 42; 0 42; start 116 62; finish 112 41"
    expect run_with("--age 4 --cell-size 12", lines)
      == refused(1, "no door within 30 mm of the finish on line 10")
  })
}

test "a second start or finish is refused" with scenarios {
  word = each("start", "finish")
  with_tool(() => {
    expect run_on("{word} 0 40; {square}; {word} 170 40")
      == refused(2, "shape: line 6: there is already a {word}")
  })
}

// Checks the report of a run with `--wall`, and the thickness of the walls on both of its pages.
fn expect_walls(lines: Str, options: Str, wall: Str, maze: Str, grade: Str) {
  expect run_with("{options} --wall {wall}", lines)
    == CommandResult { stdout: "Maze: {maze}\nGrade: {grade}\n" }
  for name in ["puzzle", "key"] {
    page = read_file("out/{name}.svg") else panic("it was saved")
    expect Drawing.read(page).wall_width == wall.to_float()
  }
}

test "the program picks the cell size for a chosen wall" with scenarios {
  with_tool(
    () => expect_walls(
      "0 24; 44 24; 44 0; 62 0; 62 24; 92 24; 92 0; 110 0; 110 24; 170 24; 170 42; 0 42;"
        + "start 0 33; finish 170 33",
      "--age 4",
      "1.5",
      "17 square cells of 12 mm, seed 1, with 13 on the route",
      "ages 4-5 (2 forks, dead ends up to 2 deep, temptation 4)",
    )
  )
}

test "a wall may be as thin as 0.2 mm" with scenarios {
  with_tool(
    () => expect_walls(
      "{towers}; start 340 75; finish 95 20",
      "--age 4 --cell-size 10",
      "0.2",
      "22 square cells of 10 mm, seed 1, with 14 on the route",
      "ages 4-5 (3 forks, dead ends up to 4 deep, temptation 8)",
    )
  )
}

test "a wall may be as thick as 3 mm" with scenarios {
  with_tool(
    () => expect_walls(
      "0 40; 30 40; 30 0; 60 0; 60 40; 70 40; 70 0; 100 0; 100 40; 170 40; 170 70; 0 70;"
        + "start 0 55; finish 170 55",
      "--age 5 --cell-size 20",
      "3",
      "11 square cells of 20 mm, seed 1, with 7 on the route",
      "ages 4-5 (2 forks, dead ends up to 2 deep, temptation 4)",
    )
  )
}

test "the walls around a hole have the chosen thickness" with scenarios {
  with_tool(
    () => expect_walls(
      "0 0; 80 0; 80 -20; 98 -20; 98 0; 170 0; 170 70; 0 70;"
        + "hole; 18 18; 152 18; finish 40 22; 152 52; 18 52; start -3 30",
      "--age 4 --cell-size 10",
      "0.75",
      "42 square cells of 10 mm, seed 1, with 36 on the route",
      "ages 4-5 (2 forks, dead ends up to 4 deep, temptation 10)",
    )
  )
}

test "hex cells have the chosen wall" with scenarios {
  with_tool(
    () => expect_walls(
      "0 0; 100 0; 100 100; 0 100",
      "--age 6 --cells hex --cell-size 10 --seed 2",
      "1",
      "216 hex cells of 10 mm, seed 2, with 81 on the route",
      "ages 6-7 (11 forks, dead ends up to 12 deep, temptation 75)",
    )
  )
}

test "a tenth of the cell size gives the same pages as no --wall" with scenarios {
  (age, cell_size, tenth) = each((12, 5, "0.5"), (10, 7, "0.7"), (6, 11, "1.1"))
  options = "sample --age {age} --cells {each(Shape.all).name} --cell-size {cell_size}"
  with_tool(() => {
    write_file("sample", doughnut)
    usual = run_command("{options} -o a")
    expect usual.exit_code == 0 and run_command("{options} --wall {tenth} -o b") == usual
    expect read_file("a/puzzle.svg") == read_file("b/puzzle.svg")
    expect read_file("a/key.svg") == read_file("b/key.svg")
  })
}

// The last caption of a page that was saved.
fn small_print(path: Str) -> Text {
  page = read_file(path) else panic("it was saved")
  last = page.split_text("<text").last() else panic("a page has captions")
  (last.cut('>').1 else panic("the tag is closed")).cut('<').0
}

test "the small print ends with the walls' thickness, and the report doesn't" with scenarios {
  (wall, ending) = each(
    ("2", ", walls 2 mm"),
    ("1.0", ", walls 1 mm"),
    ("1.50", ", walls 1.5 mm"),
    ("0.806", ", walls 0.81 mm"),
    ("0.804", ""),
    ("0.8", ""),
  )

  with_tool(() => {
    write_file("cat", cat)
    result = run_command("cat --age 8 --wall {wall} -o out")
    expect result.exit_code == 0 and not result.stdout.contains("walls")
    for name in ["puzzle", "key"] {
      expect small_print("out/{name}.svg") == "Ages 8-9 · square cells of 8 mm, seed 1{ending}"
    }
  })
}

// The options that some small print gives, as in "Ages 8-9 · hex cells of 8 mm, seed 1, walls 2
// mm".
fn options_in(print: Str) -> Text {
  words = print.replace(",", "").replace("-", " -").replace("+", " +")
  [_, age, _, _, shape, _, _, size, _, _, seed, ..] = words.words().list() else panic("it's whole")
  wall = print.cut_text("walls ").1.map(rest => " --wall {rest.cut(' ').0}") else ""
  "--age {age} --cells {shape} --cell-size {size} --seed {seed}{wall}"
}

type Thousandths = Int where 200 <= it <= 3000

test "the small print alone makes the same pages again, so no other maze has it" (
  wanted: Grade,
  shape: Shape,
  seed: u8,
  wall: Thousandths?,
) with scenarios {
  set_time_limit(120s)
  chosen = wall.map(thousandths => " --wall {F64(thousandths) / 1000.0}") else ""
  options = "--age {4 + 2 * Int(wanted)} --cells {shape.name} --seed {seed}{chosen}"
  with_tool(() => {
    write_file("cat", cat)
    if run_command("cat {options} -o a").exit_code == 1 { return }
    expect run_command("cat {options_in(small_print("a/key.svg"))} -o b").exit_code == 0
    expect read_file("a/puzzle.svg") == read_file("b/puzzle.svg")
    expect read_file("a/key.svg") == read_file("b/key.svg")
  })
}

test "a wall that's out of range or isn't a number is refused" with scenarios {
  out_of_range = ["0.19", "3.01", "0.199", "3.001", "0", "-1", "1e30"]
  with_tool(() => {
    write_file("shape", "0 0\n100 0\n100 100\n0 100\n")
    for wall in out_of_range[..] + ["bold", "nan", "inf", "1,5", "1mm"] {
      result = run_command("shape --age 4 --wall {wall} -o out")
      expect result.exit_code == 2 and result.stdout == "" and result.stderr.contains("--wall")
      if out_of_range.has(wall) {
        expect result.stderr.contains("--wall: must be from 0.2 to 3")
      }

      expect read_file("out/puzzle.svg") is none and read_file("out/key.svg") is none
    }
  })
}

test "a wall that leaves no room for a pencil is refused" with scenarios {
  options = each("--age 12 --cells hex", "--age 8 --cell-size 5")
  with_tool(() => {
    expect run_command("box {options} --wall 2.5 -o out") == refused(
      1,
      "walls of 2.5 mm leave no room for a pencil between them. "
        + "Try a thinner --wall, or a larger --cell-size",
    )
    expect read_file("out/puzzle.svg") is none and read_file("out/key.svg") is none
  })
}

test "walls that are too thick are blamed only if there's room for the doors" with scenarios {
  options = "--age 12 --cells hex --wall 1.5"
  with_tool(() => {
    expect run_with(options, "{square}; start 0 85") == refused(
      1,
      "walls of 1.5 mm leave no room for a pencil between them. "
        + "Try a thinner --wall, or a larger --cell-size",
    )
    expect run_with(options, "{square}; start 85 85")
      == refused(1, "no door within 30 mm of the start on line 5")
    expect run_with(options, "0 0; 170 0; 170 4; 0 4; start 900 900")
      == refused(1, "the outline is too narrow everywhere for cells this wide")
  })
}

test "an outline has to be UTF-8 text, even in its comments" with scenarios {
  with_tool(() => {
    write_file("kitten", concat(["# K", [0xe4], "tzchen\n", cat]))
    expect run_command("kitten --age 8 -o out") == refused(2, "kitten: it isn't UTF-8 text")
  })
}

test "bad input is refused" with scenarios {
  with_tool(() => {
    write_file("typo", "0 0\n1 O\n")
    expect run_command("typo --age 5 -o out")
      == refused(2, "typo: line 2: expected two numbers, as in 12.5 40")
    expect run_command("lost --age 5 -o out") == refused(2, "lost: no such file or folder")
    for (options, reason) in [("--age 3", "4 or more"), ("--age 5 --cell-size 4", "a pencil")] {
      result = run_command("box {options} -o out")
      expect result.exit_code == 2 and result.stderr.contains(reason)
    }
  })
}

test "the outline isn't overwritten by a page" with scenarios {
  name = each("key.svg", "puzzle.svg")
  file: [u8] = each(cat, "0 0\n170 0\n170 170\n0 170\n".bytes)
  with_tool(() => {
    write_file(name, file)
    expect run_command("{name} --age 8 -o .")
      == refused(2, "{name}: a page would be saved over the outline")
    expect read_file_bytes(name) is some(kept) and kept == file
  })
}

test "a folder that can't be made is reported" with scenarios {
  with_tool(() => {
    expect run_command("box --age 5 -o thread") == refused(3, "thread: it isn't a folder")
  })
}

test "two runs into one folder act as if one ran after the other" with scenarios {
  with_tool(() => check_concurrent("box --age 5 --seed 1 -o out", "box --age 5 --seed 2 -o out"))
}

test "whatever fails, a key is only ever beside its own puzzle" with scenarios {
  with_tool(() => {
    expect run_command("box --age 5 --seed 1 -o out").exit_code == 0
    simulate(() => { _ = run_command("box --age 5 --seed 2 -o out") })
    puzzle_page = read_file("out/puzzle.svg") else panic("a save is all or nothing")
    if read_file("out/key.svg") is some(key) {
      expect key.contains("seed 2") == puzzle_page.contains("seed 2")
    }
  })
}
