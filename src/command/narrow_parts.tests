// What the command leaves out as too narrow, and how it reports that.
import server/scenarios { CommandResult, run_command, write_file }
import ../main { run_on, run_on_corridor, run_with, with_tool }
import ../samples { cat }
import ../shapes { square, towers }

// Runs on the square with a hole of 2 by 2 at each x and y from 40 to 130, by tens, that `has`
// passes.
fn run_on_seeds(has: fn(Int, Int) -> Bool) -> CommandResult {
  var lines = Text(square)
  for x in 40..=130 by 10 {
    for y in 40..=130 by 10 {
      if has(x, y) {
        lines.add("; hole; {x} {y}; {x + 2} {y}; {x + 2} {y + 2}; {x} {y + 2}")
      }
    }
  }

  run_with("--age 6", lines)
}

test "a narrow part is reported" with scenarios {
  with_tool(() => {
    write_file("radio", "# A radio\n0 0\n80 0\n80 -40\n82 -40\n82 0\n100 0\n100 60\n0 60\n")
    expect run_command("radio --age 6 -o out").stdout.lines()[2..]
      == ["Left out as too narrow: 138 mm of the outline at the top right, from line 3 to line 6"]
  })
}

test "the cat in README.md has all three of its narrow parts reported" with scenarios {
  with_tool(() => {
    write_file("cat", cat)
    expect run_command("cat --age 8 --cells hex --seed 3 -o out") == CommandResult {
      stdout: """
        Maze: 230 hex cells of 8 mm, seed 3, with 81 on the route
        Grade: ages 8-9 (18 forks, dead ends up to 20 deep, temptation 125)
        Left out as too narrow: 9 mm of the outline at the top, from line 5 to line 7
        Left out as too narrow: 201 mm of the outline at the right, from line 15 to line 27
        Left out as too narrow: 8 mm of the outline at the top left, from line 37 to line 3

        """,
    }
  })
}

test "a report counts the comments of a Windows file among its lines" with scenarios {
  lines = "# three towers;{towers.replace("; ", ";").replace(" ", ",")};"
    + "start 0,75 # the gate;finish 340,75;"
  with_tool(() => {
    result = run_with("--age 5 --cell-size 10 --paper letter", lines.replace(";", "\r;"))
    expect result == CommandResult {
      stdout: """
        Maze: 21 square cells of 10 mm, seed 1, with 17 on the route
        Grade: ages 4-5 (2 forks, dead ends up to 2 deep, temptation 4)
        Left out as too narrow: 28 mm of the outline at the top right, from line 11 to line 14

        """,
    }
  })
}

test "even a hole that would fit inside one cell cuts a corridor" with scenarios {
  with_tool(() => {
    result = run_on_corridor("0 0; 170 0; 170 15; 0 15; hole; 116 7; 117 7; 117 8; 116 8")
    expect result.exit_code == 1 and result.stdout == ""
    expect result.stderr.contains("The best in 11 cells of 10 mm had 0 forks")
  })
}

test "narrow parts beside holes are reported after the outline's, in file order" with scenarios {
  with_tool(() => {
    holes = "hole; 60 166; 110 166; 85 130; hole; 60 4; 110 4; 85 40; hole; 80 80; 90 80; 85 90"
    expect run_on("{square}; {holes}").stdout.lines()[2..] == [
      "Left out as too narrow: 51 mm of the outline at the top, from line 1 to line 2",
      "Left out as too narrow: 49 mm of the outline at the bottom, from line 3 to line 4",
      "Left out as too narrow: 49 mm of the hole at the bottom, from line 6 to line 7",
      "Left out as too narrow: 49 mm of the hole at the top, from line 10 to line 11",
    ]
  })
}

test "a thin tongue in a hole is reported as the hole's" with scenarios {
  with_tool(() => {
    hole = "hole; 40 40; 83 40; 83 100; 87 100; 87 40; 130 40; 130 130; 40 130"
    expect run_on("{square}; {hole}") == CommandResult {
      stdout: """
        Maze: 256 square cells of 8 mm, seed 1, with 97 on the route
        Grade: ages 8-9 (18 forks, dead ends up to 18 deep, temptation 112)
        Left out as too narrow: 124 mm of the hole at the middle, from line 7 to line 10

        """,
    }
  })
}

test "the space among many small holes is reported" with scenarios {
  with_tool(() => {
    expect run_on_seeds((_, _) => true) == CommandResult {
      stdout: """
        Maze: 156 square cells of 10 mm, seed 1, with 57 on the route
        Grade: ages 6-7 (9 forks, dead ends up to 12 deep, temptation 69)
        Left out as too narrow: the space among the holes

        """,
    }
  })
}

test "the space that small holes fence in is reported" with scenarios {
  with_tool(() => {
    expect run_on_seeds((x, y) => x is 40 | 130 or y is 40 | 130) == CommandResult {
      stdout: """
        Maze: 156 square cells of 10 mm, seed 1, with 87 on the route
        Grade: ages 6-7 (10 forks, dead ends up to 10 deep, temptation 65)
        Left out as too narrow: the space among the holes

        """,
    }
  })
}

test "small holes with cells between them aren't reported" with scenarios {
  with_tool(() => {
    expect run_on_seeds((x, y) => x is 40 | 130 and y is 40 | 130) == CommandResult {
      stdout: """
        Maze: 252 square cells of 10 mm, seed 1, with 99 on the route
        Grade: ages 6-7 (11 forks, dead ends up to 12 deep, temptation 79)

        """,
    }
  })
}
