// How the command grades a maze, and refuses one that doesn't suit the age.
import server/scenarios { CommandResult, read_file, run_command, write_file }
import ../main { refused, run_on_corridor, with_tool }

test "nothing is saved if there's no maze for the age" with scenarios {
  with_tool(() => {
    expect run_command("thread --age 5 -o out")
      == refused(1, "the outline is too narrow everywhere for cells this wide")
    expect run_command("box --age 12 --cell-size 40 -o out") == refused(
      1,
      "found no maze for ages 12+, who need 30 to 50 forks, a deepest dead end of 32 to 60 "
        + "and temptation of 400 or more. "
        + "The best in 4 cells of 40 mm had 0 forks, dead ends up to 0 deep, temptation 0. "
        + "Try another age, seed, cell shape or cell size",
    )
    expect read_file("out/puzzle.svg") is none
  })
}

test "a maze that isn't tempting enough is refused for that reason" with scenarios {
  with_tool(() => {
    write_file("plank", "0 0\n150 0\n150 22\n0 22\n")
    result = run_command("plank --age 12 --cells hex --seed 5 --cell-size 5 -o out")
    expect result.exit_code == 1
    expect result.stderr.contains("had 30 forks, dead ends up to 37 deep, temptation 127")
    expect result.stderr.contains("temptation of 400 or more")
  })
}

test "a maze that ends at its exit has all of its side passages graded" with scenarios {
  with_tool(() => {
    result = run_on_corridor(
      "0 60; 80 60; 80 20; 110 20; 110 60; 160 60; 160 20; 190 20; 190 60; 340 60; 340 90; 0 90"
    )
    expect result == CommandResult {
      stdout: """
        Maze: 20 square cells of 10 mm, seed 1, with 16 on the route
        Grade: ages 4-5 (2 forks, dead ends up to 2 deep, temptation 4)

        """,
    }
  })
}

test "a passage past the exit can't make up for too few forks" with scenarios {
  with_tool(() => {
    result = run_on_corridor(
      "0 60; 60 60; 60 20; 90 20; 90 60; 270 60; 270 73; 336 73; 336 -16; 230 -16; 230 -20;"
        + "340 -20; 340 170; 230 170; 230 166; 336 166; 336 77; 270 77; 270 90; 0 90"
    )
    expect result.exit_code == 1 and result.stdout == ""
    expect result.stderr.contains("had 1 fork, dead ends up to 2 deep, temptation 2. Try")
  })
}

test "a passage past the exit can't make up for shallow dead ends" with scenarios {
  with_tool(() => {
    result = run_on_corridor(
      "0 60; 60 60; 60 40; 90 40; 90 60; 100 60; 100 40; 130 40; 130 60; 270 60; 270 73; 336 73;"
        + "336 -16; 230 -16; 230 -20; 340 -20; 340 170; 230 170; 230 166; 336 166; 336 77; 270 77;"
        + "270 90; 0 90"
    )
    expect result.exit_code == 1 and result.stdout == ""
    expect result.stderr.contains("had 2 forks, dead ends up to 1 deep, temptation 2. Try")
  })
}

test "a passage past the exit isn't in the report" with scenarios {
  with_tool(() => {
    result = run_on_corridor(
      "0 60; 60 60; 60 20; 90 20; 90 60; 100 60; 100 20; 130 20; 130 60; 270 60; 270 73; 336 73;"
        + "336 -16; 190 -16; 190 -20; 340 -20; 340 170; 190 170; 190 166; 336 166; 336 77; 270 77;"
        + "270 90; 0 90"
    )
    expect result == CommandResult {
      stdout: """
        Maze: 17 square cells of 10 mm, seed 1, with 9 on the route
        Grade: ages 4-5 (2 forks, dead ends up to 2 deep, temptation 4)
        Left out as too narrow: 547 mm of the outline at the right, from line 11 to line 22

        """,
    }
  })
}

test "a maze for the youngest may run on for six steps past the exit" with scenarios {
  with_tool(() => {
    result = run_on_corridor(
      "0 60; 20 60; 20 40; 50 40; 50 60; 60 60; 60 20; 90 20; 90 60; 200 60; 200 20; 230 20;"
        + "230 60; 250 60; 250 73; 336 73; 336 -76; 150 -76; 150 -80; 340 -80; 340 170; 150 170;"
        + "150 166; 336 166; 336 77; 250 77; 250 90; 0 90"
    )
    expect result == CommandResult {
      stdout: """
        Maze: 17 square cells of 10 mm, seed 1, with 7 on the route
        Grade: ages 4-5 (2 forks, dead ends up to 2 deep, temptation 3)
        Left out as too narrow: 707 mm of the outline at the right, from line 15 to line 26

        """,
    }
  })
}

test "a maze that runs on for seven steps past the exit is refused for that reason" with scenarios {
  with_tool(() => {
    result = run_on_corridor(
      "0 60; 20 60; 20 40; 50 40; 50 60; 60 60; 60 20; 90 20; 90 60; 200 60; 200 0; 230 0;"
        + "230 60; 250 60; 250 73; 336 73; 336 -76; 150 -76; 150 -80; 340 -80; 340 170; 150 170;"
        + "150 166; 336 166; 336 77; 250 77; 250 90; 0 90"
    )
    expect result.exit_code == 1 and result.stdout == ""
    expect result.stderr.contains(
      "had 2 forks, dead ends up to 2 deep, temptation 3. "
        + "It ran on for 7 steps past the exit, and the most is 6. Try"
    )
    expect read_file("out/puzzle.svg") is none
  })
}
