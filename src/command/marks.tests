// How the command follows a start and a finish, and when it refuses one.
import server/scenarios { CommandResult, read_file }
import ../main { refused, run_on, run_on_corridor, run_with, with_tool }
import ../shapes { square, towers }

test "the route runs from the start to the finish" with scenarios {
  with_tool(() => {
    expect run_on_corridor("{towers}; start 340 75; finish 95 20") == CommandResult {
      stdout: """
        Maze: 22 square cells of 10 mm, seed 1, with 14 on the route
        Grade: ages 4-5 (3 forks, dead ends up to 4 deep, temptation 8)

        """,
    }
  })
}

test "with only a start, the route runs to the far end" with scenarios {
  with_tool(() => {
    expect run_on_corridor("start 255,20  # the top of the last tower; {towers}") == CommandResult {
      stdout: """
        Maze: 22 square cells of 10 mm, seed 1, with 15 on the route
        Grade: ages 4-5 (3 forks, dead ends up to 3 deep, temptation 7)

        """,
    }
  })
}

test "the route ends in the hole that has the finish" with scenarios {
  with_tool(() => {
    result = run_on_corridor(
      "0 0; 80 0; 80 -20; 98 -20; 98 0; 170 0; 170 70; 0 70;"
        + "hole; 18 18; 152 18; finish 40 22; 152 52; 18 52; start -3 30"
    )
    expect result == CommandResult {
      stdout: """
        Maze: 42 square cells of 10 mm, seed 1, with 36 on the route
        Grade: ages 4-5 (2 forks, dead ends up to 4 deep, temptation 10)

        """,
    }
  })
}

test "both doors may open into a bay" with scenarios {
  with_tool(() => {
    result = run_on_corridor(
      "0 0; 18 0; 18 62; 152 62; 152 0; 170 0; 170 80; 119 80; 119 100; 101 100; 101 80; 69 80;"
        + "69 100; 51 100; 51 80; 0 80; start 30 42; finish 140 32"
    )
    expect result == CommandResult {
      stdout: """
        Maze: 32 square cells of 10 mm, seed 1, with 23 on the route
        Grade: ages 4-5 (3 forks, dead ends up to 3 deep, temptation 10)

        """,
    }
  })
}

test "the doors are exchanged before carving, if each would be at the other's mark" with scenarios {
  (marks, grade) = each(
    ("start 67 42; finish 64 42", "dead ends up to 6 deep, temptation 8"),
    ("start 64 42; finish 67 42", "dead ends up to 4 deep, temptation 6"),
  )

  with_tool(() => {
    lines = "0 24; 66 24; 66 0; 84 0; 84 24; 170 24; 170 42; 0 42; {marks}"
    expect run_with("--age 4 --cell-size 12", lines) == CommandResult {
      stdout: """
        Maze: 15 square cells of 12 mm, seed 1, with 3 on the route
        Grade: ages 4-5 (2 forks, {grade})

        """,
    }
  })
}

test "the finish is refused if an exchange would put a door out of reach" with scenarios {
  with_tool(() => {
    lines = "0 24; 66 24; 66 0; 84 0; 84 24; 170 24; 170 42; 0 42; start 116 62; finish 112 41"
    expect run_with("--age 4 --cell-size 12", lines)
      == refused(1, "no door within 30 mm of the finish on line 10")
  })
}

test "a mark that's far from every door is refused" with scenarios {
  word = each("start", "finish")
  with_tool(() => {
    expect run_on("{square}; {word} 85 85")
      == refused(1, "no door within 30 mm of the {word} on line 5")
    expect read_file("out/puzzle.svg") is none
  })
}

test "a mark in a hole that's too small for its sign is refused" with scenarios {
  with_tool(() => {
    expect run_on("{square}; hole; 81 81; 89 81; 89 89; 81 89; start 0 40; finish 85 85")
      == refused(1, "no room for a door at the finish on line 11")
  })
}

test "a mark in a bay that's too narrow for its sign is refused" with scenarios {
  with_tool(() => {
    expect run_on("0 0; 82 0; 82 150; 88 150; 88 0; 170 0; 170 200; 0 200; start 82 75")
      == refused(1, "no door within 30 mm of the start on line 9")
  })
}

test "a mark beyond a second part of the picture gets no door through it" with scenarios {
  with_tool(() => {
    lines = "0 24; 44 24; 44 0; 62 0; 62 24; 92 24; 92 0; 110 0; 110 24; 170 24; 170 42; 3 42;"
      + "3 50; 150 50; 150 54; 0 54; start 75 56; finish 170 33"
    expect run_with("--age 4 --cell-size 12", lines)
      == refused(1, "no door within 30 mm of the start on line 17")
  })
}

test "an outline that's too narrow everywhere is refused for that, and not for its marks"
    with scenarios {
  with_tool(() => {
    expect run_on("0 0; 100 0; 100 1; 0 1; start 0 0; finish 900 900")
      == refused(1, "the outline is too narrow everywhere for cells this wide")
  })
}
