// How the command follows --wall, and when it refuses one.
import server/scenarios { CommandResult, read_file, run_command, write_file }
import ../drawing { Drawing }
import ../main { refused, run_with, with_tool }
import ../samples { doughnut }
import ../shapes { square, towers }
import ../tiling { Shape }

// Checks the report of a run with `--wall`, and the thickness of the walls on both of its pages.
fn expect_walls(lines: Str, options: Str, wall: Str, maze: Str, grade: Str) {
  expect run_with("{options} --wall {wall}", lines)
    == CommandResult { stdout: "Maze: {maze}\nGrade: {grade}\n" }
  for name in ["puzzle", "key"] {
    page = read_file("out/{name}.svg") else panic("it was saved")
    expect Drawing.read(page).wall_width == wall.to_float()
  }
}

test "the program picks the cell size for a chosen wall" with scenarios {
  with_tool(
    () => expect_walls(
      "0 24; 44 24; 44 0; 62 0; 62 24; 92 24; 92 0; 110 0; 110 24; 170 24; 170 42; 0 42;"
        + "start 0 33; finish 170 33",
      "--age 4",
      "1.5",
      "17 square cells of 12 mm, seed 1, with 13 on the route",
      "ages 4-5 (2 forks, dead ends up to 2 deep, temptation 4)",
    )
  )
}

test "a wall may be as thin as 0.2 mm" with scenarios {
  with_tool(
    () => expect_walls(
      "{towers}; start 340 75; finish 95 20",
      "--age 4 --cell-size 10",
      "0.2",
      "22 square cells of 10 mm, seed 1, with 14 on the route",
      "ages 4-5 (3 forks, dead ends up to 4 deep, temptation 8)",
    )
  )
}

test "a wall may be as thick as 3 mm" with scenarios {
  with_tool(
    () => expect_walls(
      "0 40; 30 40; 30 0; 60 0; 60 40; 70 40; 70 0; 100 0; 100 40; 170 40; 170 70; 0 70;"
        + "start 0 55; finish 170 55",
      "--age 5 --cell-size 20",
      "3",
      "11 square cells of 20 mm, seed 1, with 7 on the route",
      "ages 4-5 (2 forks, dead ends up to 2 deep, temptation 4)",
    )
  )
}

test "the walls around a hole have the chosen thickness" with scenarios {
  with_tool(
    () => expect_walls(
      "0 0; 80 0; 80 -20; 98 -20; 98 0; 170 0; 170 70; 0 70;"
        + "hole; 18 18; 152 18; finish 40 22; 152 52; 18 52; start -3 30",
      "--age 4 --cell-size 10",
      "0.75",
      "42 square cells of 10 mm, seed 1, with 36 on the route",
      "ages 4-5 (2 forks, dead ends up to 4 deep, temptation 10)",
    )
  )
}

test "hex cells have the chosen wall" with scenarios {
  with_tool(
    () => expect_walls(
      "0 0; 100 0; 100 100; 0 100",
      "--age 6 --cells hex --cell-size 10 --seed 2",
      "1",
      "216 hex cells of 10 mm, seed 2, with 81 on the route",
      "ages 6-7 (11 forks, dead ends up to 12 deep, temptation 75)",
    )
  )
}

test "a tenth of the cell size gives the same pages as no --wall" with scenarios {
  (age, cell_size, tenth) = each((12, 5, "0.5"), (10, 7, "0.7"), (6, 11, "1.1"))
  options = "sample --age {age} --cells {each(Shape.all).name} --cell-size {cell_size}"
  with_tool(() => {
    write_file("sample", doughnut)
    usual = run_command("{options} -o a")
    expect usual.exit_code == 0 and run_command("{options} --wall {tenth} -o b") == usual
    expect read_file("a/puzzle.svg") == read_file("b/puzzle.svg")
    expect read_file("a/key.svg") == read_file("b/key.svg")
  })
}

test "a wall that's out of range or isn't a number is refused" with scenarios {
  out_of_range = ["0.19", "3.01", "0.199", "3.001", "0", "-1", "1e30"]
  with_tool(() => {
    write_file("shape", "0 0\n100 0\n100 100\n0 100\n")
    for wall in out_of_range[..] + ["bold", "nan", "inf", "1,5", "1mm"] {
      result = run_command("shape --age 4 --wall {wall} -o out")
      expect result.exit_code == 2 and result.stdout == "" and result.stderr.contains("--wall")
      if out_of_range.has(wall) {
        expect result.stderr.contains("--wall: must be from 0.2 to 3")
      }

      expect read_file("out/puzzle.svg") is none and read_file("out/key.svg") is none
    }
  })
}

test "a wall that leaves no room for a pencil is refused" with scenarios {
  options = each("--age 12 --cells hex", "--age 8 --cell-size 5")
  with_tool(() => {
    expect run_command("box {options} --wall 2.5 -o out") == refused(
      1,
      "walls of 2.5 mm leave no room for a pencil between them. "
        + "Try a thinner --wall, or a larger --cell-size",
    )
    expect read_file("out/puzzle.svg") is none and read_file("out/key.svg") is none
  })
}

test "walls that are too thick are blamed only if there's room for the doors" with scenarios {
  options = "--age 12 --cells hex --wall 1.5"
  with_tool(() => {
    expect run_with(options, "{square}; start 0 85") == refused(
      1,
      "walls of 1.5 mm leave no room for a pencil between them. "
        + "Try a thinner --wall, or a larger --cell-size",
    )
    expect run_with(options, "{square}; start 85 85")
      == refused(1, "no door within 30 mm of the start on line 5")
    expect run_with(options, "0 0; 170 0; 170 4; 0 4; start 900 900")
      == refused(1, "the outline is too narrow everywhere for cells this wide")
  })
}
