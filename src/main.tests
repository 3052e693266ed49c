// These tests run the real main on a simulated machine. They cover the whole job, bad input and
// saving. The files in command/ use the same helpers, each for one subject.
import sim
import server/scenarios {
  CommandResult, check_concurrent, read_file, read_file_bytes, run_command, start_command,
  write_file,
}
import ./samples { cat, doughnut, fish, fish_with_eye, rocket }
import ./shapes { file_of, square }

pub fn with_tool(scene: fn()) {
  box = "0 0\n10 0\n10 3\n0 3\n"
  thread = "0 0\n100 0\n100 1\n0 1\n"
  scenarios.run(main, autostart: false, files: [("box", box), ("thread", thread)], scene)
}

pub fn refused(exit_code: u8, message: Str) -> CommandResult {
  CommandResult { exit_code, stderr: "mazes: {message}\n" }
}

// Runs on an outline whose lines are separated by semicolons.
pub fn run_with(options: Str, lines: Str) -> CommandResult {
  write_file("shape", file_of(lines))
  run_command("shape {options} -o out")
}

pub fn run_on(lines: Str) -> CommandResult { run_with("--age 8", lines) }

// Runs on an outline that's one cell wide everywhere, so that it holds only one maze. Where it ends
// in a thin bracket, that leaves no room for a door, and the exit comes before the last cell.
pub fn run_on_corridor(points: Str) -> CommandResult { run_with("--age 4 --cell-size 10", points) }

// The whole job

test "saves both pages, and reports the grade" with scenarios {
  with_tool(() => {
    expect run_command("box --age 5 --title Crate --paper letter -o book/p1") == CommandResult {
      stdout: """
        Maze: 56 square cells of 12 mm, seed 1, with 29 on the route
        Grade: ages 4-5 (6 forks, dead ends up to 6 deep, temptation 23)

        """,
    }

    puzzle_page = read_file("book/p1/puzzle.svg") else panic("it was saved")
    expect puzzle_page.contains(">Crate<")
      and puzzle_page.contains(`width="215.9mm" height="279.4mm"`)
    expect read_file("book/p1/key.svg") is some(key) and key.contains(">Key: Crate<")
  })
}

test "each sample outline gets a maze at every age, in every shape of cell" with scenarios {
  set_time_limit(120s)
  options = "--age {each(4, 6, 8, 10, 12)} --cells {each(Shape.all).name}"
  with_tool(() => {
    for sample in [cat, fish, fish_with_eye, doughnut, rocket] {
      write_file("sample", sample)
      expect run_command("sample {options} -o out").exit_code == 0
    }
  })
}

// Bad input

test "bad input is refused" with scenarios {
  with_tool(() => {
    write_file("typo", "0 0\n1 O\n")
    expect run_command("typo --age 5 -o out")
      == refused(2, "typo: line 2: expected two numbers, as in 12.5 40")
    expect run_command("lost --age 5 -o out") == refused(2, "lost: no such file or folder")
    for (options, reason) in [("--age 3", "4 or more"), ("--age 5 --cell-size 4", "a pencil")] {
      result = run_command("box {options} -o out")
      expect result.exit_code == 2 and result.stderr.contains(reason)
    }
  })
}

test "an outline has to be UTF-8 text, even in its comments" with scenarios {
  with_tool(() => {
    write_file("kitten", concat(["# K", [0xe4], "tzchen\n", cat]))
    expect run_command("kitten --age 8 -o out") == refused(2, "kitten: it isn't UTF-8 text")
  })
}

test "a bad hole is refused by its line" with scenarios {
  with_tool(() => {
    expect run_on("{square}; hole; 70 70; 100 70")
      == refused(2, "shape: line 5: a hole needs at least three points")
    expect run_on("{square}; hole; 70 70; 100 70; 85 100; hole; 40 40; 130 40; 130 130; 40 130")
      == refused(2, "shape: line 9: a hole must lie inside the outline, clear of other holes")
    expect run_on("{square}; hole; 70 70; 100 70; hole; 200 10; 210 10; 210 20")
      == refused(2, "shape: line 5: a hole needs at least three points")
  })
}

test "a second start or finish is refused" with scenarios {
  word = each("start", "finish")
  with_tool(() => {
    expect run_on("{word} 0 40; {square}; {word} 170 40")
      == refused(2, "shape: line 6: there is already a {word}")
  })
}

// Saving

test "the outline isn't overwritten by a page" with scenarios {
  name = each("key.svg", "puzzle.svg")
  file: [u8] = each(cat, "0 0\n170 0\n170 170\n0 170\n".bytes)
  with_tool(() => {
    write_file(name, file)
    expect run_command("{name} --age 8 -o .")
      == refused(2, "{name}: a page would be saved over the outline")
    expect read_file_bytes(name) is some(kept) and kept == file
  })
}

test "a folder that can't be made is reported" with scenarios {
  with_tool(() => {
    expect run_command("box --age 5 -o thread") == refused(3, "thread: it isn't a folder")
  })
}

test "two runs into one folder act as if one ran after the other" with scenarios {
  with_tool(() => check_concurrent("box --age 5 --seed 1 -o out", "box --age 5 --seed 2 -o out"))
}

test "whatever fails, a key is only ever beside its own puzzle" with scenarios {
  with_tool(() => {
    expect run_command("box --age 5 --seed 1 -o out").exit_code == 0
    simulate(() => { _ = run_command("box --age 5 --seed 2 -o out") })
    puzzle_page = read_file("out/puzzle.svg") else panic("a save is all or nothing")
    if read_file("out/key.svg") is some(key) {
      expect key.contains("seed 2") == puzzle_page.contains("seed 2")
    }
  })
}
