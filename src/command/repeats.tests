// That the command makes the same pages again, and that their small print says how.
import codec
import sha256
import server/scenarios { read_file, run_command, write_file }
import ../grade { Grade }
import ../main { with_tool }
import ../samples { cat, doughnut, fish, rocket }
import ../tiling { Shape }

// The last caption of a page that was saved.
fn small_print(path: Str) -> Text {
  page = read_file(path) else panic("it was saved")
  last = page.split_text("<text").last() else panic("a page has captions")
  (last.cut('>').1 else panic("the tag is closed")).cut('<').0
}

// The options that some small print gives. It reads like this:
// "Ages 8-9 · hex cells of 8 mm, seed 1, walls 2 mm".
fn options_in(print: Str) -> Text {
  words = print.replace(",", "").replace("-", " -").replace("+", " +")
  [_, age, _, _, shape, _, _, size, _, _, seed, ..] = words.words().list() else panic("it's whole")
  wall = print.cut_text("walls ").1.map(rest => " --wall {rest.cut(' ').0}") else ""
  "--age {age} --cells {shape} --cell-size {size} --seed {seed}{wall}"
}

type Thousandths = Int where 200 <= it <= 3000

test "a seed makes the same pages again" with scenarios {
  with_tool(() => {
    for options in ["--seed -4 -o a", "--seed -4 -o b", "--seed 5 -o c"] {
      expect run_command("box --age 6 --cells ring {options}").exit_code == 0
    }

    expect read_file("a/puzzle.svg") == read_file("b/puzzle.svg")
    expect read_file("a/key.svg") == read_file("b/key.svg")
    expect read_file("a/key.svg") != read_file("c/key.svg")
  })
}

// The editor's book has these pages, so they mustn't change. Each sum is of one sample's puzzles
// and keys, in every shape of cell and at every age.
test "with no marks and no --wall, the pages are the same as ever" with scenarios {
  set_time_limit(120s)
  (sample, sum) = each(
    (cat, "2b4f55605069c11f"),
    (fish, "20cc8f913f8e948b"),
    (rocket, "ae5e51cf1bbde963"),
    (doughnut, "7f2dc316f3761751"),
  )

  with_tool(() => {
    write_file("sample", sample.replace("start", "# start").replace("finish", "# finish"))
    var saved = ""
    for shape in Shape.all {
      for age in 4..=12 by 2 {
        expect run_command("sample --age {age} --cells {shape.name} -o out").exit_code == 0
        for name in ["puzzle", "key"] {
          saved.add(read_file("out/{name}.svg") else panic("it was saved"))
        }
      }
    }

    expect codec.hex(sha256.sha256(saved)).starts_with(sum)
  })
}

test "the small print ends with the walls' thickness, and the report doesn't" with scenarios {
  (wall, ending) = each(
    ("2", ", walls 2 mm"),
    ("1.0", ", walls 1 mm"),
    ("1.50", ", walls 1.5 mm"),
    ("0.806", ", walls 0.81 mm"),
    ("0.804", ""),
    ("0.8", ""),
  )

  with_tool(() => {
    write_file("cat", cat)
    result = run_command("cat --age 8 --wall {wall} -o out")
    expect result.exit_code == 0 and not result.stdout.contains("walls")
    for name in ["puzzle", "key"] {
      expect small_print("out/{name}.svg") == "Ages 8-9 · square cells of 8 mm, seed 1{ending}"
    }
  })
}

test "the small print alone makes the same pages again, so no other maze has it" (
  wanted: Grade,
  shape: Shape,
  seed: u8,
  wall: Thousandths?,
) with scenarios {
  set_time_limit(120s)
  chosen = wall.map(thousandths => " --wall {F64(thousandths) / 1000.0}") else ""
  options = "--age {4 + 2 * Int(wanted)} --cells {shape.name} --seed {seed}{chosen}"
  with_tool(() => {
    write_file("cat", cat)
    if run_command("cat {options} -o a").exit_code == 1 { return }
    expect run_command("cat {options_in(small_print("a/key.svg"))} -o b").exit_code == 0
    expect read_file("a/puzzle.svg") == read_file("b/puzzle.svg")
    expect read_file("a/key.svg") == read_file("b/key.svg")
  })
}
