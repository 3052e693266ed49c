// Reads the outline and the options, saves the two pages, and prints a report.
import cli
import io
import system
import ./board { CellSize, Wall }
import ./grade { Age, Grade }
import ./outline { Outline, OutlineError }
import ./pages { Layout, Paper }
import ./puzzle { NoPuzzle, Request }
import ./report
import ./tiling { Shape }

// Carves a maze inside an outline, and saves puzzle.svg and key.svg.
data Options {
  outline: cli.File,             // a text file with one point on each line, as "x y"
  out: cli.File,                 // the folder to save the pages in
  age: Age,                      // the age of the child, from 4 up
  cells: Shape = :square,        // the shape of the cells
  seed: Int = 1,                 // each seed gives another maze
  title: Text = "Find the way",  // the heading of the page
  paper: Paper = :a4,            // the size of the page
  cell_size: CellSize?,          // in millimeters, if the age shouldn't decide it
  wall: Wall?,                   // the walls' thickness in millimeters, from 0.2 to 3
}

Options is cli.Cli {
  outline as "OUTLINE",
  out as "-o --out FOLDER",
  age as "--age YEARS",
  cells as "--cells",
  title as "--title TEXT",
  paper as "--paper",
  cell_size as "--cell-size MM",
  wall as "--wall MM"
}

type Failure = no_maze(Text) | bad_input(Text) | not_saved(Text)

fn read_outline(file: cli.File, paper: Paper) -> Outline {
  Outline.place(outline.parse(io.read_text(file.path())), paper.frame()) catch e {
    fail Failure.bad_input(match e {
      io.Error(reason) => reason.unquoted()
      OutlineError(problem) => "{file.text()}: {problem.message()}"
    })
  }
}

// The old key goes first and the new one last, so that whatever fails, a key that's in the folder
// solves the puzzle beside it. The lock does the same for two runs at once.
fn save_pages(folder: Path, puzzle_page: Str, key_page: Str) {
  claim before io.remove(_, _) { io.lock returned _ and io.save never called }
  claim before io.save(path, text, is_durable) {
    is_durable
      and io.remove(key_in(folder), true) returned _
      and if io.save never called {
        path == puzzle_in(folder) and text == puzzle_page
      } else {
        io.save(puzzle_in(folder)) returned _ and path == key_in(folder) and text == key_page
      }
  }

  claim if succeeds { io.save(key_in(folder)) returned _ }
  claim never uses files except [io.make_folders, io.lock, io.remove, io.save]

  io.make_folders(folder)
  _lock = io.lock("{folder}/")
  io.remove(key_in(folder))
  io.save(puzzle_in(folder), puzzle_page)
  io.save(key_in(folder), key_page)
}

fn puzzle_in(folder: Path) -> Path { "{folder}/puzzle.svg" }

fn key_in(folder: Path) -> Path { "{folder}/key.svg" }

fn refuse_to_overwrite(file: cli.File, folder: Path) {
  is_a_page = (io.is_same_file(file.path(), puzzle_in(folder))
      or io.is_same_file(file.path(), key_in(folder))) catch e {
    // If there's a file in the folder's place, saving says so.
    if e.reason is :not_folder { return }
    fail Failure.not_saved(e.unquoted())
  }

  if is_a_page {
    fail Failure.bad_input("{file.text()}: a page would be saved over the outline")
  }
}

fn run(options: Options) {
  // No file is touched unless a maze was made, and `make` only returns one that suits the age.
  claim before save_pages(_, _, _) { puzzle.make returned _ }
  claim before save_pages(folder, _, _) { refuse_to_overwrite(options.outline, folder) returned _ }
  claim never uses files except [io.read_text, io.is_same_file, save_pages]

  // Both pages show the puzzle that was made for the chosen age, cells, walls and seed.
  claim before save_pages(_, page, key) {
    any puzzle.make(_, request) returned made {
      request.grade == Grade.for_age(options.age)
        and request.shape == options.cells
        and request.seed == options.seed
        and request.cell_size == options.cell_size
        and identical(request.wall, options.wall)
        and pages.puzzle_page(made) returned page
        and pages.key_page(made) returned key
    }
  }

  // Nothing that changes from run to run can get into the pages.
  claim never uses Random except [io.read_text, save_pages]
  claim never uses Clock except [io.read_text, save_pages]

  placed = read_outline(options.outline, options.paper)
  refuse_to_overwrite(options.outline, options.out.path())
  request = Request {
    shape: options.cells,
    grade: Grade.for_age(options.age),
    seed: options.seed,
    cell_size: options.cell_size,
    wall: options.wall,
  }

  made = puzzle.make(placed, request) catch e { fail Failure.no_maze(report.refusal(e, request)) }

  layout = Layout { paper: options.paper, title: options.title }
  save_pages(
    options.out.path(),
    pages.puzzle_page(made, layout),
    pages.key_page(made, layout),
  ) catch e {
    fail Failure.not_saved(e.unquoted())
  }

  for line in report.lines(made) { Console.print(line) }
}

fn main() -> u8 {
  options = cli.read<Options>("mazes") catch e { return cli.report(e) }
  run(options) catch failure {
    (exit_code, message) = match failure {
      :no_maze(message) => (u8(1), message)
      :bad_input(message) => (u8(2), message)
      :not_saved(message) => (u8(3), message)
    }

    return io.report(exit_code, "mazes: {system.unquoted_line(message)}")
  }

  0
}
