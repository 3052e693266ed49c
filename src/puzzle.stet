// Makes a whole puzzle from an outline.
import random
import ./board { Board, CellSize }
import ./carve { Site }
import ./doors { Doors }
import ./geometry
import ./grade { Grade, Measures }
import ./maze { Maze }
import ./outline { Outline }
import ./tiling { Shape }

pub data Request { shape: Shape, grade: Grade, seed: Int, cell_size: CellSize? = none }

pub type Puzzle {
  pub readonly outline: Outline,
  pub readonly board: Board,
  pub readonly doors: Doors,
  pub readonly maze: Maze,
  site: Site,
}

// These are worked out from the finished maze, and never from what was asked for.
pub fn Puzzle.measures(self) -> Measures { @site.measure(@maze) }

// The nearest maze to the grade that was found.
pub data Miss { cell_size: CellSize, cell_count: Size, measures: Measures }

pub type NoPuzzle = no_room | unsuitable(Miss)

// Younger hands get wider passages.
table usual_cell_size(grade: Grade) -> CellSize {
  :first  => 12
  :easy   => 10
  :medium => 8
  :hard   => 6
  :expert => 5
}

const moves = 20_000

pub fn make(outline: Outline, request: Request) -> Puzzle {
  claim if succeeds { result.measures().suits(request.grade) }

  cell_size = request.cell_size else usual_cell_size(request.grade)
  puzzle = attempt(outline, request, cell_size) else fail NoPuzzle.no_room
  measures = puzzle.measures()
  if measures.suits(request.grade) { return puzzle }
  fail NoPuzzle.unsuitable(Miss { cell_size, cell_count: puzzle.maze.size(), measures })
}

// The best maze that's found with cells of one size, or none if there's no room for two doors.
fn attempt(outline: Outline, request: Request, cell_size: CellSize) -> Puzzle? {
  fitted = board.fit(outline, request.shape, cell_size)
  ends = try doors.choose(fitted, outline)
  site = site_of(fitted, ends)
  var rng = random.new(request.seed)
  maze = carve.adjust(site, carve.carve(site, edit rng), request.grade, moves, edit rng)
  Puzzle { outline, board: fitted, doors: ends, maze, site }
}

fn site_of(fitted: Board, ends: Doors) -> Site {
  exit = ends.exit.side.middle()
  Site {
    neighbors: fitted.neighbors(),
    entrance: ends.entrance.cell,
    exit: ends.exit.cell,
    // Whole millimeters, so that a difference too small to see doesn't make a lure.
    exit_distances: fitted.cells.map(cell => {
      geometry.distance(cell.center, exit).round().to_int() else panic("cells are on the page")
    }),
  }
}
