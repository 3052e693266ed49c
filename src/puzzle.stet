// Makes a whole puzzle from an outline.
import random
import ./board { Board, CellSize, Wall }
import ./carve { Site }
import ./doors { Doors }
import ./geometry
import ./grade { Grade, Measures }
import ./maze { Maze }
import ./outline { End, Mark, Outline }
import ./tiling { Shape }

pub data Request {
  shape: Shape,
  grade: Grade,
  seed: Int,
  cell_size: CellSize? = none,
  wall: Wall? = none,
}

pub type Puzzle {
  pub readonly outline: Outline,
  pub readonly shape: Shape,
  pub readonly seed: Int,
  pub readonly board: Board,
  pub readonly doors: Doors,
  pub readonly maze: Maze,
  site: Site,
}
  // The maze has this board's cells, its passages go through this board's shared walls, and it runs
  // between the cells of these doors.
  claim @maze.fits(@board.neighbors())
  claim @maze.entrance == @doors.entrance.cell and @maze.exit == @doors.exit.cell
  claim @maze.entrance != @maze.exit
  claim @doors.entrance.is_on(@board) and @doors.exit.is_on(@board)
  // The way in is at the editor's start, and the way out at her finish.
  claim @doors.entrance.is_at(@outline.start) and @doors.exit.is_at(@outline.finish)
  claim not @doors.are_swapped(@outline.start, @outline.finish)
  // Lures are judged by this board and this exit.
  claim @site.exit_distances == site_of(@board, @doors).exit_distances

// These are worked out from the finished maze, and never from what was asked for.
pub fn Puzzle.measures(self) -> Measures {
  claim result == grade.measure(@maze, site_of(@board, @doors).exit_distances)

  @site.measure(@maze)
}

// The best maze that was found with one cell size, though it doesn't suit the age.
pub data Miss { cell_size: CellSize, cell_count: Size, measures: Measures }

pub type NoPuzzle = no_room | no_door(End, Mark) | thick_walls(F64) | unsuitable(Miss)

// How far a cell size got before it failed. If they all fail, the editor hears of the first that
// got the furthest.
table progress(problem: NoPuzzle) -> Int {
  :no_room        => 0
  :no_door(_, _)  => 1
  :thick_walls(_) => 2
  :unsuitable(_)  => 3
}

// The cell sizes to try, in order. Younger hands get wider passages. If the first size doesn't
// work, a roomy outline needs larger cells to keep its dead ends short, and a slim one needs
// smaller cells to have enough forks.
fn cell_sizes(grade: Grade) -> List<CellSize> {
  match grade {
    :first => [12, 13, 11, 14, 10, 16, 9, 18, 8, 20]
    :easy => [10, 11, 9, 12, 8, 14, 7]
    :medium => [8, 9, 7, 10, 6, 12]
    :hard => [6, 7, 5, 8]
    :expert => [5, 6]
  }
}

// How many walls the search tries to move, at each cell size.
const moves = 30_000

pub fn make(outline: Outline, request: Request) -> Puzzle {
  claim if succeeds { result.measures().suits(request.grade) }
  claim if succeeds { identical(result.outline, outline) }
  claim if succeeds and request.cell_size is some(size) { result.board.cell_size == size }
  claim if succeeds { result.board.has_walls(request.wall) }

  // However bold the walls are, they leave a pencil 2.8 mm in every cell.
  claim if succeeds {
    every cell in result.board.cells {
      cell.narrowest_gap() - result.board.wall_width >= 2.8 - 1e-9
    }
  }

  // No cell, even past the exit, is farther from the route than the age's deepest dead end may be.
  claim if succeeds { result.maze.keeps_near_route(request.grade.deepest.high) }

  sizes: List<CellSize> = if request.cell_size is some(size) {
    [size]
  } else {
    cell_sizes(request.grade)
  }

  smallest = sizes.min() else panic("every age has a cell size")
  var problem = NoPuzzle.no_room, last_resort: Puzzle? = none
  for cell_size in sizes {
    puzzle = attempt(outline, request, cell_size) catch reason {
      if progress(reason) > progress(problem) { problem = reason }
      continue
    }

    if puzzle.fills_outline(request, smallest) { return puzzle }
    if last_resort is none { last_resort = puzzle }
  }

  last_resort else fail problem
}

// Whether the maze covers at least half of what the smallest cells would. Larger cells can break up
// at a bend or a neck, and leave a suitable maze in one corner of the picture.
fn Puzzle.fills_outline(self, request: Request, smallest: CellSize) -> Bool {
  @board.cell_size == smallest
    or 2.0 * @board.area() >= board.fit(@outline, request.shape, smallest, request.wall).area()
}

// Makes a puzzle with cells of one size, or fails with the first thing that it lacks.
fn attempt(outline: Outline, request: Request, cell_size: CellSize) -> Puzzle {
  fitted = board.fit(outline, request.shape, cell_size, request.wall)
  ends = doors.choose(fitted, outline) catch reason {
    fail match reason {
      :no_room => NoPuzzle.no_room
      :none_at(end, mark) => NoPuzzle.no_door(end, mark)
    }
  }

  if not fitted.has_room_for_pencil() { fail NoPuzzle.thick_walls(fitted.wall_width) }

  site = site_of(fitted, ends)
  var rng = random.new(request.seed)
  maze = carve.adjust(site, carve.carve(site, edit rng), request.grade, moves, edit rng)
  puzzle = Puzzle {
    outline,
    shape: request.shape,
    seed: request.seed,
    board: fitted,
    doors: ends,
    maze,
    site,
  }

  measures = puzzle.measures()
  if not measures.suits(request.grade) {
    fail NoPuzzle.unsuitable(Miss { cell_size, cell_count: puzzle.maze.size(), measures })
  }

  puzzle
}

fn site_of(fitted: Board, ends: Doors) -> Site {
  exit = ends.exit.side.middle()
  Site {
    neighbors: fitted.neighbors(),
    entrance: ends.entrance.cell,
    exit: ends.exit.cell,
    // Whole millimeters, so that a difference too small to see doesn't make a lure.
    exit_distances: fitted.cells.map(cell => {
      geometry.distance(cell.center, exit).round().to_int() else panic("cells are on the page")
    }),
  }
}
