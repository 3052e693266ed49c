// Fits cells inside an outline.
import graph
import ./geometry { Point, point }
import ./maze { Neighbors }
import ./outline { Outline, edge_width, touching }
import ./tiling { Cell, Place, Shape, Side }

// A pencil needs this many millimeters between two walls.
const pencil = 2.8

// In millimeters. At this size a pencil just passes between the usual walls.
pub const smallest_cell = 5

pub type CellSize = Int where it >= smallest_cell, "must be 5 or more, to leave room for a pencil"

// The thickness that the editor asks for, in millimeters.
pub type Wall = F64 where 0.2 <= it <= 3.0, "must be from 0.2 to 3"

// Cells that are wholly inside an outline, and all connected. A cell's number is its index.
pub type Board {
  pub readonly cell_size: CellSize,
  pub readonly wall_width: F64,
  pub readonly cells: List<Cell>,
  numbers: Map<Place, Size>,
}
  claim every place, number in @numbers { number < @cells.size and @cells[number].place == place }
  claim every cell in @cells { @numbers.has(cell.place) }

// Whether the walls are the editor's, to the nearest hundredth, or else a tenth of the cell size.
pub spec fn Board.has_walls(self, wanted: Wall?) -> Bool {
  asked = wanted else return identical(@wall_width, F64(@cell_size) / 10.0)
  identical(@wall_width, asked.round_to(2))
}

// Tries several positions of the tiling, and keeps the one that connects the most cells. The board
// is empty if no cell fits. If the finish is in a hole, rings have just one position: around it.
pub fn fit(outline: Outline, shape: Shape, cell_size: CellSize, wall: Wall? = none) -> Board {
  claim result.cell_size == cell_size
  claim result.has_walls(wall)

  wall_width = wall.map(asked => asked.round_to(2)) else usual_wall(cell_size)
  empty = Board { cell_size, wall_width, cells: [], numbers: Map() }
  if shape == :ring and outline.finish?.hole is some(hole) {
    hub = outline.holes[hole].bounds.center()
    return empty.holding(empty.cells_inside(outline, shape, hub)).largest_piece()
  }

  size = F64(cell_size)
  middle = roomiest_point(outline)
  var best = empty

  // The symmetrical positions come first, so that they win a tie.
  shifts = [0.0, 0.5, 0.25, -0.25]
  for y in shifts {
    for x in shifts {
      cells = empty.cells_inside(outline, shape, middle + point(x, y).scale(size))
      board = empty.holding(cells).largest_piece()

      // Rings look lopsided off center, so they only move if a neck cuts something off.
      is_whole = not cells.is_empty() and board.cells.size == cells.size
      if shape == :ring and x == 0.0 and y == 0.0 and is_whole { return board }
      if board.cells.size > best.cells.size { best = board }
    }
  }

  best
}

fn Board.cells_inside(self, outline: Outline, shape: Shape, origin: Point) -> List<Cell> {
  var cells = tiling.cells(shape, F64(@cell_size), origin, outline.bounds())
  cells.retain(cell => outline.encloses(cell.polygon(), @margin()))
  cells
}

pub fn usual_wall(cell_size: CellSize) -> F64 { F64(cell_size) / 10.0 }

// How far the cells keep from every edge. A bold wall moves them only as far as keeps it off the
// edge's line, so that the maze is the usual one wherever it can be.
fn Board.margin(self) -> F64 {
  usual = usual_wall(@cell_size)
  if @wall_width <= usual { usual } else { max(usual, (@wall_width + edge_width) / 2.0) }
}

// About the point inside that's farthest from the edge and the holes. Rings look best around it.
fn roomiest_point(outline: Outline) -> Point {
  center = outline.bounds().center()
  step = outline.bounds().size().scale(1.0 / 32.0)
  var best = center, best_score = -F64.infinity()
  for row in -15..=15 {
    for column in -15..=15 {
      at = center + point(F64(column), F64(row)).times(step)
      if not outline.contains(at) { continue }
      room = outline.tree.nearest(at).line.distance_to(at)

      // Along a corridor of even width, the middle of the picture wins.
      score = room - geometry.distance(at, center) / 100.0
      if score > best_score {
        best = at
        best_score = score
      }
    }
  }

  best
}

// A board with the same cell size and walls, and these cells.
fn Board.holding(self, take cells: List<Cell>) -> Board {
  var numbers = Map<Place, Size>()
  for number, cell in cells { numbers[cell.place] = number }
  Board { cell_size: @cell_size, wall_width: @wall_width, cells, numbers }
}

// Drops the cells that narrow necks cut off from the largest group.
fn Board.largest_piece(self) -> Board {
  pieces = @graph().connected_components().to_lists()
  largest = pieces.max_by(piece => piece.size) else return self
  @holding(largest.map(number => @cells[number]))
}

// Whether a pencil could pass through every cell, whichever of its sides were walls.
pub fn Board.has_room_for_pencil(self) -> Bool {
  @cells.all(cell => cell.narrowest_gap() - @wall_width >= pencil - touching)
}

// About how many square millimeters the cells cover.
pub fn Board.area(self) -> F64 { F64(@cells.size) * F64(@cell_size).powi(2) }

// The number of the cell beyond a side, or none at the edge of the board.
pub fn Board.beyond(self, side: Side) -> Size? {
  claim if result is some(number) { number < @cells.size and @cells[number].place == side.beyond }
  claim if result is none {
    every cell in @cells { cell.place != side.beyond }
  }

  @numbers.get(side.beyond)
}

pub fn Board.neighbors(self) -> Neighbors {
  claim result.size == @cells.size
  claim every number, cell in @cells {
    every next in result[number] {
      any side in cell.sides { @beyond(side) == next }
    }
  }

  @cells.map(cell => cell.sides.filter_map(side => @beyond(side)))
}

pub fn Board.graph(self) -> graph.Graph {
  graph.Graph.of(@neighbors(), (edges, neighbors) => for next in neighbors { edges.add(next) })
}
