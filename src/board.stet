// Fits cells inside an outline.
import graph
import ./geometry { Point, point }
import ./maze { Neighbors }
import ./outline { Outline, edge_width, touching }
import ./tiling { Cell, Place, Shape, Side }

// A pencil needs this many millimeters between two walls.
const pencil = 2.8

// In millimeters. At this size a pencil just passes between the usual walls.
pub const smallest_cell = 5

pub type CellSize = Int where it >= smallest_cell, "must be 5 or more, to leave room for a pencil"

// The thickness that the editor asks for, in millimeters.
pub type Wall = F64 where 0.2 <= it <= 3.0, "must be from 0.2 to 3"

// Cells that are wholly inside an outline, and all connected. A cell's number is its index.
pub type Board {
  pub readonly cell_size: CellSize,
  pub readonly wall_width: F64,
  pub readonly cells: List<Cell>,
  numbers: Map<Place, Size>,
}
  claim every place, number in @numbers { number < @cells.size and @cells[number].place == place }
  claim every cell in @cells { @numbers.has(cell.place) }

// Whether the walls are the editor's, to the nearest hundredth, or else a tenth of the cell size.
pub spec fn Board.has_walls(self, wanted: Wall?) -> Bool {
  asked = wanted else return identical(@wall_width, F64(@cell_size) / 10.0)
  identical(@wall_width, asked.round_to(2))
}

// Tries several positions of the tiling, and keeps the one that connects the most cells. The board
// is empty if no cell fits.
pub fn fit(outline: Outline, shape: Shape, cell_size: CellSize, wall: Wall? = none) -> Board {
  claim result.cell_size == cell_size
  claim result.has_walls(wall)

  wall_width = wall.map(asked => asked.round_to(2)) else usual_wall(cell_size)
  stencil = Stencil { shape, size: F64(cell_size), margin: margin_for(cell_size, wall_width) }
  cells = if shape == :ring { stencil.lay_rings(outline) } else { stencil.lay_rows(outline) }
  Board { cell_size, wall_width, numbers: numbers_of(cells), cells }
}

pub fn usual_wall(cell_size: CellSize) -> F64 { F64(cell_size) / 10.0 }

// A bold wall moves the cells only as far as keeps it off the edge's line, so that the maze is the
// usual one wherever it can be.
fn margin_for(cell_size: CellSize, wall_width: F64) -> F64 {
  usual = usual_wall(cell_size)
  if wall_width <= usual { usual } else { max(usual, (wall_width + edge_width) / 2.0) }
}

// A tiling that has no position yet. Its cells keep `margin` from every edge.
type Stencil { shape: Shape, size: F64, margin: F64 }

fn Stencil.cells_inside(self, outline: Outline, origin: Point) -> List<Cell> {
  var cells = tiling.cells(@shape, @size, origin, outline.bounds())
  cells.retain(cell => outline.encloses(cell.polygon(), @margin))
  cells
}

fn Stencil.lay_rows(self, outline: Outline) -> List<Cell> {
  middle = roomiest_point(outline)
  @best_shift(outline, middle, largest_piece(@cells_inside(outline, middle)))
}

// If the finish is in a hole, rings go around it. Otherwise they look lopsided off center, so they
// only move if none fits, or a neck cuts something off.
fn Stencil.lay_rings(self, outline: Outline) -> List<Cell> {
  if outline.finish?.hole is some(hole) {
    return largest_piece(@cells_inside(outline, outline.holes[hole].bounds.center()))
  }

  middle = roomiest_point(outline)
  cells = @cells_inside(outline, middle)
  count = cells.size
  centered = largest_piece(cells)
  if count > 0 and centered.size == count {
    centered
  } else {
    @best_shift(outline, middle, centered)
  }
}

// Tries to connect more cells than those that are `centered` on `middle`, by moving the tiling less
// than a cell.
fn Stencil.best_shift(
  self,
  outline: Outline,
  middle: Point,
  take centered: List<Cell>,
) -> List<Cell> {
  var best = centered

  // The symmetrical positions come first, so that they win a tie.
  shifts = [0.0, 0.5, 0.25, -0.25]
  for y in shifts {
    for x in shifts {
      if x == 0.0 and y == 0.0 { continue }
      cells = largest_piece(@cells_inside(outline, middle + point(x, y).scale(@size)))
      if cells.size > best.size { best = cells }
    }
  }

  best
}

// About the point inside that's farthest from the edge and the holes. Rings look best around it.
fn roomiest_point(outline: Outline) -> Point {
  center = outline.bounds().center()
  step = outline.bounds().size().scale(1.0 / 32.0)
  var best = center, best_score = -F64.infinity()
  for row in -15..=15 {
    for column in -15..=15 {
      at = center + point(F64(column), F64(row)).times(step)
      if not outline.contains(at) { continue }
      room = outline.tree.nearest(at).line.distance_to(at)

      // Along a corridor of even width, the middle of the picture wins.
      score = room - geometry.distance(at, center) / 100.0
      if score > best_score {
        best = at
        best_score = score
      }
    }
  }

  best
}

// Drops the cells that narrow necks cut off from the largest group.
fn largest_piece(take cells: List<Cell>) -> List<Cell> {
  numbers = numbers_of(cells)
  joined = graph.Graph.of(cells, (edges, cell) => {
    for side in cell.sides {
      if numbers.get(side.beyond) is some(next) { edges.add(next) }
    }
  })

  pieces = joined.connected_components()
  largest = pieces.to_lists().find_max_by(piece => piece.size) else return cells
  var kept = List<Cell>()
  for number, cell in take cells {
    if Int(pieces.labels[number]) == largest { kept.push(cell) }
  }

  kept
}

fn numbers_of(cells: [Cell]) -> Map<Place, Size> {
  var numbers = Map<Place, Size>()
  for number, cell in cells { numbers[cell.place] = number }
  numbers
}

// Whether a pencil could pass through every cell, whichever of its sides were walls.
pub fn Board.has_room_for_pencil(self) -> Bool {
  @cells.all(cell => cell.narrowest_gap() - @wall_width >= pencil - touching)
}

// About how many square millimeters the cells cover.
pub fn Board.area(self) -> F64 { F64(@cells.size) * F64(@cell_size).powi(2) }

// The number of the cell beyond a side, or none at the edge of the board.
pub fn Board.beyond(self, side: Side) -> Size? {
  claim if result is some(number) { number < @cells.size and @cells[number].place == side.beyond }
  claim if result is none {
    every cell in @cells { cell.place != side.beyond }
  }

  @numbers.get(side.beyond)
}

pub fn Board.neighbors(self) -> Neighbors {
  claim result.size == @cells.size
  claim every number, cell in @cells {
    every next in result[number] {
      any side in cell.sides { @beyond(side) == next }
    }
  }

  @cells.map(cell => cell.sides.filter_map(side => @beyond(side)))
}
