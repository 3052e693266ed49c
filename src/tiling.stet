// Covers part of the page with square, hexagonal or ring-shaped cells.
import math { pi, tau }
import ./geometry { Bounds, Point, point }

pub type Shape = square | hex | ring

// No side of a cell is shorter than this share of the cell size.
pub const narrowest_side = 2.0 / 3.0

// Names a cell within its tiling.
pub type Place = (Int, Int)

// A straight side has two points, and an arc has more. `beyond` is the cell that shares it.
pub data Side { points: List<Point>, beyond: Place }

pub fn Side.first(self) -> Point { @points[0] }

pub fn Side.last(self) -> Point { @points[@points.size - 1] }

pub fn Side.middle(self) -> Point {
  @points[(@points.size - 1) / 2].mix(@points[@points.size / 2], 0.5)
}

// The sides go clockwise, and each begins where the one before it ends.
pub data Cell { place: Place, center: Point, sides: List<Side> }

pub fn Cell.polygon(self) -> List<Point> { @sides.flat_map(side => copy side.points[1..]) }

// The least distance from a corner to a side that doesn't meet it. A ring's cell tapers, so this
// can be less than its shortest side.
pub fn Cell.narrowest_gap(self) -> F64 {
  var least = F64.infinity()
  for corner in @sides.map(side => side.first()) {
    for side in @sides {
      if corner == side.first() or corner == side.last() { continue }
      for piece in geometry.segments(side.points) { least = min(least, piece.distance_to(corner)) }
    }
  }

  least
}

// Returns the cells whose centers are in `area`, of a tiling that has a cell centered on `origin`.
// Cells of each shape cover about `size` by `size`.
pub fn cells(shape: Shape, size: F64, origin: Point, area: Bounds) -> List<Cell> {
  match shape {
    :square => Lattice {
      origin,
      unit: point(size, size).scale(0.5),
      corners: [(-1, -1), (1, -1), (1, 1), (-1, 1)],
      row_height: 2,
      row_shift: 0,
    }.cells(area)
    :hex => Lattice {
      origin,
      unit: point(3.0.sqrt(), 1.0).scale(size * narrowest_side / 2.0),
      corners: [(0, -2), (1, -1), (1, 1), (0, 2), (-1, 1), (-1, -1)],
      row_height: 3,
      row_shift: 1,
    }.cells(area)
    :ring => Rings { origin, size }.cells(area)
  }
}

fn whole(number: F64) -> Int {
  number.ceil().to_int() else panic("the page holds few cells")
}

// Rows of equal cells, each two units wide. Centers and corners are whole numbers of units from the
// origin, so neighbors agree exactly on the corners that they share.
type Lattice {
  origin: Point,
  unit: Point,
  corners: List<(Int, Int)>,
  row_height: Int,
  row_shift: Int,
}

fn Lattice.at(self, x: Int, y: Int) -> Point { @origin + point(F64(x), F64(y)).times(@unit) }

fn Lattice.cells(self, area: Bounds) -> List<Cell> {
  low = (area.low - @origin).over(@unit)
  high = (area.high - @origin).over(@unit)
  var found = List<Cell>()
  for row in whole(low.y / F64(@row_height))..whole(high.y / F64(@row_height)) {
    for x in whole(low.x)..whole(high.x) {
      if (x + row * @row_shift) % 2 == 0 { found.push(@cell(x, row * @row_height)) }
    }
  }

  found
}

fn Lattice.cell(self, x: Int, y: Int) -> Cell {
  sides = List.filled_by(@corners.size, i => {
    (from_x, from_y) = @corners[i]
    (to_x, to_y) = @corners[(i + 1) % @corners.size]
    Side {
      points: [@at(x + from_x, y + from_y), @at(x + to_x, y + to_y)],
      beyond: (x + from_x + to_x, y + from_y + to_y),
    }
  })

  Cell { place: (x, y), center: @at(x, y), sides }
}

// Ring 0 is a disc, and the other rings are `size` wide. A place is a ring and an index in it.
type Rings { origin: Point, size: F64 }

// A ring's outer radius, in cell sizes.
fn outer_radius(ring: Int) -> F64 { 0.7 + F64(ring) }

// A ring has twice the cells of the one inside it, as soon as their sides would be long enough.
fn cell_count(ring: Int) -> Int {
  if ring == 0 { return 1 }
  var count = 6
  while 2.0 * outer_radius(ring - 1) * (pi / F64(2 * count)).sin() >= narrowest_side { count *= 2 }
  count
}

// The point that's `part / parts` of the way round, clockwise from the right.
fn Rings.at(self, radius: F64, part: Int, parts: Int) -> Point {
  angle = tau * (F64(part % parts) / F64(parts))
  @origin + point(angle.cos(), angle.sin()).scale(radius * @size)
}

// One of the arcs between a ring and the next, clockwise, in pieces too short to look straight.
fn Rings.arc(self, ring: Int, index: Int) -> List<Point> {
  arcs = cell_count(ring + 1)
  pieces = max(96 / arcs, 2)
  List.filled_by(pieces + 1, i => @at(outer_radius(ring), index * pieces + i, arcs * pieces))
}

fn Rings.cells(self, area: Bounds) -> List<Cell> {
  farthest = (area.low - @origin).abs().max((area.high - @origin).abs()).length()
  var found = List<Cell>()
  for ring in 0..=whole(farthest / @size) {
    count = cell_count(ring)
    for index in 0..count {
      center = if ring == 0 {
        @origin
      } else {
        @at(outer_radius(ring) - 0.5, 2 * index + 1, 2 * count)
      }

      if area.overlaps(Bounds.of([center])) {
        found.push(Cell { place: (ring, index), center, sides: @sides(ring, index) })
      }
    }
  }

  found
}

fn Rings.sides(self, ring: Int, index: Int) -> List<Side> {
  count = cell_count(ring)
  split = cell_count(ring + 1) / count
  outer = List.filled_by(split, i => {
    Side { points: @arc(ring, index * split + i), beyond: (ring + 1, index * split + i) }
  })

  if ring == 0 { return outer }

  inner = Side {
    points: @arc(ring - 1, index).reversed(),
    beyond: (ring - 1, index * cell_count(ring - 1) / count),
  }

  ahead = Side {
    points: [outer[split - 1].last(), inner.first()],
    beyond: (ring, (index + 1) % count),
  }

  behind = Side {
    points: [inner.last(), outer[0].first()],
    beyond: (ring, (index + count - 1) % count),
  }

  outer + [ahead, inner, behind]
}
