// Plain geometry for tests. It shares no code with src/geometry.stet, so that a slip there can't
// hide itself.
import ./geometry { Point, point }

pub data Line { from: Point, to: Point }

pub fn Line.length(self) -> F64 { (@to - @from).length() }

pub fn Line.distance_to(self, at: Point) -> F64 {
  along = @to - @from
  if (at - @from).dot(along) <= 0.0 { return (at - @from).length() }
  if (at - @to).dot(along) >= 0.0 { return (at - @to).length() }
  along.cross(at - @from).abs() / along.length()
}

// Whether the ends of `other` are on opposite sides of this line, if it ran on for ever.
fn Line.parts(self, other: Line) -> Bool {
  (@to - @from).cross(other.from - @from) * (@to - @from).cross(other.to - @from) < 0.0
}

// The distance between the nearest points of two lines.
pub fn Line.gap_to(self, other: Line) -> F64 {
  if @parts(other) and other.parts(self) { return 0.0 }
  min(
    min(@distance_to(other.from), @distance_to(other.to)),
    min(other.distance_to(@from), other.distance_to(@to)),
  )
}

// Lines, filed under each 10 mm square of the page that they may pass through.
pub type Obstacles { squares: Map<(Int, Int), List<Line>> }

fn squares_near(line: Line, margin: F64) -> List<(Int, Int)> {
  first = (line.from.min(line.to) - point(margin, margin)).scale(0.1)
  last = (line.from.max(line.to) + point(margin, margin)).scale(0.1)
  var found = List<(Int, Int)>()
  for x in whole(first.x)..=whole(last.x) {
    for y in whole(first.y)..=whole(last.y) { found.push((x, y)) }
  }

  found
}

fn whole(number: F64) -> Int { number.floor().to_int() else panic("this is on the page") }

pub fn Obstacles.of(lines: [Line]) -> Obstacles {
  var squares = Map<(Int, Int), List<Line>>()
  for line in lines {
    for square in squares_near(line, 0.0) { squares.get_or_insert(square, []).push(line) }
  }

  Obstacles { squares }
}

// The first of `lines` that comes nearer than `margin` to an obstacle.
pub fn Obstacles.first_within(self, margin: F64, lines: [Line]) -> Line? {
  lines.first_where(line => squares_near(line, margin).any(square => {
    @squares.get(square) is some(near) and near.any(other => line.gap_to(other) < margin)
  }))
}

// The sides of a polygon.
pub fn around(corners: [Point]) -> List<Line> {
  List.filled_by(corners.size, i => Line { from: corners[i], to: corners[(i + 1) % corners.size] })
}

// Whether an odd number of a polygon's sides pass below a point.
pub fn is_inside(sides: [Line], at: Point) -> Bool {
  below = sides.count(side => {
    (side.from.x < at.x) != (side.to.x < at.x)
      and ((side.to - side.from).cross(at - side.from) < 0.0) == (side.from.x < side.to.x)
  })

  below % 2 == 1
}

// A polygon's center of gravity.
pub fn centroid(sides: [Line]) -> Point {
  var total = point(0.0, 0.0), twice_area = 0.0
  for side in sides {
    total += (side.from + side.to).scale(side.from.cross(side.to))
    twice_area += side.from.cross(side.to)
  }

  total.scale(1.0 / (3.0 * twice_area))
}

test "a point is inside a polygon whichever way round it's drawn" {
  corners: List<Point> = [point(0.0, 0.0), point(6.0, 0.0), point(0.0, 9.0)]
  sides = around(each(corners, corners.reversed()))
  expect is_inside(sides, point(1.0, 1.0))
  expect not is_inside(sides, point(4.0, 4.0)) and not is_inside(sides, point(1.0, -1.0))
  expect (centroid(sides) - point(2.0, 3.0)).length() < 1e-9
}

test "an obstacle is found if it's crossed or passed closely, even in the next square" {
  fence = Obstacles.of([Line { from: point(9.0, 0.0), to: point(9.0, 50.0) }])
  across = Line { from: point(0.0, 25.0), to: point(30.0, 25.0) }
  beside = Line { from: point(11.0, 20.0), to: point(15.0, 70.0) }
  expect fence.first_within(0.1, [beside, across]) == across
  expect fence.first_within(2.1, [beside]) == beside and fence.first_within(1.9, [beside]) is none
}
