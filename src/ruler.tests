// Plain geometry for tests. It shares no code with src/geometry.stet, so that a slip there can't
// hide itself.
import ./geometry { Point, point }

pub data Line { from: Point, to: Point }

pub fn Line.length(self) -> F64 { (@to - @from).length() }

// The sides of a polygon.
pub fn around(corners: [Point]) -> List<Line> {
  List.filled_by(corners.size, i => Line { from: corners[i], to: corners[(i + 1) % corners.size] })
}

// Whether an odd number of a polygon's sides pass below a point.
pub fn is_inside(sides: [Line], at: Point) -> Bool {
  below = sides.count(side => {
    (side.from.x < at.x) != (side.to.x < at.x)
      and ((side.to - side.from).cross(at - side.from) < 0.0) == (side.from.x < side.to.x)
  })

  below % 2 == 1
}

// A polygon's center of gravity.
pub fn centroid(sides: [Line]) -> Point {
  var total = point(0.0, 0.0), twice_area = 0.0
  for side in sides {
    total += (side.from + side.to).scale(side.from.cross(side.to))
    twice_area += side.from.cross(side.to)
  }

  total.scale(1.0 / (3.0 * twice_area))
}

test "a point is inside a polygon whichever way round it's drawn" {
  corners: List<Point> = [point(0.0, 0.0), point(6.0, 0.0), point(0.0, 9.0)]
  sides = around(each(corners, corners.reversed()))
  expect is_inside(sides, point(1.0, 1.0))
  expect not is_inside(sides, point(4.0, 4.0)) and not is_inside(sides, point(1.0, -1.0))
  expect (centroid(sides) - point(2.0, 3.0)).length() < 1e-9
}
