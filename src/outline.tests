import ./shapes { Coordinate, Scribble, at_full_size }

const frame = Bounds { low: point(10.0, 20.0), high: point(110.0, 220.0) }

test "points may have commas, comments, blank lines and Windows line ends" {
  expect parse("\u{feff}# a kite\r\n0 0\r\n\r\n 1.5, -2 # tip\n3\t4e1") == [
    Corner { at: point(0.0, 0.0), line: 2 },
    Corner { at: point(1.5, -2.0), line: 4 },
    Corner { at: point(3.0, 40.0), line: 5 },
  ]
}

test "a line that isn't two finite numbers is refused" {
  line = each("1", "1 2 3", "1,2,3", "1,5 2,5", "1,", "a b", "nan 1", "1 inf", "1e999 0")
  expect parse("0 0\n{line}") fails :bad_point(2)
}

test "an outline needs three points, a width and a height" {
  expect Outline.place(parse(""), frame) fails :too_few_points
  expect Outline.place(parse("0 0\n1 1"), frame) fails :too_few_points
  expect Outline.place(parse("0 5\n1 5\n2 5"), frame) fails :flat
}

test "a drawing in any units fills the frame, and keeps its proportions" {
  n = each("1", "1e-300", "1.7e308")
  placed = Outline.place(parse("-{n} -{n}\n{n} -{n}\n{n} {n}"), frame)
  expect placed.bounds == Bounds { low: point(10.0, 70.0), high: point(110.0, 170.0) }
}

test "the strips agree with a look at every edge" (drawn: Scribble, x: Coordinate, y: Coordinate) {
  placed = drawn.outline()
  at = point(F64(x), F64(y))
  expect placed.contains(at) == (placed.edges.count(edge => edge.is_right_of(at)) % 2 == 1)
  area = Bounds.of([at]).grown(4.0)
  expect placed.any_edge_in(area, edge => edge.distance_to(at) < 4.0)
    == placed.edges.any(edge => edge.distance_to(at) < 4.0)
}

test "a polygon isn't enclosed if it's outside, too near the edge, or split by a slit" {
  slit = at_full_size("0 0; 49 0; 50 60; 51 0; 100 0; 100 100; 0 100")
  expect slit.encloses(square_at(1.0, 1.0), 0.5)
  expect not slit.encloses(square_at(1.0, 1.0), 1.5)
  expect not slit.encloses(square_at(45.0, 20.0), 0.5)
  expect not slit.encloses(square_at(-20.0, 20.0), 0.5)
  expect slit.encloses(square_at(45.0, 61.0), 0.5)
}

fn square_at(x: F64, y: F64) -> List<Point> {
  [point(x, y), point(x + 10.0, y), point(x + 10.0, y + 10.0), point(x, y + 10.0)]
}
