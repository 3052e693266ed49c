import ./ruler
import ./shapes { Coordinate, Scribble, at_full_size, in_frame }

const frame = Bounds { low: point(10.0, 20.0), high: point(110.0, 220.0) }

test "points may have commas, comments, blank lines and Windows line ends" {
  expect parse("\u{feff}# a kite\r\n0 0\r\n\r\n 1.5, -2 # tip\n3\t4e1").corners == [
    Corner { at: point(0.0, 0.0), line: 2 },
    Corner { at: point(1.5, -2.0), line: 4 },
    Corner { at: point(3.0, 40.0), line: 5 },
  ]
}

test "a line that isn't two finite numbers is refused" {
  line = each("1", "1 2 3", "1,2,3", "1,5 2,5", "1,", "a b", "nan 1", "1 inf", "1e999 0")
  expect parse("0 0\n{line}") fails :bad_point(2)
}

test "an outline needs three points, a width and a height" {
  expect Outline.place(parse(""), frame) fails :too_few_points
  expect Outline.place(parse("0 0\n1 1"), frame) fails :too_few_points
  expect Outline.place(parse("0 5\n1 5\n2 5"), frame) fails :flat
}

test "a drawing in any units fills the frame, and keeps its proportions" {
  n = each("1", "1e-300", "1.7e308")
  placed = Outline.place(parse("-{n} -{n}\n{n} -{n}\n{n} {n}"), frame)
  expect placed.bounds() == Bounds { low: point(10.0, 70.0), high: point(110.0, 170.0) }
}

test "the tree agrees with a look at every edge" (drawn: Scribble, x: Coordinate, y: Coordinate) {
  placed = drawn.outline()
  at = point(F64(x), F64(y))
  expect placed.contains(at) == (placed.border.edges.count(edge => edge.is_right_of(at)) % 2 == 1)
  expect placed.tree.any_near(4.0, at)
    == placed.border.edges.any(edge => edge.distance_to(at) < 4.0)
}

test "a polygon isn't enclosed if it's outside, too near the edge, or split by a slit" {
  slit = at_full_size("0 0; 49 0; 50 60; 51 0; 100 0; 100 100; 0 100")
  expect slit.encloses(square_at(1.0, 1.0), 0.5)
  expect not slit.encloses(square_at(1.0, 1.0), 1.5)
  expect not slit.encloses(square_at(45.0, 20.0), 0.5)
  expect not slit.encloses(square_at(-20.0, 20.0), 0.5)
  expect slit.encloses(square_at(45.0, 61.0), 0.5)
}

fn square_at(x: F64, y: F64) -> List<Point> {
  [point(x, y), point(x + 10.0, y), point(x + 10.0, y + 10.0), point(x, y + 10.0)]
}

test "the points after each `hole` are that hole's" {
  design = parse("0 0\n hole # an eye\n1 2\n\n3,4\nhole\nhole\n5 6")
  expect design.corners.map(corner => corner.line) == [1]
  expect design.holes.map(hole => (hole.line, hole.corners.map(corner => corner.line)))
    == [(2, [3, 5]), (6, []), (7, [8])]
  expect parse("0 0\nhole\n{each("hole 1", "holes", "1 x")}") fails :bad_point(3)
}

// The holes begin on line 5. Scaling this outline rounds its points.
fn with_holes(holes: Str) -> Outline { in_frame("0 0; 90 0; 90 90; 30 90; {holes}", frame) }

test "a hole is scaled with the outline, and isn't part of the shape" {
  placed = with_holes(each("hole; 45 18; 72 18; 72 45", "hole; 72 45; 72 18; 45 18"))
  expect placed.bounds() == with_holes("").bounds()
  expect (placed.holes[0].bounds.low - point(60.0, 90.0)).length() < 1e-9
  expect not placed.contains(point(85.0, 95.0)) and placed.contains(point(65.0, 115.0))
}

test "a hole that's outside, or that crosses or touches the outline, is refused" {
  corner = each("95 50", "90 50", "90 90", "10 30", "0.1 0.3", "5 80", "1.7e308 -1.7e308")
  expect with_holes("hole; 50 40; 60 40; {corner}") fails :misplaced_hole(5)
  expect with_holes("hole; 1 80; 5 80; 5 85") fails :misplaced_hole(5)
  expect with_holes("hole; -9 -9; 300 -9; -9 300") fails :misplaced_hole(5)
  expect with_holes("hole; 50 40; 60 40; 10.000001 30").holes.size == 1
}

test "of two holes that cross, touch or nest, the later is refused" {
  first = "hole; 40 20; 70 20; 70 50"
  second = each(
    "hole; 60 10; 65 10; 60 60",
    "hole; 70 25; 80 25; 70 35",
    "hole; 51 31; 40 50; 50 50",
    "hole; 60 25; 65 25; 65 30",
    "hole; 20 10; 80 10; 80 70",
    first,
  )

  expect with_holes("{first}; {second}") fails :misplaced_hole(9)
  expect with_holes("{second}; {first}") fails :misplaced_hole(9)
}

test "the first bad hole is named, whatever is wrong with it" {
  (short, outside) = ("hole; 40 20; 70 20", "hole; 1 80; 5 80; 5 85")
  expect with_holes("{short}; {outside}") fails :too_few_hole_points(5)
  expect with_holes("{outside}; {short}") fails :misplaced_hole(5)
  expect with_holes("hole") fails :too_few_hole_points(5)
}

test "what a hole encloses twice is part of the shape, and may hold a hole" {
  star = "0 0; 100 0; 100 100; 0 100; hole; 50 10; 74 82; 12 38; 88 38; 26 82"
  expect at_full_size(star).contains(point(50.0, 50.0))
  expect not at_full_size(star).contains(point(50.0, 25.0))
  expect at_full_size("{star}; hole; 48 48; 52 48; 50 52").holes.size == 2
}

test "a hole is refused exactly when it meets an edge or lies outside" (
  drawn: Scribble,
  x: Coordinate,
  y: Coordinate,
) {
  corners: List<(Int, Int)> = [(x, y), (x + 4, y + 1), (x + 6, y + 6), (x + 2, y + 3), (x, y + 5)]
  sides = ruler.around(corners.map(at => point(F64(at.0), F64(at.1))))
  edges = ruler.around(parse(drawn.text()).corners.map(corner => corner.at))
  text = drawn.text() + "hole;" + corners.map(at => "{at.0} {at.1}").join(";")
  is_clear = sides.all(side => edges.all(edge => side.gap_to(edge) > 1e-6))
  if is_clear and ruler.is_inside(edges, sides[0].from) {
    expect at_full_size(text).holes.size == 1
  } else {
    expect at_full_size(text) fails :misplaced_hole(_)
  }
}

test "a polygon isn't enclosed if it's in a hole, near one or around one" {
  speck = each("20 20; 21 20; 21 21", "20 20; 20.5 20; 21 20", "21 20; 21 20; 21 20")
  placed = at_full_size("0 0; 100 0; 100 100; 0 100; hole; {speck}; hole; 40 40; 90 40; 90 90")
  expect not placed.encloses(square_at(15.0, 15.0), 0.5)
  expect not placed.encloses(square_at(75.0, 45.0), 0.5)
  expect placed.encloses(square_at(22.0, 15.0), 0.9)
  expect not placed.encloses(square_at(22.0, 15.0), 1.1)
}

test "a mark may stand on any line, and is no corner" {
  design = parse("finish\t-1,2 # cheese\n0 0\nhole\n1 1\n  start 3 4e1\n2 2")
  expect design.start == Corner { at: point(3.0, 40.0), line: 5 }
  expect design.finish == Corner { at: point(-1.0, 2.0), line: 1 }
  expect design.corners.size == 1 and design.holes.map(hole => hole.corners.size) == [2]
}

test "a second mark is refused, and so is one that isn't two finite numbers" {
  end = each(End.all)
  expect parse("{end.name} 1 2\n0 0\n{end.name} 1 2") fails :second_mark(3, named) and named == end
  numbers = each("", " 1", " 1 2 3", ",1,2", "1 2", " nan 1", " 1e999 0", " start 1 2")
  expect parse("0 0\n{end.name}{numbers}") fails :bad_point(2)
}

test "a mark is scaled with the outline, and doesn't change its scale" {
  placed = with_holes("start -90 9; finish 1.7e308 -1.7e308")
  expect placed.border.edges == with_holes("").border.edges
  expect placed.start is some(mark) and (mark.at - point(-90.0, 80.0)).length() < 1e-9
  expect placed.finish is some(far) and far.hole is none
}

test "a mark on a hole's edge is in that hole" {
  holes = "hole; 80 80; 85 80; 85 85; hole; 40 20; 70 20; 70 50"
  inside = each("60 30", "40 20", "70 50", "55 20", "70 33", "51 31", "40.1 20.1")
  placed = with_holes("{holes}; start {inside}; finish 51 31.000001")
  expect placed.start is some(start) and start.hole == 1
  expect placed.finish is some(finish) and finish.hole is none
}
