import math { tau }
import ./shapes { at_full_size }
import ./tiling { Shape }

// The first and last lines of each part.
fn lines_left_out(points: Str, shape: Shape) -> List<(Int, Int)> {
  outline = at_full_size(points)
  find(outline, board.fit(outline, shape, 8)).map(part => (part.from_line, part.to_line))
}

test "the fringe of a roomy shape isn't reported" {
  circle = List.filled_by(90, i => {
    angle = tau * F64(i) / 90.0
    "{50.0 * angle.cos()} {50.0 * angle.sin()}"
  })

  points = each("0 0; 91 0; 91 77; 0 77", circle.join(";"))
  expect lines_left_out(points, each(Shape.all)) == []
}

test "a thin ear is one part, even if it's short or the file begins in it" {
  shape = each(Shape.all)
  expect lines_left_out("0 0; 40 0; 40 -12; 45 -12; 45 0; 90 0; 90 90; 0 90", shape) == [(2, 5)]
  expect lines_left_out("45 -40; 45 0; 90 0; 90 90; 0 90; 0 0; 40 0; 40 -40", shape) == [(7, 2)]
}

test "a whisker with no width is reported" {
  expect lines_left_out("0 0; 40 0; 40 -30; 40 0; 90 0; 90 90; 0 90", :square) == [(2, 4)]
}

test "a tail is reported, though it lies right beside the body" {
  points = "0 0; 84 0; 84 80; 85 80; 85 0; 87 0; 87 84; 0 84"
  expect lines_left_out(points, :square) == [(3, 7)]  // It begins at the foot of the slit.
}

test "a room beyond a narrow neck is reported, with the neck" {
  points = "0 0; 60 0; 60 28; 80 28; 80 10; 120 10; 120 50; 80 50; 80 32; 60 32; 60 60; 0 60"
  expect lines_left_out(points, each(Shape.all)) == [(3, 10)]
}

test "a part says how long it is, and where" {
  outline = at_full_size("0 0; 40 0; 40 -40; 45 -40; 45 0; 90 0; 90 90; 0 90")
  [part] = find(outline, board.fit(outline, :square, 8)) else panic("there's one ear")
  expect 75.0 < part.length < 87.0
  expect geometry.distance(part.middle, geometry.point(42.5, -40.0)) < 5.0
}
