// Where the path of a marked door may lead.
import ./doors { Doors, choose, choose_in_box, opening_of }
import ./ruler { Line, Obstacles }
import ./shapes { Sketch, at_full_size }
import ./tiling { Shape }

// The box with a bay from the top, which begins at x = 34 and is this wide.
fn choose_beside_bay(width: F64) -> Doors {
  far = 34.0 + width
  outline = at_full_size("0 0; 34 0; 34 90; {far} 90; {far} 0; 104 0; 104 124; 0 124; start 34 47")
  choose(board.fit(outline, :square, 10), outline)
}

// The box's own cells, in an outline whose right side has these points in place of its edge.
fn choose_through(points: Str) -> Doors {
  box = at_full_size("0 0; 104 0; 104 64; 0 64")
  outline = at_full_size("0 0; 104 0; {points}; 104 64; 0 64; start 110 27")
  choose(board.fit(box, :square, 10), outline)
}

// Where the sign stands for a door in this side, if it plainly has room: just one edge of the
// outline, and no wall, is near the way there.
fn plain_sign(outline: Outline, fitted: Board, side: Side) -> Point? {
  along = side.last() - side.first()
  ahead = geometry.point(along.y, -along.x).normalize_or_zero()
  edges = ruler.around(outline.border.edges.map(edge => edge.from))
  way = Line { from: side.middle(), to: side.middle() + ahead.scale(60.0) }
  met = edges.filter(edge => edge.gap_to(way) == 0.0).map(edge => {
    (edge, (edge.from - way.from).cross(edge.to - edge.from) / ahead.cross(edge.to - edge.from))
  })

  (shore, out) = try met.min_by(((_, away)) => away)
  centers = List.filled_by(120, step => way.from + ahead.scale(out + 6.5 + 0.5 * F64(step)))
  sign = try centers.first_where(center => shore.distance_to(center) >= 5.5)
  path = Line { from: way.from + ahead.scale(0.1), to: sign }
  room = max(along.length() / 2.0, 5.5) + 2.0
  if edges.any(edge => edge != shore and edge.gap_to(path) < room) { return none }

  lanes = [-0.495, 0.0, 0.495].map(share => {
    Line { from: path.from + along.scale(share), to: path.to + along.scale(share) + ahead }
  })

  walls = fitted.cells.flat_map(cell => cell.sides.filter(other => other != side))
  pieces = walls.flat_map(wall => ruler.around(wall.points)[..wall.points.size - 1].map(it => it))
  if Obstacles.of(pieces).first_within(1e-9, lanes) is none { sign } else { none }
}

// To the outside

test "a bay needs 12 mm for a sign, as a hole does" {
  expect (choose_beside_bay(each(12.01, 40.0)).entrance.sign().x - 40.5).abs() < 1e-9
  expect choose_beside_bay(each(1.0, 11.99)) fails :none_at(:start, _)
}

test "a path may cross a slit that's under 1 mm wide, and no other" {
  far = each(104.0, 104.99)
  slit = "104 63; {far} 63; {far} 0; 107 0; 107 64"
  expect (choose_through(slit).entrance.sign().x - 113.5).abs() < 1e-9
  expect choose_through("104 63; 105 63; 105 0; 107 0; 107 64") fails :none_at(:start, _)
}

test "a path doesn't cross a whisker, though it has no width" {
  expect choose_through("104 63; 110 63; 110 0; 110 63") fails :none_at(:start, _)
}

test "a path stops short of a part that reaches in beside its middle" {
  // A rod comes down into the upper half of the way, and the sign has to stand beyond it.
  door = choose_through("111 0; 111 24; 110 24; 110 1; 104 1").entrance
  expect opening_of(door) == (102.0, 27.0) and door.sign().x > 115.0
  expect door.strip().all(corner => corner.x < 109.7)
}

test "a hole along the edge can leave a mark without a door" {
  expect choose_in_box("start 52 0; hole; 9 0.4; 95 0.4; 52 0.8") fails :none_at(:start, _)
}

test "a mark's door is as near as any that plainly has room, whatever lies beyond its sign" (
  sketch: Sketch,
  shape: Shape,
) {
  set_time_limit(120s)
  outline = at_full_size(sketch.with_mark_on_edge(:start))
  mark = outline.start else panic("it's marked")
  fitted = board.fit(outline, shape, 8)
  chosen = choose(fitted, outline).entrance.distance_from(mark) catch reason {
    if reason is :no_room { return }
    30.0
  }

  for (_, side) in rim_of(fitted)
      .filter(((_, side)) => (side.middle() - mark.at).length() < chosen) {
    sign = plain_sign(outline, fitted, side) else continue
    expect max((side.middle() - mark.at).length(), (sign - mark.at).length()) > chosen - 1e-6
  }
}

// Into a hole

test "a path into a hole crosses no other hole, and doesn't leave the outline" {
  // The cells are all on the left. A hairline at x = 62 stands between them and the hole.
  room = "hole; 66 3; 101 3; 101 61; 66 61; finish 80 30"
  expect choose_in_box(room).exit.hole == 0
  expect choose_in_box("{room}; hole; 62 1; 62 30; 62 63") fails :none_at(:finish, _)
  slit = at_full_size("0 0; 62 0; 62 63; 62.1 0; 104 0; 104 64; 0 64; {room}")
  expect choose(board.fit(slit, :square, 10), slit) fails :none_at(:finish, _)
}

test "a door may be wider than its hole" {
  outline =
    at_full_size("0 0; 150 0; 150 150; 0 150; hole; 68 68; 82 68; 82 82; 68 82; finish 75 75")

  exit = choose(board.fit(outline, :ring, 35), outline).exit
  expect exit.hole == 0 and geometry.distance(exit.side.first(), exit.side.last()) > 24.0
}
