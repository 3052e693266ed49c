import random
import ./geometry { Point }
import ./rim { rim_of }
import ./ruler { Line, Obstacles }
import ./shapes { Coordinate, Kind, Scribble, Sketch, at_full_size }
import ./tiling { Shape, Side }

test "a rectangle is entered at the top left, and left at the bottom right" {
  outline = at_full_size("0 0; 54 0; 54 46; 0 46")
  fitted = board.fit(outline, :square, 10)
  doors = choose(fitted, outline)
  ends = [doors.entrance, doors.exit].map(door => fitted.cells[door.cell].center)
  expect ends == [geometry.point(7.0, 8.0), geometry.point(47.0, 38.0)]
}

test "a horseshoe has a door at each end, though they're close together" {
  outline = at_full_size("0 0; 30 0; 30 90; 45 90; 45 0; 75 0; 75 120; 0 120")
  doors = choose(board.fit(outline, each(Shape.all), 6), outline)
  expect doors.entrance.in_sign_room(0.0).x < 35.0 and doors.entrance.in_sign_room(0.0).y < 20.0
  expect doors.exit.in_sign_room(0.0).x > 40.0 and doors.exit.in_sign_room(0.0).y < 20.0
}

test "a door's path doesn't cross a hole, however small" {
  corridor = "0 0; 56 0; 56 19; 0 19"
  plain = at_full_size(corridor)
  fitted = board.fit(plain, :square, 10)
  expect choose(fitted, plain).entrance.outward.x == -1.0

  // The second lies between the middle of the path and its side, and the third just beside it.
  hole = each("1 2; 1.5 9; 1 17", "1 7; 1.2 7; 1 7.2", "0.5 3; 1.5 3; 1 4.3")
  holed = at_full_size("{corridor}; hole; {hole}")
  expect choose(fitted, holed).entrance.outward.x == 0.0
}

test "one cell isn't enough" {
  outline = at_full_size("0 0; 15 0; 15 15; 0 15")
  expect choose(board.fit(outline, :square, 10), outline) fails :no_room
}

test "a door's path leads out of the outline, and through no cell" (drawn: Scribble, shape: Shape) {
  outline = drawn.outline()
  fitted = board.fit(outline, shape, 10)
  if fitted.cells.size < 2 {
    expect choose(fitted, outline) fails :no_room
    return
  }

  doors = choose(fitted, outline)
  for door in [doors.entrance, doors.exit] {
    expect fitted.cells[door.cell].sides.has(door.side)
    for millimeters in 1..60 {
      expect not outline.contains(door.in_sign_room(F64(millimeters)))
      at = door.side.middle() + door.outward.scale(F64(millimeters))
      for cell in fitted.cells {
        pieces = cell.sides.flat_map(side => geometry.segments(side.points))
        expect pieces.count(piece => piece.is_right_of(at)) % 2 == 0
      }
    }
  }
}

// The edges of a door's path, and of a square under its sign.
fn way_through(door: Door) -> List<Line> {
  (first, last) = (door.side.first(), door.side.last())
  along = door.outward.scale(door.path_length + 1.0)
  aside = door.outward.perpendicular().scale(5.0)
  ruler.around([first, last, last + along, first + along]) + ruler.around([
    door.in_sign_room(1.0),
    door.sign() + aside,
    door.in_sign_room(11.5),
    door.sign() - aside,
  ])
}

fn expect_apart(doors: Doors) {
  way_in = Obstacles.of(way_through(doors.entrance))
  expect way_in.first_within(0.5, way_through(doors.exit)) is none
}

test "the entrance and the exit aren't one wide opening" {
  outline = at_full_size("4 0; 170 6; 156 123; 0 123")
  expect_apart(choose(board.fit(outline, :ring, 35), outline))
}

// Doors are crowded on a board of a few cells, which is quick to make, so each case tries many.
test "the way in never touches the way out" (kind: Kind, shape: Shape, seed: u32) {
  set_time_limit(120s)
  var rng = random.new(seed)
  frame = geometry.Bounds { low: geometry.point(0.0, 0.0), high: geometry.point(40.0, 40.0) }
  for _ in 0..20 {
    outline = Sketch { kind, seed: u32(rng.below(1_000_000)) }.outline(frame)
    doors = choose(board.fit(outline, shape, 5 + rng.below(6)), outline) catch :no_room { continue }
    expect_apart(doors)
  }
}

// Every paper has 15 mm free around its frame, before the captions or the 5 mm that can't be
// printed.
test "a sign stays within 15 mm of the picture, however wide its door is" (
  drawn: Scribble,
  shape: Shape,
) {
  set_time_limit(120s)
  outline = drawn.outline()
  for cell_size in [10, 14, 18, 22, 26, 30, 40] {
    doors = choose(board.fit(outline, shape, cell_size), outline) catch :no_room { continue }
    for at in [doors.entrance.sign(), doors.exit.sign()] {
      expect [at.x, at.y].all(middle => -15.0 < middle - 5.2 and middle + 5.2 < 115.0)
    }
  }
}

// Ten by six cells of 10 mm, from (2, 2) to (102, 62), unless a hole moves them. The lines that
// follow begin on line 5.
fn choose_in_box(lines: Str) -> Doors {
  outline = at_full_size("0 0; 104 0; 104 64; 0 64; {lines}")
  choose(board.fit(outline, :square, 10), outline)
}

fn opening_of(door: Door) -> (F64, F64) {
  (door.side.middle().x.round(), door.side.middle().y.round())
}

fn Doors.openings(self) -> [(F64, F64); 2] { [opening_of(@entrance), opening_of(@exit)] }

test "each door is the nearest to its mark, even if the start is at the bottom right" {
  expect choose_in_box("start 110 46; finish 28 12").openings() == [(102.0, 47.0), (27.0, 2.0)]
}

test "a door's sign counts toward its distance, as well as its opening" {
  // The left door's opening is the nearer, but its sign is 3 mm farther out than the top door's.
  outline = at_full_size("0 0; 109 0; 109 63; 0 63; start 9.5 7")
  expect choose(board.fit(outline, :square, 10), outline).entrance.outward.y == -1.0
}

test "with one mark, the other door is far off" {
  expect choose_in_box("start 110 57").openings() == [(102.0, 57.0), (2.0, 7.0)]
  expect choose_in_box("finish -5 7").openings() == [(102.0, 57.0), (2.0, 7.0)]
}

test "the exit makes way for the entrance, if both marks are at one place" {
  expect choose_in_box("finish 48 0; start 48 0").openings() == [(47.0, 2.0), (67.0, 2.0)]
}

test "the doors are exchanged if each sign is nearer the other's mark" {
  expect choose_in_box("start 51 0; finish 48 0").openings() == [(67.0, 2.0), (47.0, 2.0)]

  // Here only the arrow is nearer the other's mark.
  expect choose_in_box("start 51 0; finish 46 0").openings() == [(47.0, 2.0), (27.0, 2.0)]
}

test "a tie doesn't exchange the doors" {
  // The arrow is 2.5 mm from each mark, and the star is nearer the start.
  expect choose_in_box("start 45 -8; finish 45.5 -4.5").openings() == [(47.0, 2.0), (27.0, 2.0)]
  expect choose_in_box("start 45 -8; finish 45.5 -4.51").openings() == [(27.0, 2.0), (47.0, 2.0)]
}

test "the finish has no door, if an exchange would put one over 30 mm from its mark" {
  expect choose_in_box("start 50 -25; finish 48 10") fails :none_at(:finish, _)
}

// Marks near the top of the box, or in its window.
test "the signs are never each nearer the other's mark" (seed: u32, is_in_window: Bool) {
  set_time_limit(120s)
  var rng = random.new(seed)
  for _ in 0..20 {
    marks = List.filled_by(2, _ => {
      geometry.point(
        40.0 + 20.0 * rng.float(),
        20.0 * rng.float() + if is_in_window { 22.0 } else { -10.0 },
      )
    })

    doors = choose_in_box(
      "{window}; start {marks[0].x} {marks[0].y}; finish {marks[1].x} {marks[1].y}"
    ) catch :none_at(:finish, _) {
      continue
    }

    expect marks.min_by(mark => (mark - doors.entrance.sign()).length()) == marks[0]
      or marks.min_by(mark => (mark - doors.exit.sign()).length()) == marks[1]
    expect_apart(doors)
  }
}

test "a door may be 30 mm from its mark, and no more" {
  end = each(End.all)

  // The opening is 2 mm inside the outline, and the sign's center is 6.5 mm outside it.
  (near, far) = each(("47 -28", "47 -28.01"), ("47 23.5", "47 23.51"), ("47 0", "1e308 -1e308"))
  expect choose_in_box("{end.name} {near}").openings().has((47.0, 2.0))
  expect choose_in_box("{end.name} {far}") fails :none_at(failed, _) and failed == end
}

// How far a door of the box is from a place. Its sign is 8.5 mm beyond its opening.
fn box_distance(opening: (F64, F64), x: F64, y: F64) -> F64 {
  (across, down) = opening
  sign_x = if across == 2.0 { -6.5 } else if across == 102.0 { 110.5 } else { across }
  sign_y = if down == 2.0 { -6.5 } else if down == 62.0 { 70.5 } else { down }
  max((across - x).powi(2) + (down - y).powi(2), (sign_x - x).powi(2) + (sign_y - y).powi(2)).sqrt()
}

test "a mark anywhere gets the nearest of the box's doors, if that's within 30 mm" (
  end: End,
  across: Coordinate,
  down: Coordinate,
) {
  (x, y) = (1.6 * F64(across) - 30.0, 1.2 * F64(down) - 30.0)
  var openings = List<(F64, F64)>()
  for step in 7..100 by 10 { openings.extend([(F64(step), 2.0), (F64(step), 62.0)]) }
  for step in 7..60 by 10 { openings.extend([(2.0, F64(step)), (102.0, F64(step))]) }
  least = openings.map(opening => box_distance(opening, x, y)).min() else panic("there are 32")
  if least > 30.0 + 1e-9 {
    expect choose_in_box("{end.name} {x} {y}") fails :none_at(_, _)
  } else {
    chosen = choose_in_box("{end.name} {x} {y}").openings()[Int(end)]
    expect box_distance(chosen, x, y) < least + 1e-9
  }
}

// The box with a bay from the top, which begins at x = 34 and is this wide.
fn choose_beside_bay(width: F64) -> Doors {
  far = 34.0 + width
  outline = at_full_size("0 0; 34 0; 34 90; {far} 90; {far} 0; 104 0; 104 124; 0 124; start 34 47")
  choose(board.fit(outline, :square, 10), outline)
}

test "a bay needs 12 mm for a sign, as a hole does" {
  expect (choose_beside_bay(each(12.01, 40.0)).entrance.sign().x - 40.5).abs() < 1e-9
  expect choose_beside_bay(each(1.0, 11.99)) fails :none_at(:start, _)
}

// The box's own cells, in an outline whose right side has these points in place of its edge.
fn choose_through(points: Str) -> Doors {
  box = at_full_size("0 0; 104 0; 104 64; 0 64")
  outline = at_full_size("0 0; 104 0; {points}; 104 64; 0 64; start 110 27")
  choose(board.fit(box, :square, 10), outline)
}

test "a path may cross a slit that's under 1 mm wide, and no other" {
  far = each(104.0, 104.99)
  slit = "104 63; {far} 63; {far} 0; 107 0; 107 64"
  expect (choose_through(slit).entrance.sign().x - 113.5).abs() < 1e-9
  expect choose_through("104 63; 105 63; 105 0; 107 0; 107 64") fails :none_at(:start, _)
}

test "a path doesn't cross a whisker, though it has no width" {
  expect choose_through("104 63; 110 63; 110 0; 110 63") fails :none_at(:start, _)
}

test "a path stops short of a part that reaches in beside its middle" {
  // A rod comes down into the upper half of the way, and the sign has to stand beyond it.
  door = choose_through("111 0; 111 24; 110 24; 110 1; 104 1").entrance
  expect opening_of(door) == (102.0, 27.0) and door.sign().x > 115.0
  expect door.strip().all(corner => corner.x < 109.7)
}

// Where the sign stands for a door in this side, if it plainly has room: just one edge of the
// outline, and no wall, is near the way there.
fn plain_sign(outline: Outline, fitted: Board, side: Side) -> Point? {
  along = side.last() - side.first()
  ahead = geometry.point(along.y, -along.x).normalize_or_zero()
  edges = ruler.around(outline.edges.map(edge => edge.from))
  way = Line { from: side.middle(), to: side.middle() + ahead.scale(60.0) }
  met = edges.filter(edge => edge.gap_to(way) == 0.0).map(edge => {
    (edge, (edge.from - way.from).cross(edge.to - edge.from) / ahead.cross(edge.to - edge.from))
  })

  (shore, out) = try met.min_by(((_, away)) => away)
  centers = List.filled_by(120, step => way.from + ahead.scale(out + 6.5 + 0.5 * F64(step)))
  sign = try centers.first_where(center => shore.distance_to(center) >= 5.5)
  path = Line { from: way.from + ahead.scale(0.1), to: sign }
  room = max(along.length() / 2.0, 5.5) + 2.0
  if edges.any(edge => edge != shore and edge.gap_to(path) < room) { return none }

  lanes = [-0.495, 0.0, 0.495].map(share => {
    Line { from: path.from + along.scale(share), to: path.to + along.scale(share) + ahead }
  })

  walls = fitted.cells.flat_map(cell => cell.sides.filter(other => other != side))
  pieces = walls.flat_map(wall => ruler.around(wall.points)[..wall.points.size - 1].map(it => it))
  if Obstacles.of(pieces).first_within(1e-9, lanes) is none { sign } else { none }
}

test "a mark's door is as near as any that plainly has room, whatever lies beyond its sign" (
  sketch: Sketch,
  shape: Shape,
) {
  set_time_limit(120s)
  outline = at_full_size(sketch.with_mark_on_edge(:start))
  mark = outline.start else panic("it's marked")
  fitted = board.fit(outline, shape, 8)
  chosen = choose(fitted, outline).entrance.distance_from(mark) catch reason {
    if reason is :no_room { return }
    30.0
  }

  for (_, side) in rim_of(fitted)
      .filter(((_, side)) => (side.middle() - mark.at).length() < chosen) {
    sign = plain_sign(outline, fitted, side) else continue
    expect max((side.middle() - mark.at).length(), (sign - mark.at).length()) > chosen - 1e-6
  }
}

test "the start fails before the finish, wherever its line is" {
  expect choose_in_box("finish 52 32; start 52 32") fails :none_at(:start, Mark { line: 6, .. })
}

test "a hole along the edge can leave a mark without a door" {
  expect choose_in_box("start 52 0; hole; 9 0.4; 95 0.4; 52 0.8") fails :none_at(:start, _)
}

const window = "hole; 30 20; 75 20; 75 44; 30 44"

test "a mark in a hole or on its edge gets a door into that hole" {
  doors = choose_in_box("{window}; finish {each("73 30", "75 30")}")
  expect doors.exit.hole == 0 and doors.exit.sign().x > 60.0
  expect doors.entrance.hole is none
}

test "a door into a hole may be over 30 mm from its mark" {
  outline =
    at_full_size("0 0; 144 0; 144 144; 0 144; hole; 24 24; 120 24; 120 120; 24 120; start 72 72")

  expect choose(board.fit(outline, :square, 10), outline).entrance.hole == 0
}

test "a mark just outside a hole gets a door that leads outside" {
  exit = choose_in_box("{window}; finish 47 19.9").exit
  expect exit.hole is none and exit.sign().y < 0.0
}

test "a hole needs room for each sign that's in it" {
  expect choose_in_box("hole; 42 24; 52 24; 52 40; 42 40; start 47 30") fails :none_at(:start, _)
  both = "start 47 30; finish 47 30"
  expect choose_in_box("hole; 38 22; 56 22; 56 40; 38 40; {both}") fails :none_at(:finish, _)
  doors = choose_in_box("{window}; {both}")
  expect doors.entrance.hole == 0 and doors.exit.hole == 0
  expect_apart(doors)
}

test "a path into a hole crosses no other hole, and doesn't leave the outline" {
  // The cells are all on the left. A hairline at x = 62 stands between them and the hole.
  room = "hole; 66 3; 101 3; 101 61; 66 61; finish 80 30"
  expect choose_in_box(room).exit.hole == 0
  expect choose_in_box("{room}; hole; 62 1; 62 30; 62 63") fails :none_at(:finish, _)
  slit = at_full_size("0 0; 62 0; 62 63; 62.1 0; 104 0; 104 64; 0 64; {room}")
  expect choose(board.fit(slit, :square, 10), slit) fails :none_at(:finish, _)
}

test "a door may be wider than its hole" {
  outline =
    at_full_size("0 0; 150 0; 150 150; 0 150; hole; 68 68; 82 68; 82 82; 68 82; finish 75 75")

  exit = choose(board.fit(outline, :ring, 35), outline).exit
  expect exit.hole == 0 and geometry.distance(exit.side.first(), exit.side.last()) > 24.0
}
