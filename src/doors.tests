// Which pair of doors is chosen.
import random
import ./ruler { Line, Obstacles }
import ./shapes { Coordinate, Kind, Sketch, at_full_size }
import ./tiling { Shape }

// Ten by six cells of 10 mm, from (2, 2) to (102, 62), unless a hole moves them. The lines that
// follow begin on line 5.
pub fn choose_in_box(lines: Str) -> Doors {
  outline = at_full_size("0 0; 104 0; 104 64; 0 64; {lines}")
  choose(board.fit(outline, :square, 10), outline)
}

const window = "hole; 30 20; 75 20; 75 44; 30 44"

pub fn opening_of(door: Door) -> (F64, F64) {
  (door.side.middle().x.round(), door.side.middle().y.round())
}

fn Doors.openings(self) -> [(F64, F64); 2] { [opening_of(@entrance), opening_of(@exit)] }

// How far a door of the box is from a place. Its sign is 8.5 mm beyond its opening.
fn box_distance(opening: (F64, F64), x: F64, y: F64) -> F64 {
  (across, down) = opening
  sign_x = if across == 2.0 { -6.5 } else if across == 102.0 { 110.5 } else { across }
  sign_y = if down == 2.0 { -6.5 } else if down == 62.0 { 70.5 } else { down }
  max((across - x).powi(2) + (down - y).powi(2), (sign_x - x).powi(2) + (sign_y - y).powi(2)).sqrt()
}

// The edges of a door's path, and of a square under its sign.
fn way_through(door: Door) -> List<Line> {
  (first, last) = (door.side.first(), door.side.last())
  along = door.outward.scale(door.path_length + 1.0)
  aside = door.outward.perpendicular().scale(5.0)
  ruler.around([first, last, last + along, first + along]) + ruler.around([
    door.in_sign_room(1.0),
    door.sign() + aside,
    door.in_sign_room(11.5),
    door.sign() - aside,
  ])
}

fn expect_apart(doors: Doors) {
  way_in = Obstacles.of(way_through(doors.entrance))
  expect way_in.first_within(0.5, way_through(doors.exit)) is none
}

// Ends with no mark

test "a rectangle is entered at the top left, and left at the bottom right" {
  outline = at_full_size("0 0; 54 0; 54 46; 0 46")
  fitted = board.fit(outline, :square, 10)
  doors = choose(fitted, outline)
  ends = [doors.entrance, doors.exit].map(door => fitted.cells[door.cell].center)
  expect ends == [geometry.point(7.0, 8.0), geometry.point(47.0, 38.0)]
}

test "a horseshoe has a door at each end, though they're close together" {
  outline = at_full_size("0 0; 30 0; 30 90; 45 90; 45 0; 75 0; 75 120; 0 120")
  doors = choose(board.fit(outline, each(Shape.all), 6), outline)
  expect doors.entrance.in_sign_room(0.0).x < 35.0 and doors.entrance.in_sign_room(0.0).y < 20.0
  expect doors.exit.in_sign_room(0.0).x > 40.0 and doors.exit.in_sign_room(0.0).y < 20.0
}

test "with one mark, the other door is far off" {
  expect choose_in_box("start 110 57").openings() == [(102.0, 57.0), (2.0, 7.0)]
  expect choose_in_box("finish -5 7").openings() == [(102.0, 57.0), (2.0, 7.0)]
}

test "one cell isn't enough" {
  outline = at_full_size("0 0; 15 0; 15 15; 0 15")
  expect choose(board.fit(outline, :square, 10), outline) fails :no_room
}

// The nearest door

test "each door is the nearest to its mark, even if the start is at the bottom right" {
  expect choose_in_box("start 110 46; finish 28 12").openings() == [(102.0, 47.0), (27.0, 2.0)]
}

test "a door's sign counts toward its distance, as well as its opening" {
  // The left door's opening is the nearer, but its sign is 3 mm farther out than the top door's.
  outline = at_full_size("0 0; 109 0; 109 63; 0 63; start 9.5 7")
  expect choose(board.fit(outline, :square, 10), outline).entrance.outward.y == -1.0
}

test "a door may be 30 mm from its mark, and no more" {
  end = each(End.all)

  // The opening is 2 mm inside the outline, and the sign's center is 6.5 mm outside it.
  (near, far) = each(("47 -28", "47 -28.01"), ("47 23.5", "47 23.51"), ("47 0", "1e308 -1e308"))
  expect choose_in_box("{end.name} {near}").openings().has((47.0, 2.0))
  expect choose_in_box("{end.name} {far}") fails :none_at(failed, _) and failed == end
}

test "a mark anywhere gets the nearest of the box's doors, if that's within 30 mm" (
  end: End,
  across: Coordinate,
  down: Coordinate,
) {
  (x, y) = (1.6 * F64(across) - 30.0, 1.2 * F64(down) - 30.0)
  var openings = List<(F64, F64)>()
  for step in 7..100 by 10 { openings.extend([(F64(step), 2.0), (F64(step), 62.0)]) }
  for step in 7..60 by 10 { openings.extend([(2.0, F64(step)), (102.0, F64(step))]) }
  least = openings.map(opening => box_distance(opening, x, y)).min() else panic("there are 32")
  if least > 30.0 + 1e-9 {
    expect choose_in_box("{end.name} {x} {y}") fails :none_at(_, _)
  } else {
    chosen = choose_in_box("{end.name} {x} {y}").openings()[Int(end)]
    expect box_distance(chosen, x, y) < least + 1e-9
  }
}

test "the start fails before the finish, wherever its line is" {
  expect choose_in_box("finish 52 32; start 52 32") fails :none_at(:start, Mark { line: 6, .. })
}

// Marks in holes

test "a mark in a hole or on its edge gets a door into that hole" {
  doors = choose_in_box("{window}; finish {each("73 30", "75 30")}")
  expect doors.exit.hole == 0 and doors.exit.sign().x > 60.0
  expect doors.entrance.hole is none
}

test "a door into a hole may be over 30 mm from its mark" {
  outline =
    at_full_size("0 0; 144 0; 144 144; 0 144; hole; 24 24; 120 24; 120 120; 24 120; start 72 72")

  expect choose(board.fit(outline, :square, 10), outline).entrance.hole == 0
}

test "a mark just outside a hole gets a door that leads outside" {
  exit = choose_in_box("{window}; finish 47 19.9").exit
  expect exit.hole is none and exit.sign().y < 0.0
}

test "a hole needs room for each sign that's in it" {
  expect choose_in_box("hole; 42 24; 52 24; 52 40; 42 40; start 47 30") fails :none_at(:start, _)
  both = "start 47 30; finish 47 30"
  expect choose_in_box("hole; 38 22; 56 22; 56 40; 38 40; {both}") fails :none_at(:finish, _)
  doors = choose_in_box("{window}; {both}")
  expect doors.entrance.hole == 0 and doors.exit.hole == 0
  expect_apart(doors)
}

// Keeping apart

test "the entrance and the exit aren't one wide opening" {
  outline = at_full_size("4 0; 170 6; 156 123; 0 123")
  expect_apart(choose(board.fit(outline, :ring, 35), outline))
}

// Doors are crowded on a board of a few cells, which is quick to make, so each case tries many.
test "the way in never touches the way out" (kind: Kind, shape: Shape, seed: u32) {
  set_time_limit(120s)
  var rng = random.new(seed)
  frame = geometry.Bounds { low: geometry.point(0.0, 0.0), high: geometry.point(40.0, 40.0) }
  for _ in 0..20 {
    outline = Sketch { kind, seed: u32(rng.below(1_000_000)) }.outline(frame)
    doors = choose(board.fit(outline, shape, 5 + rng.below(6)), outline) catch :no_room { continue }
    expect_apart(doors)
  }
}

test "the exit makes way for the entrance, if both marks are at one place" {
  expect choose_in_box("finish 48 0; start 48 0").openings() == [(47.0, 2.0), (67.0, 2.0)]
}

// Exchanging

test "the doors are exchanged if each sign is nearer the other's mark" {
  expect choose_in_box("start 51 0; finish 48 0").openings() == [(67.0, 2.0), (47.0, 2.0)]

  // Here only the arrow is nearer the other's mark.
  expect choose_in_box("start 51 0; finish 46 0").openings() == [(47.0, 2.0), (27.0, 2.0)]
}

test "a tie doesn't exchange the doors" {
  // The arrow is 2.5 mm from each mark, and the star is nearer the start.
  expect choose_in_box("start 45 -8; finish 45.5 -4.5").openings() == [(47.0, 2.0), (27.0, 2.0)]
  expect choose_in_box("start 45 -8; finish 45.5 -4.51").openings() == [(27.0, 2.0), (47.0, 2.0)]
}

test "the finish has no door, if an exchange would put one over 30 mm from its mark" {
  expect choose_in_box("start 50 -25; finish 48 10") fails :none_at(:finish, _)
}

// Marks near the top of the box, or in its window.
test "the signs are never each nearer the other's mark" (seed: u32, is_in_window: Bool) {
  set_time_limit(120s)
  var rng = random.new(seed)
  for _ in 0..20 {
    marks = List.filled_by(2, _ => {
      geometry.point(
        40.0 + 20.0 * rng.float(),
        20.0 * rng.float() + if is_in_window { 22.0 } else { -10.0 },
      )
    })

    doors = choose_in_box(
      "{window}; start {marks[0].x} {marks[0].y}; finish {marks[1].x} {marks[1].y}"
    ) catch :none_at(:finish, _) {
      continue
    }

    expect marks.min_by(mark => (mark - doors.entrance.sign()).length()) == marks[0]
      or marks.min_by(mark => (mark - doors.exit.sign()).length()) == marks[1]
    expect_apart(doors)
  }
}
