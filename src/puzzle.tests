import ./shapes { Sketch, a4_frame, at_full_size, house, on_a4 }

test "a house holds a maze of every shape for every age" {
  request = Request { shape: each(Shape.all), grade: each(Grade.all), seed: 1 }
  expect make(at_full_size(house), request).measures().suits(request.grade)
}

// These figures are copied from the table in README.md.
test "each age tries its usual cell size first, and stays in its range" {
  expect Grade.all.map(wanted => cell_sizes(wanted)[0]) == [12, 10, 8, 6, 5]
  expect Grade.all.filter_map(wanted => cell_sizes(wanted).min()) == [8, 7, 6, 5, 5]
  expect Grade.all.filter_map(wanted => cell_sizes(wanted).max()) == [20, 14, 12, 8, 6]
}

test "the seed decides the maze" {
  [first, again, other] = [7, 7, 8].map(seed => {
    make(at_full_size(house), Request { shape: :hex, grade: :easy, seed }).maze
  }) else panic("there are three seeds")

  expect first == again and first != other
}

// A square's side is the cell size, and a hexagon's is two thirds of it. The house's rings have
// gaps as narrow as 0.6988 of it.
test "a wall may leave a pencil exactly its 2.8 mm, and no less" {
  (shape, cell_size, most) =
    each((Shape.square, 5, 2.2), (Shape.hex, 5, 0.53), (Shape.hex, 6, 1.2), (Shape.ring, 7, 2.09))

  request = Request { shape, grade: :hard, seed: 1, cell_size: CellSize(cell_size) }
  expect make(at_full_size(house), Request { ..request, wall: most + 0.004 }).board.wall_width
    == most
  expect make(at_full_size(house), Request { ..request, wall: most + 0.006 }) fails :thick_walls(_)
}

test "a cell size that's too small for the walls is passed over, within the age's range" {
  request = Request { shape: :hex, grade: :hard, seed: 1 }
  sizes = [1.2, 1.5, 2.5].map(wall => {
    make(at_full_size(house), Request { ..request, wall }).board.cell_size
  })

  expect sizes == [6, 7, 8]
  expect make(at_full_size(house), Request { ..request, wall: 2.6 }) fails :thick_walls(_)
}

test "a sliver has no room, and a corridor suits nobody" {
  request = Request { shape: :square, grade: :first, seed: 1, cell_size: 10 }
  expect make(at_full_size("0 0; 100 0; 100 4; 0 4"), request) fails :no_room
  expect make(at_full_size("0 0; 105 0; 105 15; 0 15"), request) fails :unsuitable(Miss {
    cell_count: 10,
    measures: Measures { forks: 0, .. },
    ..,
  })
}

test "a full page gets larger cells for the youngest, and a slim outline gets smaller ones" {
  request = Request { shape: each(Shape.all), grade: :first, seed: 3 }
  expect make(at_full_size("0 0; 170 0; 170 222; 0 222"), request).board.cell_size > 12

  // Rings curve across a strip, so they need a wider one to have a way round anything.
  height = if request.shape == :ring { 32 } else { 24 }
  expect make(at_full_size("0 0; 80 0; 80 {height}; 0 {height}"), request).board.cell_size < 12
}

// A room with a spout that's 12 mm wide, and so holds cells of 10 mm at most.
const kettle = "0 0; 70 0; 70 29; 130 29; 130 41; 70 41; 70 70; 0 70"

test "a cell size that has no door for a mark is passed over" {
  request = Request { shape: :square, grade: :first, seed: 1 }
  expect make(at_full_size(kettle), request).board.cell_size == 12
  expect make(at_full_size("{kettle}; finish 130 35"), request).board.cell_size <= 10
}

test "the mark that failed at the first cell size is named" {
  request = Request { shape: :square, grade: :first, seed: 1 }
  expect make(at_full_size("{kettle}; start 130 35; finish 999 0"), request) fails :no_door(
    :start, _,
  )
  expect make(at_full_size("{kettle}; start 0 35; finish 999 0"), request) fails :no_door(
    :finish, _,
  )
}

test "if any cell size has the doors, a refusal is about the age" {
  needle = "0 0; 16 0; 16 2; 130 2; 130 14; 16 14; 16 16; 0 16; finish 130 8"
  request = Request { shape: :square, grade: :first, seed: 1 }
  expect make(at_full_size(needle), request) fails :unsuitable(Miss { cell_size: 10, .. })
}

test "the walls are blamed only if they rule out every cell size that has the doors" {
  request = Request { shape: :square, grade: :expert, seed: 1, wall: 3.0 }

  // Cells of 5 mm are too small for these walls, and those of 6 mm need a strip of 9.6 mm.
  expect make(at_full_size("0 0; 100 0; 100 9; 0 9"), request) fails :thick_walls(_)
  expect make(at_full_size("0 0; 100 0; 100 10; 0 10"), request) fails :unsuitable(Miss {
    cell_size: 6,
    ..,
  })

  expect make(at_full_size("0 0; 100 0; 100 4; 0 4"), request) fails :no_room
  expect make(at_full_size("0 0; 100 0; 100 9; 0 9; start 999 0"), request) fails :no_door(_, _)

  spout = "0 0; 30 0; 30 10.5; 90 10.5; 90 19.5; 30 19.5; 30 30; 0 30; finish 90 15"
  expect make(at_full_size(spout), request) fails :thick_walls(_)
}

test "the maze goes all the way round a letter C that's over 30 mm thick" {
  points = "4 -100; 69 -72; 100 -8; 80 60; 20 98; -50 86; -95 31; -92 -40; -42 -91;"
    + "-18 -57; -53 -29; -58 15; -32 51; 12 59; 49 35; 59 -9; 37 -47; -5 -60"
  letter = on_a4(points)
  made = make(letter, Request { shape: :ring, grade: :first, seed: 8 })
  reach = geometry.Bounds.of(made.board.cells.map(cell => cell.center)).size()
  expect reach.x > 120.0 and reach.y > 120.0
}

// If the age's smallest cells would give a maze, the editor gets one that's at least half as large.
fn expect_outline_is_used(placed: Outline, shape: Shape, grade: Grade, smallest: CellSize) {
  request = Request { shape, grade, seed: 1 }
  finest = make(placed, Request { ..request, cell_size: smallest }) catch _ { return }
  chosen = make(placed, request).board
  expect 2 * chosen.cells.size * chosen.cell_size.pow(2) >= finest.maze.size() * smallest.pow(2)
}

test "most of a curved band is used, however thick it is" {
  set_time_limit(120s)
  arc = List.filled_by(21, i => geometry.point((0.3 * F64(i)).cos(), (0.3 * F64(i)).sin()))
  thickness = F64(each(22..=38))
  points = arc.map(at => at.scale(85.0)) + arc.reversed().map(at => at.scale(85.0 - thickness))
  band = at_full_size(points.map(at => "{at.x} {at.y}").join(";"))
  expect_outline_is_used(band, each(Shape.all), :first, 8)
}

test "most of what an age's cells can reach is used" (
  sketch: Sketch,
  shape: Shape,
  is_older: Bool,
) {
  set_time_limit(120s)
  (wanted, smallest) = if is_older { (Grade.easy, 7) } else { (Grade.first, 8) }
  expect_outline_is_used(sketch.outline(a4_frame), shape, wanted, smallest)
}
