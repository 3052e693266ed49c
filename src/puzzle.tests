import ./shapes { at_full_size, house }

test "a house holds a maze of every shape for every age" {
  request = Request { shape: each(Shape.all), grade: each(Grade.all), seed: 1 }
  expect make(at_full_size(house), request).measures().suits(request.grade)
}

test "the seed decides the maze" {
  [first, again, other] = [7, 7, 8].map(seed => {
    make(at_full_size(house), Request { shape: :hex, grade: :easy, seed }).maze
  }) else panic("there are three seeds")

  expect first == again and first != other
}

test "a sliver has no room, and a corridor suits nobody" {
  request = Request { shape: :square, grade: :first, seed: 1, cell_size: 10 }
  expect make(at_full_size("0 0; 100 0; 100 4; 0 4"), request) fails :no_room
  expect make(at_full_size("0 0; 105 0; 105 15; 0 15"), request) fails :unsuitable(Miss {
    cell_count: 10,
    measures: Measures { forks: 0, .. },
    ..,
  })
}

test "a full page gets larger cells for the youngest, and a slim outline gets smaller ones" {
  request = Request { shape: each(Shape.all), grade: :first, seed: 3 }
  expect make(at_full_size("0 0; 170 0; 170 222; 0 222"), request).board.cell_size > 12

  // Rings curve across a strip, so they need a wider one to have a way round anything.
  height = if request.shape == :ring { 32 } else { 24 }
  expect make(at_full_size("0 0; 80 0; 80 {height}; 0 {height}"), request).board.cell_size < 12
}

const frame = geometry.Bounds {
  low: geometry.point(20.0, 45.0),
  high: geometry.point(190.0, 267.0),
}

test "the maze goes all the way round a letter C that's over 30 mm thick" {
  points = "4 -100; 69 -72; 100 -8; 80 60; 20 98; -50 86; -95 31; -92 -40; -42 -91;"
    + "-18 -57; -53 -29; -58 15; -32 51; 12 59; 49 35; 59 -9; 37 -47; -5 -60"
  letter = Outline.place(outline.parse(points.replace(";", "\n")), frame)
  made = make(letter, Request { shape: :ring, grade: :first, seed: 8 })
  reach = geometry.Bounds.of(made.board.cells.map(cell => cell.center)).size()
  expect reach.x > 120.0 and reach.y > 120.0
}
