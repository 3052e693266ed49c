import ./shapes { at_full_size, house }

test "a house holds a maze of every shape for every age" {
  request = Request { shape: each(Shape.all), grade: each(Grade.all), seed: 1 }
  expect make(at_full_size(house), request).measures().suits(request.grade)
}

test "the seed decides the maze" {
  [first, again, other] = [7, 7, 8].map(seed => {
    make(at_full_size(house), Request { shape: :hex, grade: :easy, seed }).maze
  }) else panic("there are three seeds")

  expect first == again and first != other
}

test "a sliver has no room, and a corridor suits nobody" {
  request = Request { shape: :square, grade: :first, seed: 1, cell_size: 10 }
  expect make(at_full_size("0 0; 100 0; 100 4; 0 4"), request) fails :no_room
  expect make(at_full_size("0 0; 105 0; 105 15; 0 15"), request) fails :unsuitable(Miss {
    cell_count: 10,
    measures: Measures { forks: 0, .. },
    ..,
  })
}
