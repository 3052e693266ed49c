// 0 1 2
// 3 4 5
const six_cells: Neighbors = [[1, 3], [0, 2, 4], [1, 5], [0, 4], [1, 3, 5], [2, 4]]

test "the route follows the passages" {
  maze = Maze.of(six_cells, 0, 5, [0, 4, 1, 0, 3, 2]) else panic("this is a tree")
  expect maze.route_to(5) == [0, 3, 4, 1, 2, 5]
  expect maze.route_to(0) == [0]
  expect maze.joins(1, 4) and maze.joins(4, 1)
  expect not maze.joins(0, 1) and not maze.joins(0, 0)
}

test "a loop, a sealed cell, a jump or a missing cell isn't a maze" {
  expect Maze.of(six_cells, 0, 5, [0, 4, 1, 0, 5, 2]) is none
  expect Maze.of(six_cells, 0, 5, [0, 0, 2, 0, 3, 4]) is none
  expect Maze.of(six_cells, 0, 5, [0, 0, 1, 0, 3, 0]) is none
  expect Maze.of(six_cells, 0, 5, [0, 0, 1, 0, 3, 6]) is none
  expect Maze.of(six_cells, 0, 4, [0, 0, 1, 0, 3]) is none
  expect Maze.of(six_cells, 0, 6, [0, 0, 1, 0, 3, 4]) is none
}

test "all 15 spanning trees of a 2 by 3 grid are accepted, and nothing else" {
  var accepted = 0
  for code in 0..6.pow(6) {
    parents = List.filled_by(6, cell => Size(code / 6.pow(cell) % 6))
    if Maze.of(six_cells, 0, 5, parents) is not none { accepted += 1 }
  }

  expect accepted == 15
}
