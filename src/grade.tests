import random
import ./grids
import ./maze { Neighbors }

test "a maze that was measured by hand" {
  // 0 - 1 - 2   3
  // |   |       |
  // 4   5 - 6 - 7
  // |   |       |
  // 8   9 - 10  11
  parents: List<Size> = [0, 0, 1, 7, 0, 1, 5, 6, 4, 5, 9, 7]
  maze = Maze.of(grids.neighbors(4, 3), 0, 11, parents) else panic("this is a tree")
  turns = side_passages(maze, grids.exit_distances(4, 3, 11))
  expect turns == [
    SidePassage { fork: 1, depth: 1, is_lure: false },  // A tie with the right step isn't a lure.
    SidePassage { fork: 7, depth: 1, is_lure: false },
    SidePassage { fork: 0, depth: 2, is_lure: false },
    SidePassage { fork: 5, depth: 2, is_lure: false },
  ]
  expect Measures.of(turns, exit: 11)
    == Measures { forks: 4, deepest: 2, temptation: 6, past_exit: 0 }
}

test "a lure counts twice, and two wrong turns in one cell are one fork" {
  turns = [
    SidePassage { fork: 3, depth: 5, is_lure: true },
    SidePassage { fork: 3, depth: 7, is_lure: false },
  ]
  expect Measures.of(turns, exit: 11)
    == Measures { forks: 1, deepest: 7, temptation: 17, past_exit: 0 }
  expect Measures.of([], exit: 11) == Measures { forks: 0, deepest: 0, temptation: 0, past_exit: 0 }
}

test "the edges of the grades" {
  expect [4, 5, 6, 7, 8, 9, 10, 11, 12, 99].map(age => Grade.for_age(age).ages).join(" ")
    == "4-5 4-5 6-7 6-7 8-9 8-9 10-11 10-11 12+ 12+"
  expect Measures { forks: 6, deepest: 6, temptation: 29, past_exit: 0 }.suits(:first)
  expect not Measures { forks: 6, deepest: 6, temptation: 30, past_exit: 0 }.suits(:first)
  expect Measures { forks: 6, deepest: 6, temptation: 30, past_exit: 0 }.suits(:easy)
  expect not Measures { forks: 5, deepest: 6, temptation: 30, past_exit: 0 }.suits(:easy)
  expect not Measures { forks: 6, deepest: 13, temptation: 30, past_exit: 0 }.suits(:easy)
}

// These figures are copied from the table in README.md.
test "a maze suits an age at the limits in README.md, and not one past them" {
  (age, temptation, forks, deepest) = each(
    (5, span(0, 29), span(2, 6), span(2, 6)),
    (7, span(30, 79), span(6, 11), span(6, 12)),
    (9, span(80, 179), span(11, 18), span(12, 20)),
    (11, span(180, 399), span(18, 30), span(20, 32)),
    (12, span(400, 99_999), span(30, 50), span(32, 60)),
  )

  for tempting in [0, 29, 30, 79, 80, 179, 180, 399, 400, 99_999] {
    for fork_count in 0..=51 {
      for depth in 0..=61 {
        measures = Measures {
          forks: fork_count,
          deepest: depth,
          temptation: tempting,
          past_exit: 0,
        }

        expect measures.suits(Grade.for_age(age))
          == (temptation.low <= tempting <= temptation.high
            and forks.low <= fork_count <= forks.high
            and deepest.low <= depth <= deepest.high)
      }
    }
  }
}

test "a maze may run on past the exit as far as its age's deepest dead end, and no farther" {
  (age, measures) = each(
    (4, Measures { forks: 2, deepest: 2, temptation: 4, past_exit: 6 }),
    (6, Measures { forks: 6, deepest: 6, temptation: 30, past_exit: 12 }),
    (8, Measures { forks: 11, deepest: 12, temptation: 80, past_exit: 20 }),
    (10, Measures { forks: 18, deepest: 20, temptation: 180, past_exit: 32 }),
    (12, Measures { forks: 30, deepest: 32, temptation: 400, past_exit: 60 }),
  )

  expect measures.suits(Grade.for_age(age))
  expect not Measures { ..measures, past_exit: measures.past_exit + 1 }.suits(Grade.for_age(age))
}

fn random_maze(neighbors: Neighbors, edit rng: random.Rng) -> Maze {
  entrance = rng.below(neighbors.size)
  var parents = List.filled(neighbors.size, Size(entrance)), joined = Set.of([entrance])
  while joined.size < neighbors.size {
    cell = rng.below(neighbors.size)
    if rng.choice(neighbors[cell]) is some(parent) and joined.has(parent) and not joined.has(cell) {
      parents[cell] = parent
      joined.add(cell)
    }
  }

  Maze.of(neighbors, entrance, rng.below(neighbors.size), parents) else panic("this is a tree")
}

// The longest walk that begins with a step from `from` to `to`, and never turns back.
fn longest_walk(maze: Maze, from: Size, to: Size) -> Size {
  var longest: Size = 0
  for next in 0..maze.size() {
    if next != from and maze.joins(to, next) {
      longest = max(longest, longest_walk(maze, to, next))
    }
  }

  longest + 1
}

test "the side passages are those that a walker finds" (
  columns: grids.Side,
  rows: grids.Side,
  seed: u32,
) {
  var rng = random.new(seed), expected = List<SidePassage>()
  maze = random_maze(grids.neighbors(columns, rows), edit rng)
  distances = grids.exit_distances(columns, rows, maze.exit)
  route = maze.route_to(maze.exit)
  for cell in 0..maze.size() {
    for step, fork in route {
      if route.has(cell) or not maze.joins(fork, cell) { continue }
      is_lure = fork != maze.exit and distances[cell] < distances[route[step + 1]]
      expected.push(SidePassage { fork, depth: longest_walk(maze, fork, cell), is_lure })
    }
  }

  expect side_passages(maze, distances) == expected
}

test "the measures are those of a child who stops at the exit" (
  columns: grids.Side,
  rows: grids.Side,
  seed: u32,
) {
  var rng = random.new(seed)
  var expected = Measures { forks: 0, deepest: 0, temptation: 0, past_exit: 0 }
  maze = random_maze(grids.neighbors(columns, rows), edit rng)
  distances = grids.exit_distances(columns, rows, maze.exit)
  route = maze.route_to(maze.exit)
  off_route = List.filled_by(maze.size(), cell => Size(cell)).filter(cell => not route.has(cell))
  for step, cell in route {
    ways = off_route.filter(next => maze.joins(cell, next))
    if cell == maze.exit {
      expected.past_exit = ways.map(next => longest_walk(maze, cell, next)).max() else 0
      break
    }

    if not ways.is_empty() { expected.forks += 1 }
    for next in ways {
      depth = longest_walk(maze, cell, next)
      expected.deepest = max(expected.deepest, depth)
      expected.temptation += depth
        * if distances[next] < distances[route[step + 1]] { 2 } else { 1 }
    }
  }

  expect measure(maze, distances) == expected
}
