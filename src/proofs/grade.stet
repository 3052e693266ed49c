// Why the depths that `depths_off_route` counts are those of the longest walks.
part of grade

// Whether some cell one step deeper than `cell` backs up this depth for it.
spec fn has_way_on(maze: Maze, depths: [Size], cell: Int, depth: Int) -> Bool {
  any next, onward in depths {
    next < maze.size() and maze.parents[next] == cell and onward + 1 >= depth
  }
}

// The cells from `counted` on have been counted, and no depth is too large. A cell is deeper than
// those beyond it, except that `pending` is yet to be raised to `depth`.
spec fn are_depths_so_far(
  maze: Maze,
  is_on_route: [Bool],
  depths: [Size],
  counted: Int,
  pending: Int,
  depth: Int,
) -> Bool {
  depths.size == maze.size() == is_on_route.size
    and (every cell in 0..maze.size() {
      if is_on_route[cell] { depths[cell] == 0 } else { cell < counted or depths[cell] > 0 }
    })
    and (every cell in 0..maze.size() {
      if depths[cell] > 0 and not is_on_route[maze.parents[cell]] {
        depths[cell] < depths[maze.parents[cell]]
          or (maze.parents[cell] == pending and depths[cell] < depth)
      }
    })
    and (every cell in 0..maze.size() {
      depths[cell] <= 1 or has_way_on(maze, depths, cell, depths[cell])
    })
}

spec fn are_depths(maze: Maze, is_on_route: [Bool], depths: [Size]) -> Bool {
  are_depths_so_far(maze, is_on_route, depths, 0, 0, 0)
}

proof fn depth_is_exact(maze: Maze, is_on_route: [Bool], depths: [Size], first: Size) {
  require are_depths(maze, is_on_route, depths), first < maze.size(), not is_on_route[first]
  require every cell in 0..maze.size() {
    if is_on_route[cell] { is_on_route[maze.parents[cell]] }
  }

  claim is_depth(maze, first, depths[first])

  some_walk_is_as_long(maze, is_on_route, depths, first, depths[first] - 1)
  prove every end in 0..maze.size() { maze.back(end, depths[first]) != first } by {
    no_walk_is_longer(maze, is_on_route, depths, end, depths[first])
  }
}

// Each step back from a cell comes to a deeper one, until it meets the route.
proof fn no_walk_is_longer(maze: Maze, is_on_route: [Bool], depths: [Size], end: Int, steps: Int) {
  require are_depths(maze, is_on_route, depths), 0 <= end < maze.size(), steps >= 0
  require every cell in 0..maze.size() {
    if is_on_route[cell] { is_on_route[maze.parents[cell]] }
  }

  claim is_on_route[maze.back(end, steps)] or depths[maze.back(end, steps)] > steps

  if steps > 0 { no_walk_is_longer(maze, is_on_route, depths, end, steps - 1) }
}

// A cell's depth is backed up by a cell beyond it, and so on to a dead end.
proof fn some_walk_is_as_long(
  maze: Maze,
  is_on_route: [Bool],
  depths: [Size],
  first: Int,
  steps: Int,
) {
  require are_depths(maze, is_on_route, depths),
    0 <= first < maze.size(),
    0 <= steps < depths[first]
  claim any end in 0..maze.size() { maze.back(end, steps) == first }
  decreases steps

  if steps > 0 {
    prove every next in 0..maze.size() {
      if maze.parents[next] == first and depths[next] >= steps {
        any end in 0..maze.size() { maze.back(end, steps) == first }
      }
    } by {
      some_walk_is_as_long(maze, is_on_route, depths, next, steps - 1)
    }
  }
}

// Whether no walk that steps into `first` visits more than `limit` cells.
spec fn is_within(maze: Maze, first: Int, limit: Int) -> Bool {
  any depth in 0..=limit {
    every end in 0..maze.size() { maze.back(end, depth) != first }
  }
}

// Every cell off the route is in a side passage, so it's no farther off than that one is deep.
proof fn cells_are_within(maze: Maze, exit_distances: [Int], passages: [SidePassage], limit: Int) {
  spec route = maze.route_to(maze.exit)
  spec firsts = first_steps(maze, route, maze.size())

  require passages.size == firsts.size, limit >= 0
  require every i, passage in passages {
    passage.describes(maze, route, exit_distances, firsts[i]) and passage.depth <= limit
  }

  claim every steps: Int {
    if steps >= limit { maze.keeps_near_route(steps) }
  }

  passages_are_within(maze, route, exit_distances, passages, limit)
  prove every steps: Int {
    if steps >= limit { maze.keeps_near_route(steps) }
  } by {
    prove every cell in 0..maze.size() { route.has(maze.back(cell, steps)) } by {
      comes_back(maze, route, limit, cell, steps)
    }
  }
}

proof fn passages_are_within(
  maze: Maze,
  route: [Size],
  exit_distances: [Int],
  passages: [SidePassage],
  limit: Int,
) {
  spec firsts = first_steps(maze, route, maze.size())

  require passages.size == firsts.size
  require every i, passage in passages {
    passage.describes(maze, route, exit_distances, firsts[i]) and passage.depth <= limit
  }

  claim every first in 0..maze.size() {
    if is_first_step(maze, route, first) { is_within(maze, first, limit) }
  } by {
    // Each first step begins one of the passages, whose depth is exact.
    if firsts.find(first) is some(i) { prove is_depth(maze, first, passages[i].depth) }
  }
}

// A walk back from any cell that's `steps` or more off the route would pass through a first step
// with too long a walk beyond it.
proof fn comes_back(maze: Maze, route: [Size], limit: Int, cell: Size, steps: Int) {
  require cell < maze.size(), 0 <= limit <= steps, route.has(maze.entrance)
  require every first in 0..maze.size() {
    if is_first_step(maze, route, first) { is_within(maze, first, limit) }
  }

  claim route.has(maze.back(cell, steps))
  decreases maze.distances[maze.back(cell, steps)]

  spec at = maze.back(cell, steps)
  if not route.has(at) {
    comes_back(maze, route, limit, cell, steps + 1)
    prove every depth in 0..=limit { maze.back(maze.back(cell, steps - depth), depth) == at } by {
      steps_add_up(maze, cell, steps - depth, depth)
    }
  }
}

proof fn steps_add_up(maze: Maze, cell: Size, first: Int, second: Int) {
  require cell < maze.size(), first >= 0, second >= 0
  claim maze.back(maze.back(cell, first), second) == maze.back(cell, first + second)

  if second > 0 { steps_add_up(maze, cell, first, second - 1) }
}

// The route ends at the exit, so a child comes to every other fork before it.
proof fn other_forks_come_first(
  maze: Maze,
  route: [Size],
  exit_distances: [Int],
  passages: [SidePassage],
) {
  spec firsts = first_steps(maze, route, maze.size())

  require maze.is_route(route, maze.exit), passages.size == firsts.size
  require every i, passage in passages { passage.describes(maze, route, exit_distances, firsts[i]) }

  claim identical(
    passages.filter(passage => passage.fork != maze.exit),
    passages.filter(passage => route[..route.size - 1].has(passage.fork)),
  )

  prove every passage in passages {
    (passage.fork != maze.exit) == route[..route.size - 1].has(passage.fork)
  }
}
