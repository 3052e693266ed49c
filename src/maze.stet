// A maze as a tree of numbered cells, with no geometry. Every Maze is connected and has no loop.

// For each cell, the cells that it shares a wall with.
pub type Neighbors = List<List<Size>>

// Each cell has a passage to its parent, which is one step nearer the entrance, and there are no
// other passages. The entrance is its own parent.
pub type Maze {
  pub readonly entrance: Size,
  pub readonly exit: Size,
  pub readonly parents: List<Size>,
  pub readonly distances: List<Size>,
}
  claim @entrance < @parents.size and @exit < @parents.size and @distances.size == @parents.size
  claim every cell in 0..@parents.size { leads_back(@entrance, @parents, @distances, cell) }

fn leads_back(entrance: Size, parents: [Size], distances: [Size], cell: Size) -> Bool {
  parent = parents.get(cell) else return false
  if distances.size != parents.size or parent >= parents.size { return false }
  if cell == entrance { return parent == cell and distances[cell] == 0 }
  distances[cell] == distances[parent] + 1
}

// Returns none unless the parents join every cell to the entrance, through shared walls.
pub fn Maze.of(
  neighbors: Neighbors,
  entrance: Size,
  exit: Size,
  take parents: List<Size>,
) -> Maze? {
  claim if result is some(maze) {
    maze.entrance == entrance and maze.exit == exit and maze.fits(neighbors)
  }

  size = neighbors.size
  if parents.size != size or entrance >= size or exit >= size { return none }
  distances = try distances_from(entrance, parents)
  if distances.size != size { return none }
  for cell in 0..size {
    if not leads_back(entrance, parents, distances, cell) { return none }
    if cell != entrance and not neighbors[cell].has(parents[cell]) { return none }
  }

  Maze { entrance, exit, parents, distances }
}

// Counts each cell's steps to the entrance. Returns none if some cell's parents never get there.
fn distances_from(entrance: Size, parents: [Size]) -> List<Size>? {
  var distances = List.filled(parents.size, Size(0)), trail = List<Size>()
  for start in 0..parents.size {
    var cell: Size = start
    while cell != entrance and distances[cell] == 0 {
      if trail.size == parents.size or parents[cell] >= parents.size { return none }
      trail.push(cell)
      cell = parents[cell]
    }

    while trail.pop() is some(next) { distances[next] = distances[parents[next]] + 1 }
  }

  distances
}

pub fn Maze.size(self) -> Size { @parents.size }

// Whether the maze uses all of these cells, and each passage goes through a shared wall.
pub spec fn Maze.fits(self, neighbors: Neighbors) -> Bool {
  @parents.size == neighbors.size
    and every cell in 0..@parents.size { cell == @entrance or neighbors[cell].has(@parents[cell]) }
}

// Whether there's a passage between two cells.
pub fn Maze.joins(self, a: Size, b: Size) -> Bool {
  a != b and a < @size() and b < @size() and (@parents[a] == b or @parents[b] == a)
}

// The cell that's this many steps back toward the entrance, where a walk back stops.
pub spec fn Maze.back(self, cell: Int, steps: Int) -> Int {
  claim if 0 <= cell < @parents.size { 0 <= result < @parents.size }
  decreases steps

  if steps <= 0 or not (0 <= cell < @parents.size) {
    cell
  } else {
    @parents[@back(cell, steps - 1)]
  }
}

// Whether `cells` goes along passages from the entrance to `goal`, and visits no cell twice.
pub spec fn Maze.is_route(self, cells: [Size], goal: Size) -> Bool {
  cells.size > 0
    and cells[0] == @entrance
    and cells[cells.size - 1] == goal
    and (every i in 1..cells.size { @joins(cells[i - 1], cells[i]) })
    and (every i in 0..cells.size {
      every j in 0..i { cells[j] != cells[i] }
    })
}

// Returns the cells from the entrance to `goal`. Any cell can be the goal, so all can be reached.
pub fn Maze.route_to(self, goal: Size) -> List<Size> {
  require goal < @size()
  claim @is_route(result, goal)
  claim every i, cell in result { cell < @size() and @distances[cell] == i }
  claim every cell in result { result.has(@parents[cell]) }
  claim terminates

  var route = List.filled(@distances[goal] + 1, goal)
  for step in reverse 0..@distances[goal] {
    invariant every i in step..route.size { route[i] < @size() and @distances[route[i]] == i }
    invariant every i in step + 1..route.size { route[i - 1] == @parents[route[i]] }

    route[step] = @parents[route[step + 1]]
  }

  route
}

// Whether every cell is within this many steps of the route to the exit.
pub spec fn Maze.keeps_near_route(self, steps: Int) -> Bool {
  every cell in 0..@size() { @route_to(@exit).has(@back(cell, steps)) }
}

// There's only one route to any cell, and so to the exit.
pub proof fn routes_are_unique(maze: Maze, goal: Size, first: [Size], second: [Size]) {
  require maze.is_route(first, goal), maze.is_route(second, goal)
  claim first == second

  steps_away(maze, goal, first, first.size - 1)
  steps_away(maze, goal, second, second.size - 1)
  agree_from(maze, goal, first, second, 0)
}

// A route only ever steps away from the entrance, since a step back would repeat a cell.
proof fn steps_away(maze: Maze, goal: Size, route: [Size], last: Int) {
  require maze.is_route(route, goal), 0 <= last < route.size
  claim route[last] < maze.size() and maze.distances[route[last]] == last
  claim every i in 1..=last {
    route[i] < maze.size() and maze.parents[route[i]] == route[i - 1]
  }

  if last > 0 { steps_away(maze, goal, route, last - 1) }
}

// Two routes that end alike were alike a step earlier, since a cell has only one parent.
proof fn agree_from(maze: Maze, goal: Size, first: [Size], second: [Size], start: Int) {
  require maze.is_route(first, goal), maze.is_route(second, goal)
  require first.size == second.size, 0 <= start < first.size
  claim every i in start..first.size { first[i] == second[i] }
  decreases first.size - start

  if start + 1 < first.size {
    agree_from(maze, goal, first, second, start + 1)
    steps_away(maze, goal, first, start + 1)
    steps_away(maze, goal, second, start + 1)
  }
}
