// Carves a maze, and then moves its walls one at a time until it suits a grade.
import random { Rng }
import ./grade { Grade, Measures, SidePassage }
import ./maze { Maze, Neighbors }

// The cells to carve. They have to be connected.
pub data Site {
  neighbors: Neighbors,
  entrance: Size,
  exit: Size,
  // Each cell's distance from the exit in a straight line.
  exit_distances: List<Int>,
}

pub fn Site.measure(self, maze: Maze) -> Measures { grade.measure(maze, @exit_distances) }

// Whether a maze has this site's cells, walls, entrance and exit.
pub spec fn Site.holds(self, maze: Maze) -> Bool {
  maze.fits(@neighbors) and maze.entrance == @entrance and maze.exit == @exit
}

fn Site.maze_of(self, take parents: List<Size>) -> Maze {
  Maze.of(@neighbors, @entrance, @exit, parents) else panic("carving keeps every cell joined")
}

// Carves long, winding passages, by a depth-first search.
pub fn carve(site: Site, edit rng: Rng) -> Maze {
  claim site.holds(result)

  var parents = List.filled(site.neighbors.size, site.entrance)
  var is_carved = List.filled(site.neighbors.size, false)
  var trail: List<Size> = [site.entrance]
  is_carved[site.entrance] = true
  while trail.last() is some(cell) {
    if rng.choice(site.neighbors[cell].filter(next => not is_carved[next])) is some(next) {
      parents[next] = cell
      is_carved[next] = true
      trail.push(next)
    } else {
      _ = trail.pop()
    }
  }

  site.maze_of(parents)
}

// Opens a random wall, and closes another passage on the loop that this makes. Returns none if the
// wall that it picked can't be moved.
fn move_wall(site: Site, maze: Maze, edit rng: Rng) -> Maze? {
  claim if result is some(moved) { site.holds(moved) }

  cell = rng.below(maze.size())
  new_parent = try rng.choice(site.neighbors[cell])
  if maze.joins(cell, new_parent) { return none }

  // Closing a passage close by changes the maze a little, and one far off can change it a lot.
  reach = steps_to_junction(maze, cell, new_parent)
  if reach == 0 { return none }
  steps = 1 + rng.below(if rng.chance(0.5) { min(reach, 3) } else { reach })

  // The cells up to the closed passage now lead back through the opened wall.
  var parents = copy maze.parents, child: Size = cell, parent = new_parent
  for _ in 0..steps {
    parents[child] = parent
    parent = child
    child = maze.parents[child]
  }

  site.maze_of(parents)
}

// Counts the steps from `cell` toward the entrance until it meets the way back from `other`.
fn steps_to_junction(maze: Maze, cell: Size, other: Size) -> Int {
  var a = cell, b = other
  while a != b {
    if maze.distances[a] > maze.distances[b] { a = maze.parents[a] } else { b = maze.parents[b] }
  }

  maze.distances[cell] - maze.distances[a]
}

// How much is wrong with a maze for this grade, in about the cells that would have to change.
fn flaws(maze: Maze, passages: [SidePassage], wanted: Grade) -> F64 {
  measures = Measures.of(passages, maze.exit)
  too_deep = passages.sum(passage => max(passage.depth - wanted.deepest.high, 0))
  too_shallow = max(wanted.deepest.low - measures.deepest, 0)
  too_mild = max(wanted.from_temptation - measures.temptation, 0)
  too_tempting = if wanted.next() is some(older) {
    max(measures.temptation + 1 - older.from_temptation, 0)
  } else {
    0
  }

  // A passage past the exit only misleads a child who misses the door, so even a short one is a
  // flaw.
  past_exit = passages.sum(passage => if passage.fork == maze.exit { passage.depth } else { 0 })
  F64(too_deep + too_shallow + past_exit + 2 * wanted.forks.miss(measures.forks))
    + F64(too_mild + too_tempting) / 4.0
}

// A move that adds this much to the cost is kept about one time in three, so that the search can
// get out of a corner.
const tolerance = 0.4

// Tries up to `moves` changes. Returns the best maze that it saw, which suits the grade if any did.
pub fn adjust(site: Site, take start: Maze, wanted: Grade, moves: Size, edit rng: Rng) -> Maze {
  claim if site.holds(start) { site.holds(result) }

  var current = Candidate.of(site, start, wanted)
  var best = copy current
  for _ in 0..moves {
    if best.flaws == 0.0 { break }
    moved = move_wall(site, current.maze, edit rng) else continue
    next = Candidate.of(site, moved, wanted)
    if next.beats(best) { best = next }
    if rng.float() < ((current.cost() - next.cost()) / tolerance).exp() { current = next }
  }

  best.maze
}

type Candidate { maze: Maze, is_suitable: Bool, flaws: F64 }

fn Candidate.of(site: Site, take maze: Maze, wanted: Grade) -> Candidate {
  passages = grade.side_passages(maze, site.exit_distances)
  Candidate {
    is_suitable: Measures.of(passages, maze.exit).suits(wanted),
    flaws: flaws(maze, passages, wanted),
    maze,
  }
}

fn Candidate.beats(self, other: Candidate) -> Bool {
  if @is_suitable == other.is_suitable { @flaws < other.flaws } else { @is_suitable }
}

// Random moves would fray the passages into many short stubs, which fool nobody. Charging a little
// for each dead end keeps them long and winding.
fn Candidate.cost(self) -> F64 { @flaws + 0.5 * F64(dead_ends(@maze)) }

fn dead_ends(maze: Maze) -> Size {
  var leads_on = List.filled(maze.size(), false)
  for parent in maze.parents { leads_on[parent] = true }
  leads_on.count(it_does => not it_does)
}
