// Measures a maze's forks and dead ends, and says which ages they suit.
import ./maze { Maze }

part proofs/grade

pub const youngest_age = 4

pub type Age = Int where it >= youngest_age, "must be 4 or more"

// The numbers from `low` to `high`, including both.
pub data Span { low: Int, high: Int }

// How far `number` is outside the span, or 0 if it's inside.
pub fn Span.miss(self, number: Int) -> Int { max(max(@low - number, number - @high), 0) }

pub fn Span.has(self, number: Int) -> Bool { @low <= number <= @high }

fn span(low: Int, high: Int) -> Span { Span { low, high } }

// A grade is a band of ages. A maze earns it by its temptation, and suits those ages if its forks
// and its deepest dead end are in range too, and it doesn't run on too far past the exit.
pub table Grade | ages: Str | from_age: Int | from_temptation: Int | forks: Span  | deepest: Span {
  first         | "4-5"     | 4             | 0                    | span(2, 6)   | span(2, 6)
  easy          | "6-7"     | 6             | 30                   | span(6, 11)  | span(6, 12)
  medium        | "8-9"     | 8             | 80                   | span(11, 18) | span(12, 20)
  hard          | "10-11"   | 10            | 180                  | span(18, 30) | span(20, 32)
  expert        | "12+"     | 12            | 400                  | span(30, 50) | span(32, 60)
}

pub fn Grade.for_age(age: Age) -> Grade {
  claim result.from_age <= age
  claim every other: Grade {
    if other.from_age <= age { other.from_age <= result.from_age }
  }

  var found = Grade.first
  for grade in Grade.all {
    if grade.from_age <= age { found = grade }
  }

  found
}

// The grade for the next older ages, if there is one.
pub fn Grade.next(self) -> Grade? { Grade.all.get(Int(self) + 1) }

// A passage that leaves the route, with all its branches. It's a wrong turn unless it leads on from
// the exit's cell, where a child is done.
pub data SidePassage {
  // The cell on the route where it begins.
  fork: Size,
  // The steps from the fork to its farthest dead end.
  depth: Size,
  // Whether its first step ends nearer to the exit, as the crow flies, than the right step does.
  is_lure: Bool,
}

// A deep wrong turn wastes more of a child's time, and a lure is more likely to be taken.
pub fn SidePassage.temptation(self) -> Int {
  if @is_lure { 2 * @depth } else { @depth }
}

// The cells that are one step off the route. Each begins a side passage.
pub spec fn first_steps(maze: Maze, route: [Size], among: Int) -> [Int] {
  range_list(0, among).filter(cell => is_first_step(maze, route, cell))
}

spec fn is_first_step(maze: Maze, route: [Size], cell: Int) -> Bool {
  0 <= cell < maze.size() and not route.has(cell) and route.has(maze.parents[cell])
}

// Whether a walk that steps into `first` can visit `depth` cells without turning back, and no more.
pub spec fn is_depth(maze: Maze, first: Int, depth: Int) -> Bool {
  depth >= 1
    and (any end in 0..maze.size() { maze.back(end, depth - 1) == first })
    and (every end in 0..maze.size() { maze.back(end, depth) != first })
}

// Whether this is the side passage that steps into `first`.
pub spec fn SidePassage.describes(
  self,
  maze: Maze,
  route: [Size],
  exit_distances: [Int],
  first: Int,
) -> Bool {
  0 <= first < maze.size() == exit_distances.size
    and @fork == maze.parents[first]
    and is_depth(maze, first, @depth)
    and @is_lure == any step in 1..route.size {
      route[step - 1] == @fork
        and route[step] < maze.size()
        and exit_distances[first] < exit_distances[route[step]]
    }
}

// `exit_distances` has each cell's distance from the exit in a straight line, in any unit.
pub fn side_passages(maze: Maze, exit_distances: [Int]) -> List<SidePassage> {
  require exit_distances.size == maze.size()
  spec right_way = maze.route_to(maze.exit)
  spec firsts = first_steps(maze, right_way, maze.size())
  claim result.size == firsts.size
  claim every i, passage in result {
    passage.describes(maze, right_way, exit_distances, firsts[i])
  }

  route = maze.route_to(maze.exit)
  var is_on_route = List.filled(maze.size(), false)
  for step, cell in route {
    invariant every other in 0..maze.size() { is_on_route[other] == route[..step].has(other) }

    is_on_route[cell] = true
  }

  depths = depths_off_route(maze, is_on_route)
  var passages = List<SidePassage>()
  for cell, depth in depths {
    invariant passages.size == first_steps(maze, route, cell).size
    invariant every i, passage in passages {
      passage.describes(maze, route, exit_distances, first_steps(maze, route, cell)[i])
    }

    fork = maze.parents[cell]
    if is_on_route[cell] or not is_on_route[fork] { continue }

    // In the last cell the right step is out of the maze, and nothing looks better than that.
    is_lure = route.get(maze.distances[fork] + 1) is some(right)
      and exit_distances[cell] < exit_distances[right]
    proof depth_is_exact(maze, is_on_route, depths, cell)
    prove SidePassage { fork, depth, is_lure }.describes(maze, route, exit_distances, cell)
    passages.push(SidePassage { fork, depth, is_lure })
  }

  passages
}

// For each cell that's off the route, counts the cells from it to its farthest dead end.
fn depths_off_route(maze: Maze, is_on_route: [Bool]) -> List<Size> {
  proved require is_on_route.size == maze.size() and is_on_route[maze.entrance]
  claim are_depths(maze, is_on_route, result)

  var depths = List.filled(maze.size(), Size(0))
  for start in reverse 0..maze.size() {
    var cell: Size = start, depth: Size = 1
    while not is_on_route[cell] and depths[cell] < depth {
      invariant are_depths_so_far(maze, is_on_route, depths, start + 1, cell, depth)
      invariant cell == start or depths[start] > 0
      invariant depth == 1 or has_way_on(maze, depths, cell, depth)

      depths[cell] = depth
      cell = maze.parents[cell]
      depth += 1
    }
  }

  depths
}

pub data Measures {
  // The cells on the route that offer a wrong turn.
  forks: Size,
  // The depth of the deepest wrong turn.
  deepest: Size,
  // The total of the wrong turns' temptations.
  temptation: Int,
  // The steps from the exit's cell to the farthest end beyond it. They earn nothing toward a grade.
  past_exit: Size,
}

// Whether the deepest dead end and the temptation come from just these wrong turns.
pub spec fn Measures.have_depths_of(self, turns: [SidePassage]) -> Bool {
  (every turn in turns { turn.depth <= @deepest })
    and (@deepest == 0 or any turn in turns { turn.depth == @deepest })
    and @temptation == turns.sum(turn => turn.depth + if turn.is_lure { turn.depth } else { 0 })
}

pub fn Measures.of(passages: [SidePassage], exit: Size) -> Measures {
  spec wrong_turns = passages.filter(passage => passage.fork != exit)
  claim result.forks == Set.of(wrong_turns.map(turn => turn.fork)).size
  claim result.have_depths_of(wrong_turns)
  claim every passage in passages {
    if passage.fork == exit { passage.depth <= result.past_exit }
  }

  claim result.past_exit == 0
    or any passage in passages { passage.fork == exit and passage.depth == result.past_exit }

  turns = passages.filter(passage => passage.fork != exit)
  beyond = passages.filter(passage => passage.fork == exit)
  Measures {
    forks: Set.of(turns.map(turn => turn.fork)).size,
    deepest: turns.map(turn => turn.depth).max() else 0,
    temptation: turns.sum(turn => turn.temptation()),
    past_exit: beyond.map(passage => passage.depth).max() else 0,
  }
}

// Measures a maze. `exit_distances` is as for `side_passages`.
pub fn measure(maze: Maze, exit_distances: [Int]) -> Measures {
  require exit_distances.size == maze.size()
  spec route = maze.route_to(maze.exit)
  claim result == Measures.of(side_passages(maze, exit_distances), maze.exit)

  // What's graded is every wrong turn that a child meets before the exit's cell, and nothing else.
  spec on_the_way = route[..route.size - 1]
  spec met = side_passages(maze, exit_distances).filter(passage => on_the_way.has(passage.fork))
  claim result.forks == Set.of(met.map(turn => turn.fork)).size
  claim result.have_depths_of(met)

  // However a child goes wrong, the way back to the route is no longer than the deepest dead end or
  // the passage past the exit.
  claim every steps: Int {
    if steps >= result.deepest and steps >= result.past_exit { maze.keeps_near_route(steps) }
  }

  passages = side_passages(maze, exit_distances)
  measures = Measures.of(passages, maze.exit)
  proof other_forks_come_first(maze, route, exit_distances, passages)
  proof cells_are_within(maze, exit_distances, passages, max(measures.deepest, measures.past_exit))
  measures
}

pub fn Measures.grade(self) -> Grade {
  claim result == :first or result.from_temptation <= @temptation
  claim every other: Grade {
    if other.from_temptation <= @temptation { other.from_age <= result.from_age }
  }

  var found = Grade.first
  for grade in Grade.all {
    if grade.from_temptation <= @temptation { found = grade }
  }

  found
}

// A child who misses the door may be led no farther than by the deepest dead end for the age.
pub fn Measures.runs_on_too_far(self, grade: Grade) -> Bool { @past_exit > grade.deepest.high }

pub fn Measures.suits(self, grade: Grade) -> Bool {
  // Nobody gets a bare corridor, and the youngest are never led far astray.
  claim if result { @forks >= 2 and @deepest >= 2 }
  claim if result and grade == :first { @forks <= 6 and @deepest <= 6 and @past_exit <= 6 }
  claim result
    == (grade.forks.low <= @forks <= grade.forks.high
      and grade.deepest.low <= @deepest <= grade.deepest.high
      and @past_exit <= grade.deepest.high
      and (grade == :first or grade.from_temptation <= @temptation)
      and every older: Grade {
        if older.from_age > grade.from_age { @temptation < older.from_temptation }
      })

  @grade() == grade
    and grade.forks.has(@forks)
    and grade.deepest.has(@deepest)
    and not @runs_on_too_far(grade)
}

// More temptation never earns a grade for younger children.
pub proof fn grades_rise_with_temptation(milder: Measures, stronger: Measures) {
  require milder.temptation <= stronger.temptation
  claim milder.grade().from_age <= stronger.grade().from_age
}
