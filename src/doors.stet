// Chooses the entrance and the exit.
import graph
import ./board { Board }
import ./door { Door }
import ./geometry
import ./marked_doors
import ./outline { End, Mark, Outline }
import ./unmarked_doors

pub data Doors { entrance: Door, exit: Door }

// Whether the arrow is nearer the finish than the start, and the star nearer the start than the
// finish, by more than rounding. That only counts if both marks are outside, or in one hole.
pub spec fn Doors.are_swapped(self, wanted_start: Mark?, wanted_finish: Mark?) -> Bool {
  start = wanted_start else return false
  finish = wanted_finish else return false
  (arrow, star) = (@entrance.sign(), @exit.sign())
  start.hole == finish.hole
    and geometry.distance(arrow, finish.at) < geometry.distance(arrow, start.at) - 1e-9
    and geometry.distance(star, start.at) < geometry.distance(star, finish.at) - 1e-9
}

pub type NoDoors = no_room | none_at(End, Mark)

// Picks the door that's nearest to each mark, and for an end with no mark, one that's far off.
pub fn choose(board: Board, outline: Outline) -> Doors {
  claim if succeeds { result.entrance.cell != result.exit.cell }
  claim if succeeds { result.entrance.is_on(board) and result.exit.is_on(board) }
  claim if succeeds {
    result.entrance.is_at(outline.start) and result.exit.is_at(outline.finish)
  }

  claim if succeeds { not result.are_swapped(outline.start, outline.finish) }

  outside = unmarked_doors.find(board, outline)

  // A board that couldn't have two doors anywhere is no fault of the marks or the holes.
  if not outside.any(one => outside.any(other => one.can_lead_to(other))) { fail NoDoors.no_room }

  // An end with no mark may have any of these.
  usable = outside.filter(door => not door.covers(outline, edge => edge.hole is not none))
  match (outline.start, outline.finish) {
    (some(start), some(finish)) => at_both(start, finish, board, outline)
    (some(start), none) => farthest(board, [door_at(:start, start, board, outline)], usable)
    (none, some(finish)) => farthest(board, usable, [door_at(:finish, finish, board, outline)])
    (none, none) => farthest(board, usable, usable, from_top_left: true)
  }
}

// The nearest door to a mark. If the other end has its door already, this one keeps apart from it.
fn door_at(end: End, mark: Mark, board: Board, outline: Outline, apart_from: Door? = none) -> Door {
  claim if succeeds { result.is_on(board) and result.is_at(mark) }
  claim if succeeds and apart_from is some(other) { other.cell != result.cell }

  options = marked_doors.find(mark, board, outline)
  apart = options.filter(door => apart_from is not some(other) or other.can_lead_to(door))
  nearest(apart, mark) else fail NoDoors.none_at(end, mark)
}

// The start has first pick, and the exit makes way for the entrance.
fn at_both(start: Mark, finish: Mark, board: Board, outline: Outline) -> Doors {
  claim if succeeds { result.entrance.cell != result.exit.cell }
  claim if succeeds { result.entrance.is_on(board) and result.exit.is_on(board) }
  claim if succeeds { result.entrance.is_at(start) and result.exit.is_at(finish) }
  claim if succeeds { not result.are_swapped(start, finish) }

  entrance = door_at(:start, start, board, outline)
  exit = door_at(:finish, finish, board, outline, apart_from: entrance)
  Doors { entrance, exit }.unswapped(start, finish) else fail NoDoors.none_at(:finish, finish)
}

// Exchanges the doors if each sign is nearer the other's mark, as it can be since the start has
// first pick. Returns none if a door would then be out of reach.
fn Doors.unswapped(self, start: Mark, finish: Mark) -> Doors? {
  claim if result is some(doors) { not doors.are_swapped(start, finish) }
  claim if result is some(doors) and @entrance.is_at(start) and @exit.is_at(finish) {
    doors.entrance.is_at(start) and doors.exit.is_at(finish)
  }

  is_swapped = start.hole == finish.hole
    and @entrance.is_nearer(finish, start)
    and @exit.is_nearer(start, finish)
  if not is_swapped { return self }
  if @exit.serves(start) and @entrance.serves(finish) {
    Doors { entrance: @exit, exit: @entrance }
  } else {
    none
  }
}

// Of doors that are equally near, the first wins.
fn nearest(options: [Door], mark: Mark) -> Door? {
  claim if result is some(door) {
    door.is_at(mark) and any option in options { identical(option, door) }
  }

  options.filter(door => door.serves(mark)).min_by(door => door.distance_from(mark))
}

// Picks two doors that are a long walk apart and close to the outline. If `from_top_left` is set,
// the entrance is the one nearer the top left. It fails unless two of them keep apart.
fn farthest(board: Board, entrances: [Door], exits: [Door], from_top_left: Bool = false) -> Doors {
  claim if succeeds {
    result.entrance.cell != result.exit.cell
      and (any door in entrances { identical(door, result.entrance) })
      and (any door in exits { identical(door, result.exit) })
  }

  network = network_of(board)
  var best: Doors? = none, best_score = -F64.infinity()
  for entrance in entrances {
    walks = walks_from(entrance.cell, network)
    for exit in exits {
      if from_top_left and reading_order(exit) < reading_order(entrance) { continue }
      walk = walks.cost(exit.cell) else panic("a board is connected")
      score = F64(walk) * F64(board.cell_size)
        + geometry.distance(entrance.in_sign_room(0.0), exit.in_sign_room(0.0))
        - path_penalty * (entrance.path_length + exit.path_length)
      if score > best_score and entrance.can_lead_to(exit) {
        best = Doors { entrance, exit }
        best_score = score
      }
    }
  }

  best else fail NoDoors.no_room
}

// A door's path cuts through the picture, so each millimeter of it has to gain this many between
// the doors.
const path_penalty = 5.0

fn reading_order(door: Door) -> F64 { door.side.middle().x + door.side.middle().y }

fn network_of(board: Board) -> graph.Network {
  var steps = List<(Int, Int)>()
  for cell, neighbors in board.neighbors() {
    for next in neighbors { steps.push((cell, next)) }
  }

  graph.Network.from_edges(board.cells.size, steps) else panic("neighbors are on the board")
}

// The shortest walks from one cell to all the others, in steps.
fn walks_from(cell: Size, network: graph.Network) -> graph.ShortestPaths {
  require cell < network.graph.node_count

  network.shortest_paths([cell], List.filled(network.edge_count, u32(1)))
}
