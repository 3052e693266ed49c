// Chooses the entrance and the exit.
import graph
import ./board { Board, usual_wall }
import ./door { Door, edge_clearance, is_on_rim, reach, sign_center, sign_radius, strip_overrun }
import ./geometry { Bounds, Point, Segment }
import ./outline { End, Mark, Outline, touching }
import ./tiling { Side }

pub data Doors { entrance: Door, exit: Door }

// Whether the arrow is nearer the finish than the start, and the star nearer the start than the
// finish, by more than rounding. That only counts if both marks are outside, or in one hole.
pub spec fn Doors.are_swapped(self, wanted_start: Mark?, wanted_finish: Mark?) -> Bool {
  start = wanted_start else return false
  finish = wanted_finish else return false
  (arrow, star) = (@entrance.sign(), @exit.sign())
  start.hole == finish.hole
    and geometry.distance(arrow, finish.at) < geometry.distance(arrow, start.at) - 1e-9
    and geometry.distance(star, start.at) < geometry.distance(star, finish.at) - 1e-9
}

pub type NoDoors = no_room | none_at(End, Mark)

// Picks the door that's nearest to each mark, and for an end with no mark, one that's far off.
pub fn choose(board: Board, outline: Outline) -> Doors {
  claim if succeeds { result.entrance.cell != result.exit.cell }
  claim if succeeds { result.entrance.is_on(board) and result.exit.is_on(board) }
  claim if succeeds {
    result.entrance.is_at(outline.start) and result.exit.is_at(outline.finish)
  }

  claim if succeeds { not result.are_swapped(outline.start, outline.finish) }

  outside = doors_to_outside(board, outline)

  // A board that couldn't have two doors anywhere is no fault of the marks or the holes.
  if not outside.any(one => outside.any(other => one.can_lead_to(other))) { fail NoDoors.no_room }

  usable = outside.filter(door => not door.covers(outline, edge => edge.hole is not none))
  entrances = options_for(:start, outline.start, board, outline, usable, [])

  // The exit makes way for an entrance that the start has settled.
  settled: List<Door> = if outline.start is none { [] } else { entrances }
  exits = options_for(:finish, outline.finish, board, outline, usable, settled)
  is_unmarked = outline.start is none and outline.finish is none
  picked = farthest(board, entrances, exits, is_unmarked) else fail NoDoors.no_room
  prove picked.entrance.is_at(outline.start) and picked.exit.is_at(outline.finish)

  start = outline.start else return picked
  finish = outline.finish else return picked
  picked.unswapped(start, finish) else fail NoDoors.none_at(:finish, finish)
}

// Exchanges the doors if each sign is nearer the other's mark, as it can be since the start has
// first pick. Returns none if a door would then be out of reach.
fn Doors.unswapped(self, start: Mark, finish: Mark) -> Doors? {
  claim if result is some(doors) { not doors.are_swapped(start, finish) }
  claim if result is some(doors) and @entrance.is_at(start) and @exit.is_at(finish) {
    doors.entrance.is_at(start) and doors.exit.is_at(finish)
  }

  is_swapped = start.hole == finish.hole
    and @entrance.is_nearer(finish, start)
    and @exit.is_nearer(start, finish)
  if not is_swapped { return self }
  if @exit.serves(start) and @entrance.serves(finish) {
    Doors { entrance: @exit, exit: @entrance }
  } else {
    none
  }
}

// With no mark, an end may have any of the `usable` doors to the outside. With one, it has just the
// nearest that keeps apart from those that are `settled`.
fn options_for(
  end: End,
  wanted: Mark?,
  board: Board,
  outline: Outline,
  usable: [Door],
  settled: [Door],
) -> List<Door> {
  proved require every door in usable { door.is_on(board) and door.hole is none }
  claim if succeeds {
    every door in result { door.is_on(board) and door.is_at(wanted) }
  }

  mark = wanted else return copy usable
  options = doors_for(mark, board, outline)
  apart = options.filter(door => settled.all(other => other.can_lead_to(door)))
  [nearest(apart, mark) else fail NoDoors.none_at(end, mark)]
}

// Of doors that are equally near, the first wins.
fn nearest(options: [Door], mark: Mark) -> Door? {
  claim if result is some(door) {
    door.is_at(mark) and any option in options { identical(option, door) }
  }

  options.filter(door => door.serves(mark)).min_by(door => door.distance_from(mark))
}

// Picks two doors that are a long walk apart and close to the outline. If `from_top_left` is set,
// the entrance is the one nearer the top left. Returns none unless two of them keep apart.
fn farthest(board: Board, entrances: [Door], exits: [Door], from_top_left: Bool) -> Doors? {
  claim if result is some(doors) {
    doors.entrance.cell != doors.exit.cell
      and (any door in entrances { identical(door, doors.entrance) })
      and (any door in exits { identical(door, doors.exit) })
  }

  network = network_of(board)
  steps = List.filled(network.edge_count, u32(1))
  var best: Doors? = none, best_score = -F64.infinity()
  for entrance in entrances {
    walks = network.shortest_paths([entrance.cell], steps)
    for exit in exits {
      if from_top_left and reading_order(exit) < reading_order(entrance) { continue }
      walk = walks.cost(exit.cell) else panic("a board is connected")
      score = F64(walk) * F64(board.cell_size)
        + geometry.distance(entrance.in_sign_room(0.0), exit.in_sign_room(0.0))
        - path_penalty * (entrance.path_length + exit.path_length)
      if score > best_score and entrance.can_lead_to(exit) {
        best = Doors { entrance, exit }
        best_score = score
      }
    }
  }

  best
}

// A door's path cuts through the picture, so each millimeter of it has to gain this many between
// the doors.
const path_penalty = 5.0

fn reading_order(door: Door) -> F64 { door.side.middle().x + door.side.middle().y }

fn network_of(board: Board) -> graph.Network {
  var steps = List<(Int, Int)>()
  for cell, neighbors in board.neighbors() {
    for next in neighbors { steps.push((cell, next)) }
  }

  graph.Network.from_edges(board.cells.size, steps) else panic("neighbors are on the board")
}

// The sides that have no cell beyond them, each with the number of its own cell.
fn rim_of(board: Board) -> List<(Size, Side)> {
  claim every outer in result { is_on_rim(board, outer.0, outer.1) }

  var rim = List<(Size, Side)>()
  for number, cell in board.cells {
    for side in cell.sides {
      if board.beyond(side) is none { rim.push((number, side)) }
    }
  }

  rim
}

fn outward_from(side: Side) -> Point {
  (side.first() - side.last()).perpendicular().normalize_or_zero()
}

// Three lines along a path from this side. The outer two are just inside the path's edges, so that
// walls alongside it don't block it.
fn rays_from(side: Side, length: F64) -> List<Segment> {
  opening = Segment { from: side.first(), to: side.last() }
  far = outward_from(side).scale(length)
  [0.01, 0.5, 0.99].map(at => Segment { from: opening.at(at), to: opening.at(at) + far })
}

// The room for a sign begins at most this far outside the outline's bounds, and is 12 mm long. A
// page has 15 mm to spare.
const overhang = 3.0

// The doors for an end with no mark: the outer sides from which nothing of the maze blocks the way
// past the whole picture, or would be under the sign.
fn doors_to_outside(board: Board, outline: Outline) -> List<Door> {
  claim every door in result { door.is_on(board) and door.hole is none }

  // A thin wall gets the usual room, so that it doesn't move a door.
  room = sign_radius + max(board.wall_width, usual_wall(board.cell_size)) / 2.0
  rim = rim_of(board)
  var found = List<Door>()
  for (cell, side) in rim {
    outward = outward_from(side)
    rays = rays_from(side, outline.bounds.size().length())
    if rim.any(((_, wall)) => wall != side and rays.any(ray => blocks(wall, ray))) { continue }

    var path_length = 0.0
    for ray in rays {
      path_length = max(path_length, last_crossing(outline, none, ray))
    }

    to_margin = distance_out_of(outline.bounds.grown(overhang), side.middle(), outward)
    door = Door { cell, side, outward, path_length, sign_offset: min(path_length, to_margin) }
    if not rim.any(((_, wall)) => wall != side and is_near(wall, door.sign(), room)) {
      found.push(door)
    }
  }

  found
}

// The outer sides that face room for a sign in the mark's hole, or else outside, with no wall,
// other hole or second part of the picture in the way.
fn doors_for(mark: Mark, board: Board, outline: Outline) -> List<Door> {
  claim every door in result { door.is_on(board) and door.hole == mark.hole }

  hole = mark.hole
  rim = rim_of(board)
  var found = List<Door>()
  for (cell, side) in rim {
    if hole is none and geometry.distance(side.middle(), mark.at) > reach + touching { continue }

    outward = outward_from(side)
    gap = first_gap(outline, hole, side.middle(), outward) else continue
    sign_offset = room_for_sign(outline, side.middle(), outward, gap) else continue

    // A side of the path may leave the picture later than its middle, or miss a small hole
    // altogether.
    var path_length = sign_offset
    for ray in rays_from(side, sign_offset + sign_center) {
      path_length = max(path_length, last_crossing(outline, hole, ray))
    }

    // The whole strip has to get out before it meets a second part.
    path_length =
      min(path_length, to_second_part(outline, hole, side) - edge_clearance - strip_overrun)
    if path_length < gap.from { continue }

    // This path has an end, where a cell's corner could reach in between the rays.
    door = Door { cell, side, hole, outward, path_length, sign_offset }
    rays = rays_from(side, door.length() + strip_overrun)
    lines = rays + [Segment { from: rays[0].to, to: rays[2].to }]
    if rim.any(((_, wall)) => wall != side and lines.any(line => blocks(wall, line))) { continue }
    if not door.covers(outline, edge => edge.hole != hole) { found.push(door) }
  }

  found
}

// A white stretch of a line that begins in the picture, by its distances along that line. It has no
// end, and `to` is infinite, if the line never comes back.
data Gap { from: F64, to: F64 }

// A line hasn't left the picture if it's back in less than this many millimeters.
const least_gap = 1.0

// Where a line first leaves the picture for a hole, or with no hole, for the outside.
fn first_gap(outline: Outline, hole: Size?, from: Point, outward: Point) -> Gap? {
  ray = Segment { from, to: from + outward.scale(outline.bounds.size().length()) }
  edges = outline.tree.along(ray, 0.0).filter(edge => edge.hole == hole)
  distances = edges.filter_map(edge => edge.line.distance_along(from, outward)).sorted_by(it => it)
  distances.chunks(2)
    .map(ends => Gap { from: ends[0], to: ends.get(1) else F64.infinity() })
    .first_where(gap => gap.to - gap.from >= least_gap - touching)
}

// The least `sign_offset`, in steps of half a millimeter from the start of a gap, that puts a sign
// in that gap and clear of every edge.
fn room_for_sign(outline: Outline, from: Point, outward: Point, gap: Gap) -> F64? {
  var offset = gap.from
  while offset + sign_center < gap.to {
    center = from + outward.scale(offset + sign_center)
    if not outline.tree.any_within(sign_radius, center) { return offset }
    offset += 0.5
  }

  none
}

// Lines along a path are at most this many millimeters apart, which is less than an edge's width.
const lane_width = 0.25

// How far a path from this side can run before any line along it comes back into the picture.
fn to_second_part(outline: Outline, hole: Size?, side: Side) -> F64 {
  opening = Segment { from: side.first(), to: side.last() }
  lanes = (opening.length() / lane_width).ceil().to_int() else panic("a door is on the page")
  var least = F64.infinity()
  for lane in 0..=lanes {
    from = opening.at(F64(lane) / F64(lanes))
    if first_gap(outline, hole, from, outward_from(side)) is some(gap) {
      least = min(least, gap.to)
    }
  }

  least
}

fn blocks(wall: Side, ray: Segment) -> Bool {
  geometry.segments(wall.points).any(piece => ray.crossing(piece) is not none)
}

fn is_near(wall: Side, at: Point, distance: F64) -> Bool {
  geometry.segments(wall.points).any(piece => piece.distance_to(at) < distance)
}

// How far along the ray it last crosses the edge of a hole, or with no hole, of the outline.
fn last_crossing(outline: Outline, hole: Size?, ray: Segment) -> F64 {
  var last = 0.0
  for edge in outline.tree.along(ray, 0.0) {
    if edge.hole == hole and ray.crossing(edge.line) is some(at) { last = max(last, at) }
  }

  last * ray.length()
}

// How far it is from a point in `area` to its edge, by steps of `direction`.
fn distance_out_of(area: Bounds, from: Point, direction: Point) -> F64 {
  steps = (area.low - from).over(direction).max((area.high - from).over(direction))
  min(steps.x, steps.y)
}
