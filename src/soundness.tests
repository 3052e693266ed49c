// What every pair of pages has to show. These checks solve the maze from what's drawn in the SVG,
// without looking at the Maze.
import ./board { CellSize }
import ./drawing { Drawing, KeyLine }
import ./grade { Grade, Measures }
import ./outline { Outline }
import ./pages { Layout, Paper, key_page, puzzle_page }
import ./puzzle { Puzzle }
import ./ruler { Line, Obstacles }

pub const layout = Layout { paper: :a4, title: "Home" }

// The page rounds to a hundredth of a millimeter, so a distance that's read from it can be this far
// out.
pub const rounding = 0.015

// NOTES.md promises this much between the walls of the tightest passage, in millimeters.
pub const pencil = 2.8

pub fn expect_sound_pages(made: Puzzle, wanted: Grade, paper: Paper = :a4) {
  page = puzzle_page(made, Layout { ..layout, paper })
  key = key_page(made, Layout { ..layout, paper })
  seen = Drawing.read(page)
  expect Drawing.read(key) == seen
  expect_maze_inside(made.outline, seen)
  expect_holes_empty(made.outline, seen, made.board.cell_size)
  expect_walls_off_edges(seen)
  expect_doors_avoid_holes(seen)
  expect_signs_at_marks(made.outline, seen)
  expect_marked_doors_spare_picture(made.outline, seen)
  expect_pencil_fits(seen)
  expect_gaps_wide(seen)
  expect_signs_clear(seen, paper)
  expect_no_shortcut(seen)
  expect_arrow_points_in(seen)
  expect_doors_open(seen)
  expect_key_marks_route(KeyLine.read(key), seen)

  found = walk(seen, distances_to_star(made, seen))
  expect found == made.measures() and found.suits(wanted)
  expect page.contains(">Ages {wanted.ages} ·") and key.contains(">Ages {wanted.ages} ·")
}

// The outline and its holes

// The outline is the editor's own, and the whole thickness of every wall is inside it.
fn expect_maze_inside(placed: Outline, seen: Drawing) {
  expect seen.outline.size == placed.border.edges.size
  for index, edge in placed.border.edges {
    expect (seen.outline[index].from - edge.from).length() < rounding
  }

  expect seen.rooms.all(sides => ruler.is_inside(seen.outline, ruler.centroid(sides)))
  sides = seen.rooms.flat_map(room => room)
  expect Obstacles.of(seen.outline).first_within(seen.wall_width / 2.0, sides) is none
}

// The holes are the editor's own. No room is in one or around one, and the rooms keep a tenth of
// their size from them.
fn expect_holes_empty(placed: Outline, seen: Drawing, cell_size: CellSize) {
  expect seen.holes.map(hole => hole.size) == placed.holes.map(hole => hole.edges.size)
  sides = seen.rooms.flat_map(room => room)
  for number, hole in seen.holes {
    for index, edge in placed.holes[number].edges {
      expect (hole[index].from - edge.from).length() < rounding
    }

    expect Obstacles.of(hole).first_within(F64(cell_size) / 10.0 - rounding, sides) is none
    for room in seen.rooms {
      expect not ruler.is_inside(hole, room[0].from) and not ruler.is_inside(room, hole[0].from)
    }
  }
}

// No wall covers the 0.6 mm line round the outline or a hole. The usual wall of the smallest cells
// may, by 0.05 mm.
fn expect_walls_off_edges(seen: Drawing) {
  overlap = if seen.wall_width <= 0.5 { 0.05 } else { 0.0 }
  edges = Obstacles.of(seen.outline + seen.holes.flat_map(hole => hole))
  expect edges.first_within(seen.wall_width / 2.0 + 0.3 - overlap - rounding, seen.walls) is none
}

// The doors

// Whether a polygon covers any of the 0.6 mm line round another.
pub fn covers(sides: [Line], edge: [Line]) -> Bool {
  Obstacles.of(edge).first_within(0.3 - rounding, sides) is not none
    or ruler.is_inside(sides, edge[0].from)
}

// The arrow with its tip, which is its first corner, drawn back by half of an edge's line.
fn blunted(arrow: [Line]) -> List<Line> {
  tip = arrow[0].from + (ruler.centroid(arrow) - arrow[0].from).normalize_or_zero().scale(0.3)
  ruler.around([tip] + arrow[1..].map(side => side.from))
}

// A sign touches no hole's edge, and its strip touches no hole but the one that the sign is in. In
// its own hole, the arrow's tip may reach the edge's line.
fn expect_doors_avoid_holes(seen: Drawing) {
  for index, sign in [seen.arrow, seen.star] {
    for hole in seen.holes {
      if ruler.is_inside(hole, sign[0].from) {
        expect not covers(if index == 0 { blunted(sign) } else { copy sign }, hole)
        expect not covers(seen.strips[index], seen.outline)
      } else {
        expect not covers(sign, hole)
        expect not covers(seen.strips[index], hole)
      }
    }
  }
}

// The arrow is at the start, and the star at the finish. Which hole a mark is in is judged from the
// page, unless it's so near the edge that rounding could tip it.
fn expect_signs_at_marks(placed: Outline, seen: Drawing) {
  for (sign, wanted) in [(seen.arrow, placed.start), (seen.star, placed.finish)] {
    center = ruler.centroid(sign)
    hole = seen.holes.find_where(hole => ruler.is_inside(hole, center))
    expect hole == wanted?.hole
    mark = wanted else continue
    if seen.holes.all(edges => edges.all(edge => edge.distance_to(mark.at) > rounding)) {
      expect hole == seen.holes.find_where(edges => ruler.is_inside(edges, mark.at))
    }

    if hole is none {
      expect (center - mark.at).length() < 30.0 + rounding
      expect (seen.door_at(sign).middle() - mark.at).length() < 30.0 + rounding
    }
  }
}

// Whether a line comes back into the tint, once it has been on white for over a millimeter. A spot
// that rounding could tip is neither.
fn returns_to_tint(seen: Drawing, line: Line) -> Bool {
  edges = seen.outline + seen.holes.flat_map(hole => hole)
  steps = (line.length() / 0.1).to_int_clamped(1, 9999)
  var white = 0.0
  for step in 0..=steps {
    at = line.from.mix(line.to, F64(step) / F64(steps))
    is_sure = edges.all(edge => edge.distance_to(at) > rounding)
    if is_sure and not ruler.is_inside(edges, at) {
      white += line.length() / F64(steps)
    } else if white < 1.2 {
      white = 0.0
    } else if is_sure {
      return true
    }
  }

  false
}

// A marked door's strip cuts no second part of the picture, at its middle or anywhere across it.
// Nor is there one on the way to its sign, which stands on white.
fn expect_marked_doors_spare_picture(placed: Outline, seen: Drawing) {
  edges = seen.outline + seen.holes.flat_map(hole => hole)
  for index, wanted in [placed.start, placed.finish] {
    if wanted is none { continue }
    sign = if index == 0 { blunted(seen.arrow) } else { copy seen.star }
    expect not ruler.is_inside(edges, sign[0].from) and not covers(sign, edges)

    door = seen.door_at(if index == 0 { seen.arrow } else { seen.star })
    expect not returns_to_tint(seen, Line { from: door.middle(), to: ruler.centroid(sign) })

    // A strip ends with its side that's away from the door, and the one that leads back.
    [far, back] = seen.strips[index].last_items(2) else panic("a strip has four sides or more")
    for step in 0..=14 {
      end = far.from.mix(far.to, F64(step) / 14.0)
      expect not returns_to_tint(seen, Line { from: end + back.to - back.from, to: end })
    }
  }
}

// The arrow and the star hide no wall, nor each other, and lie between the captions.
fn expect_signs_clear(seen: Drawing, paper: Paper) {
  signs = seen.arrow + seen.star
  expect Obstacles.of(seen.walls).first_within(seen.wall_width / 2.0, signs) is none
  expect Obstacles.of(seen.arrow).first_within(0.2, seen.star) is none
  expect signs.all(side => 5.0 < side.from.x < paper.width - 5.0)
  expect signs.all(side => 30.0 < side.from.y < paper.height - 15.0)
}

// The arrow and its strip don't touch the star and its strip, which would be a way round the maze.
fn expect_no_shortcut(seen: Drawing) {
  [way_in, way_out] = seen.strips else panic("each door has a strip")
  expect Obstacles.of(way_in + seen.arrow).first_within(0.5, way_out + seen.star) is none
}

// The corner of the arrow that's nearest to the door is its tip, which is in line with the door.
fn expect_arrow_points_in(seen: Drawing) {
  door = seen.door_at(seen.arrow)
  corners = seen.arrow.map(side => side.from - door.middle())
  nearest = corners.min_by(corner => corner.length()) else panic("an arrow has corners")
  expect nearest.normalize_or_zero().dot(door.outward()) > 0.999
}

// From each door to its sign, the silhouette is cut away.
fn expect_doors_open(seen: Drawing) {
  for sign in [seen.arrow, seen.star] {
    for step in 1..=20 {
      at = seen.door_at(sign).middle().mix(ruler.centroid(sign), F64(step) / 20.0)
      expect not ruler.is_inside(seen.outline, at)
        or seen.holes.any(hole => ruler.is_inside(hole, at))
        or seen.strips.any(strip => ruler.is_inside(strip, at))
    }
  }
}

// The pencil

// A pencil can go from the middle of each room through each of its gaps, and from each
// door to its sign, without touching a wall.
fn expect_pencil_fits(seen: Drawing) {
  var strokes = seen.gaps.flat_map(gaps => gaps).flat_map(gap => {
    // A ring's cells narrow toward the middle of the rings, so the pencil leans a little.
    center = ruler.centroid(seen.rooms[gap.room])
    before = (gap.middle() - gap.outward().scale(pencil / 2.0)).mix(center, 0.1)
    [Line { from: center, to: before }, Line { from: before, to: gap.middle() }]
  })

  for sign in [seen.arrow, seen.star] {
    strokes.push(Line { from: seen.door_at(sign).middle(), to: ruler.centroid(sign) })
  }

  expect Obstacles.of(seen.walls).first_within((pencil + seen.wall_width) / 2.0, strokes) is none
}

// Each end of a gap is a pencil's width from the side that begins at its other end.
pub fn expect_gaps_wide(seen: Drawing) {
  for gap in seen.gaps.flat_map(gaps => gaps) {
    (first, last) = (gap.lines[0].from, gap.lines[gap.lines.size - 1].to)
    for side in seen.rooms[gap.room] {
      if side.from == last {
        expect side.distance_to(first) > pencil + seen.wall_width - rounding
      }

      if side.to == first {
        expect side.distance_to(last) > pencil + seen.wall_width - rounding
      }
    }
  }
}

// The route and the grade

// The key's line is one stroke from the arrow to the star. It goes through just the rooms of the
// route, and none of its width is on a wall.
pub fn expect_key_marks_route(key: KeyLine, seen: Drawing) {
  expect seen.rooms_along(key.lines) == seen.solve()
  expect Obstacles.of(seen.walls).first_within((key.width + seen.wall_width) / 2.0, key.lines)
    is none
  expect seen.arrow.any(side => side.distance_to(key.lines[0].from) < 2.0)
  expect seen.star.any(side => side.distance_to(key.lines[key.lines.size - 1].to) < 3.5)
}

// How far each room is from the door at the star, in whole millimeters. The page rounds its points,
// which could tip a tie, so this takes exact ones from the puzzle once it has found them drawn.
fn distances_to_star(made: Puzzle, seen: Drawing) -> List<F64> {
  exit = made.doors.exit.side.middle()
  expect (seen.door_at(seen.star).middle() - exit).length() < 0.01
  List.filled_by(seen.rooms.size, room => {
    center = made.board.cells[room].center
    expect (ruler.centroid(seen.rooms[room]) - center).length() < 0.03 * F64(made.board.cell_size)
    (center - exit).length().round()
  })
}

// Walks from the arrow to the star, and takes every wrong turn on the way. Then walks on past it.
fn walk(seen: Drawing, distances: [F64]) -> Measures {
  route = seen.solve()
  var visited = Set.of(route)
  var found = Measures { forks: 0, deepest: 0, temptation: 0, past_exit: 0 }
  for step, room in route[..route.size - 1] {
    turns = seen.ways(room).filter(next => not route.has(next))
    if not turns.is_empty() { found.forks += 1 }
    for next in turns {
      depth = seen.explore(room, next, edit visited)
      is_lure = distances[next] < distances[route[step + 1]]
      found.deepest = max(found.deepest, depth)
      found.temptation += if is_lure { 2 * depth } else { depth }
    }
  }

  last = route[route.size - 1]
  for next in seen.ways(last).filter(next => not route.has(next)) {
    found.past_exit = max(found.past_exit, seen.explore(last, next, edit visited))
  }

  expect visited.size == seen.rooms.size
  found
}
