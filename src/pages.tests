// These tests solve the maze from what's drawn in the SVG, without looking at the Maze.
import ./drawing { Drawing }
import ./grade { Grade, Measures }
import ./outline { Outline }
import ./puzzle { Request }
import ./ruler
import ./shapes { Sketch }
import ./tiling { Shape }

const layout = Layout { paper: :a4, title: "Home", label: "a label" }

fn house_puzzle(shape: Shape, grade: Grade) -> Puzzle {
  corners = outline.parse(shapes.house.replace(";", "\n"))
  puzzle.make(Outline.place(corners, layout.paper.frame()), Request { shape, grade, seed: 3 })
}

// How far each room is from the door at the star, in whole millimeters. The page rounds its points,
// which could tip a tie, so this takes exact ones from the puzzle once it has found them drawn.
fn distances_to_star(made: Puzzle, seen: Drawing) -> List<F64> {
  exit = made.doors.exit.side.middle()
  expect (seen.door_at(seen.star).middle() - exit).length() < 0.01
  List.filled_by(seen.rooms.size, room => {
    center = made.board.cells[room].center
    expect (ruler.centroid(seen.rooms[room]) - center).length() < 0.03 * F64(made.board.cell_size)
    (center - exit).length().round()
  })
}

// Walks from the arrow to the star, and takes every wrong turn on the way.
fn walk(seen: Drawing, distances: [F64]) -> Measures {
  route = seen.solve()
  var visited = Set.of(route), found = Measures { forks: 0, deepest: 0, temptation: 0 }
  for step, room in route {
    turns = seen.ways(room).filter(next => not route.has(next))
    if not turns.is_empty() { found.forks += 1 }
    for next in turns {
      depth = seen.explore(room, next, edit visited)
      is_lure = route.get(step + 1) is some(right) and distances[next] < distances[right]
      found.deepest = max(found.deepest, depth)
      found.temptation += if is_lure { 2 * depth } else { depth }
    }
  }

  expect visited.size == seen.rooms.size
  found
}

fn expect_key_marks_route(key: Str, seen: Drawing) {
  marked = drawing.bends_of_route(key).map(at => seen.room_at(at) else panic("it's in the maze"))
  expect marked == seen.solve()
}

fn expect_sound_pages(made: Puzzle, wanted: Grade, paper: Paper) {
  page = puzzle_page(made, Layout { ..layout, paper })
  key = key_page(made, Layout { ..layout, paper })
  seen = Drawing.read(page)
  expect Drawing.read(key) == seen
  expect_key_marks_route(key, seen)

  found = walk(seen, distances_to_star(made, seen))
  expect found == made.measures() and found.suits(wanted)
  expect page.contains(">Ages {wanted.ages} ·") and key.contains(">Ages {wanted.ages} ·")
}

test "a house's pages are sound, for every age and shape of cell" {
  wanted = each(Grade.all)
  expect_sound_pages(house_puzzle(each(Shape.all), wanted), wanted, layout.paper)
}

test "any outline's pages are sound" (
  sketch: Sketch,
  shape: Shape,
  wanted: Grade,
  paper: Paper,
  seed: Int,
) {
  set_time_limit(120s)

  // With one cell size, an outline that holds no maze is given up quickly.
  request = Request { shape, grade: wanted, seed, cell_size: [14, 11, 8, 6, 5][Int(wanted)] }
  made = puzzle.make(sketch.outline(paper.frame()), request) catch _ { return }
  expect_sound_pages(made, wanted, paper)
}

test "both pages have the grade, and only the half-size key has the route" {
  made = house_puzzle(:square, :easy)
  expect puzzle_page(made, layout).contains(`width="210mm" height="297mm"`)
  expect puzzle_page(made, layout).contains("Ages 6-7")
  expect key_page(made, layout).contains("Ages 6-7 · a label")
  expect not puzzle_page(made, layout).contains(`id="route"`)
  expect key_page(made, layout).contains(`width="105mm" height="148.5mm"`)
}

test "a title can't break the SVG" {
  svg = puzzle_page(house_puzzle(:square, :first), Layout { ..layout, title: "<Cat & dog\u{1}" })
  expect svg.contains(">&lt;Cat &amp; dog\u{fffd}</text>")
}
