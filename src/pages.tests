// These tests solve the maze from what's drawn in the SVG, without looking at the Maze.
import ./grade { Grade }
import ./outline { Outline }
import ./puzzle { Request }
import ./shapes
import ./tiling { Shape }

const layout = Layout { paper: :a4, title: "Home", label: "a label" }

fn house_puzzle(shape: Shape, grade: Grade) -> Puzzle {
  corners = outline.parse(shapes.house.replace(";", "\n"))
  puzzle.make(Outline.place(corners, layout.paper.frame()), Request { shape, grade, seed: 3 })
}

fn path_data(svg: Str, id: Str) -> Str {
  rest = svg.cut_text("<path id=\"{id}\" d=\"").1 else panic("the page has this path")
  rest.cut('"').0
}

// A straight piece of a path, by its two ends as they're written, in sorted order.
type Stroke = List<Text>

// The strokes of each part of a path.
fn strokes(data: Str) -> List<List<Stroke>> {
  data.split('M').list()[1..].map(part => {
    var ends = part.trim_suffix("Z").words().map(word => Text(word))
    if part.ends_with("Z") { ends.push(ends[0]) }
    List.filled_by(ends.size - 1, i => ends[i..i + 2].sorted())
  })
}

fn read_point(text: Str) -> Point {
  [x, y] = text.split(',').filter_map(word => word.to_float()) else panic("this is a point")
  point(x, y)
}

// What a child sees: rooms, the gaps between them, and the rooms that are open to the outside.
type Seen { rooms: List<List<Stroke>>, ways: List<List<Int>>, open_rooms: List<Int> }

fn look_at(svg: Str) -> Seen {
  rooms = strokes(path_data(svg, "floor"))
  walls = Set.of(strokes(path_data(svg, "walls")).flat_map(wall => wall))
  var gaps = Map<Stroke, List<Int>>()
  for room, border in rooms {
    for stroke in border {
      if not walls.has(stroke) { gaps.get_or_insert(stroke, []).push(room) }
    }
  }

  var ways = List.filled(rooms.size, List<Int>()), open_rooms = List<Int>()
  for _, beside in gaps {
    if beside is [a, b] {
      ways[a].push_unique(b)
      ways[b].push_unique(a)
    } else {
      open_rooms.push_unique(beside[0])
    }
  }

  Seen { rooms, ways, open_rooms }
}

fn Seen.room_at(self, at: Point) -> Int? {
  @rooms.find_where(border => {
    border.count(ends => {
      geometry.Segment { from: read_point(ends[0]), to: read_point(ends[1]) }.is_right_of(at)
    }) % 2 == 1
  })
}

// Walks every passage onward from `room`, and returns the length of the longest walk. Coming to a
// room twice means that there's a loop.
fn Seen.explore(self, from: Int, room: Int, edit visited: Set<Int>) -> Int {
  expect not visited.has(room)
  visited.add(room)
  var longest = 0
  for next in @ways[room] {
    if next != from { longest = max(longest, @explore(room, next, edit visited)) }
  }

  longest + 1
}

test "the drawn maze has one route, which the key marks, and the forks and depth of its grade" {
  made = house_puzzle(each(Shape.all), each(Grade.first, Grade.medium))
  seen = look_at(puzzle_page(made, layout))
  key = key_page(made, layout)
  expect look_at(key) == seen

  route = path_data(key, "route").split('Q').list()[1..].map(curve => {
    seen.room_at(read_point(curve.cut(' ').0)) else panic("the route stays in the maze")
  })

  expect seen.open_rooms.sorted() == [route[0], route[route.size - 1]].sorted()
  for step in 1..route.size { expect seen.ways[route[step - 1]].has(route[step]) }

  var visited = Set.of(route), forks = 0, deepest = 0
  expect visited.size == route.size
  for step, room in route {
    turns =
      seen.ways[room].filter(next => route.get(step - 1) != next and route.get(step + 1) != next)
    if not turns.is_empty() { forks += 1 }
    for next in turns {
      deepest = max(deepest, seen.explore(room, next, edit visited))
    }
  }

  expect visited.size == seen.rooms.size
  expect forks == made.measures().forks and deepest == made.measures().deepest
}

test "both pages have the grade, and only the half-size key has the route" {
  made = house_puzzle(:square, :easy)
  expect puzzle_page(made, layout).contains(`width="210mm" height="297mm"`)
  expect puzzle_page(made, layout).contains("Ages 6-7")
  expect key_page(made, layout).contains("Ages 6-7 · a label")
  expect not puzzle_page(made, layout).contains(`id="route"`)
  expect key_page(made, layout).contains(`width="105mm" height="148.5mm"`)
}

test "a title can't break the SVG" {
  svg = puzzle_page(house_puzzle(:square, :first), Layout { ..layout, title: "<Cat & dog\u{1}" })
  expect svg.contains(">&lt;Cat &amp; dog\u{fffd}</text>")
}
