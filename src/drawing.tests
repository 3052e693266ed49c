// Reads a page back from its SVG, and solves the maze as a child would, from what's drawn alone.
import ./geometry { Point, point }
import ./ruler { Line }

fn attribute(svg: Str, id: Str, name: Str) -> Str {
  element = svg.cut_text("<path id=\"{id}\"").1 else panic("the page has this path")
  value = element.cut('>').0.cut_text(" {name}=\"").1 else panic("the path has this attribute")
  value.cut('"').0
}

fn read_number(text: Str) -> F64 { text.to_float() else panic("this is a number") }

fn read_point(text: Str) -> Point {
  (x, some(y)) = text.cut(',') else panic("this is a point")
  point(read_number(x), read_number(y))
}

// The straight lines of each part of a path.
fn parts(svg: Str, id: Str) -> List<List<Line>> {
  attribute(svg, id, "d").split('M').list()[1..].map(part => {
    var lines = ruler.around(part.trim_suffix("Z").words().map(read_point))
    if not part.ends_with("Z") { _ = lines.pop() }
    lines
  })
}

fn polygon(svg: Str, id: Str) -> List<Line> {
  [sides] = parts(svg, id) else panic("this path has one part")
  sides
}

// Names a line by its ends, whichever way it was drawn.
fn name_of(line: Line) -> List<(u64, u64)> {
  [line.from, line.to].map(end => (end.x.bits(), end.y.bits())).sorted()
}

// Where a room has no wall. It leads to another room, or to the outside if `beyond` is none.
pub data Gap { room: Size, beyond: Size?, lines: List<Line> }

pub fn Gap.middle(self) -> Point {
  @lines[@lines.size / 2].from.mix(@lines[(@lines.size - 1) / 2].to, 0.5)
}

// A step of 1 mm through the gap, out of its room. Rooms are drawn clockwise.
pub fn Gap.outward(self) -> Point {
  along = (@lines[@lines.size - 1].to - @lines[0].from).normalize_or_zero()
  point(along.y, -along.x)
}

pub data Drawing {
  outline: List<Line>,
  holes: List<List<Line>>,
  rooms: List<List<Line>>,
  walls: List<Line>,
  wall_width: F64,
  // The white strips that lead from the doors across the silhouette.
  strips: List<List<Line>>,
  arrow: List<Line>,
  star: List<Line>,
  // The gaps of each room.
  gaps: List<List<Gap>>,
}

pub fn Drawing.read(svg: Str) -> Drawing {
  rooms = parts(svg, "floor")
  walls = parts(svg, "walls").flat_map(wall => wall)
  silhouette = parts(svg, "outline")
  Drawing {
    outline: silhouette[0],
    holes: copy silhouette[1..],
    gaps: gaps_of(rooms, walls),
    rooms,
    walls,
    wall_width: read_number(attribute(svg, "walls", "stroke-width")),
    strips: parts(svg, "doors"),
    arrow: polygon(svg, "arrow"),
    star: polygon(svg, "star"),
  }
}

fn gaps_of(rooms: [List<Line>], walls: [Line]) -> List<List<Gap>> {
  var rooms_beside = Map<List<(u64, u64)>, List<Size>>()
  for room, sides in rooms {
    for side in sides { rooms_beside.get_or_insert(name_of(side), []).push(room) }
  }

  expect walls.all(wall => rooms_beside.has(name_of(wall)))
  walled = Set.of(walls.map(name_of))
  List.filled_by(rooms.size, room => {
    var gaps = List<Gap>()
    for side in unbroken(rooms[room]) {
      if walled.has(name_of(side)) { continue }
      beyond = rooms_beside[name_of(side)].first_where(other => other != room)
      if gaps.last() is not some(gap) or gap.beyond != beyond or gap.lines.last()?.to != side.from {
        gaps.push(Gap { room, beyond, lines: [] })
      }

      gaps[gaps.size - 1].lines.push(side)
    }

    gaps
  })
}

// A room's first point is one step past a corner. Starting from that corner keeps an arc whole.
fn unbroken(sides: [Line]) -> List<Line> { sides.last_items(1) + sides[..sides.size - 1] }

// The one gap in the outer wall that has this sign straight in front of it. A door into a hole can
// face the other door's sign too, but only across the maze or its own sign.
pub fn Drawing.door_at(self, sign: [Line]) -> Gap {
  doors = @gaps.flat_map(gaps => gaps.filter(gap => gap.beyond is none))
  expect doors.size == 2
  in_the_way = @rooms + [@arrow, @star].filter(other => other != sign)
  facing = doors.filter(door => {
    door.outward().dot((ruler.centroid(sign) - door.middle()).normalize_or_zero()) > 0.9999
      and not in_the_way.any(polygon => {
        way = Line { from: door.middle() + door.outward().scale(0.1), to: ruler.centroid(sign) }
        polygon.any(side => side.gap_to(way) == 0.0)
      })
  })

  [door] = facing else panic("a sign stands in front of one door")
  door
}

// Every walk from the last of these rooms to `goal` that comes to no room twice.
fn Drawing.routes(self, walked: [Size], goal: Size) -> List<List<Size>> {
  room = walked[walked.size - 1]
  if room == goal { return [copy walked] }
  @ways(room).filter(next => not walked.has(next)).flat_map(next => @routes(walked + [next], goal))
}

// The rooms from the arrow to the star. It fails the test unless there's exactly one such route.
pub fn Drawing.solve(self) -> List<Size> {
  // A connected maze with one passage fewer than it has rooms has no loop.
  expect @gaps.sum(gaps => gaps.count(gap => gap.beyond is not none)) == 2 * (@rooms.size - 1)
  routes = @routes([@door_at(@arrow).room], @door_at(@star).room)
  expect routes.size == 1
  routes[0]
}

pub fn Drawing.ways(self, room: Size) -> List<Size> { @gaps[room].filter_map(gap => gap.beyond) }

// Walks every passage onward from `room`, and returns the length of the longest walk. Coming to a
// room twice means that there's a loop.
pub fn Drawing.explore(self, from: Size, room: Size, edit visited: Set<Size>) -> Size {
  expect not visited.has(room)
  visited.add(room)
  var longest: Size = 0
  for next in @ways(room) {
    if next != from { longest = max(longest, @explore(room, next, edit visited)) }
  }

  longest + 1
}

// The key's line, with each curve cut into straight pieces.
pub data KeyLine { lines: List<Line>, width: F64 }

pub fn KeyLine.read(key: Str) -> KeyLine {
  data = attribute(key, "route", "d").strip_prefix("M") else panic("a path begins with a move")
  var points = List<Point>()
  for command in data.replace("Q", ";Q").replace("L", ";").split(';') {
    if command.strip_prefix("Q") is not some(curve) {
      points.extend(command.words().map(read_point))
      continue
    }

    [bend, end] = curve.words().map(read_point) else panic("a curve has two points")
    start = points[points.size - 1]
    for step in 1..=8 {
      along = F64(step) / 8.0
      points.push(start.mix(bend, along).mix(bend.mix(end, along), along))
    }
  }

  KeyLine {
    lines: ruler.around(points)[..points.size - 1],
    width: read_number(attribute(key, "route", "stroke-width")),
  }
}

// The rooms that a line passes through, in order. It can only go on from one to the next by a gap.
pub fn Drawing.rooms_along(self, lines: [Line]) -> List<Size> {
  var rooms = List<Size>()
  for line in lines {
    at = line.from.mix(line.to, 0.5)
    near = if rooms.last() is some(last) { [last] + @ways(last) } else { [@door_at(@arrow).room] }
    if near.first_where(room => ruler.is_inside(@rooms[room], at)) is some(room) {
      rooms.push(room)
    }
  }

  rooms.dedup()
  rooms
}

// The page with the points of its paths taken out.
pub fn without_points(svg: Str) -> Text {
  pieces = svg.split_text(` d="`).list()
  pieces[0] + pieces[1..].map(piece => Text(piece.cut('"').1 else panic("it's closed"))).join("")
}
