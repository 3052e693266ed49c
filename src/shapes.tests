// Outlines for tests.
import math { tau }
import random { Rng }
import ./geometry { Bounds, Point, point }
import ./outline { End, Outline }
import ./pages { Paper }

// Tests write an outline's file on one line, with a semicolon for each line break.
pub fn file_of(lines: Str) -> Text { lines.replace(";", "\n") }

pub fn in_frame(lines: Str, frame: Bounds) -> Outline {
  Outline.place(outline.parse(file_of(lines)), frame)
}

pub const a4_frame = Paper.a4.frame()

pub fn on_a4(lines: Str) -> Outline { in_frame(lines, a4_frame) }

// Places an outline so that its units are millimeters.
pub fn at_full_size(lines: Str) -> Outline {
  design = outline.parse(file_of(lines))
  Outline.place(design, Bounds.of(design.corners.map(corner => corner.at)))
}

pub const square = "0 0; 170 0; 170 170; 0 170"

// A corridor with three side arms.
pub const towers =
  "0 60; 80 60; 80 20; 110 20; 110 60; 160 60; 160 20; 190 20; 190 60; 240 60; 240 20;"
    + "270 20; 270 60; 340 60; 340 90; 0 90"

pub const house = "70 0; 140 60; 125 60; 125 150; 15 150; 15 60; 0 60"

// Two holes that fit in the house.
pub const windows = "hole; 35 70; 70 70; 70 100; 35 100; hole; 90 105; 112 120; 88 135"

pub type Coordinate = Int where 0 <= it <= 100

// Any polygon at all in a 100 mm square. It may cross itself, or repeat a point.
pub data Scribble { points: List<(Coordinate, Coordinate)> } where points.size <= 12

pub fn Scribble.text(self) -> Text {
  "0 0\n100 0\n100 100\n" + @points.map(((x, y)) => "{x} {y}\n").join("")
}

pub fn Scribble.outline(self) -> Outline { at_full_size(@text()) }

// Kinds of random outline. A blob has points and notches. A comb has teeth of any width, some with
// a knob on a neck, and slits between them that may be thinner than a hair. A snake is folded up
// on itself, so its ends may lie deep in a bay. A tangle crosses itself.
pub type Kind = blob | comb | snake | tangle

pub data Sketch { kind: Kind, seed: u32 }

pub fn Sketch.outline(self, frame: Bounds) -> Outline { in_frame(@text(), frame) }

fn Sketch.text(self) -> Text {
  var rng = random.new(@seed)
  points = match @kind {
    :blob => blob(edit rng)
    :comb => comb(edit rng)
    :snake => snake(edit rng)
    :tangle => List.filled_by(rng.between(4, 9), _ => point(rng.float(), rng.float()))
  }

  // Half are turned, so that their edges don't line up with the cells.
  turn = direction(if rng.chance(0.5) { rng.float() } else { 0.0 })
  lines_of(points.map(at => point(at.dot(turn), at.cross(turn))))
}

fn lines_of(points: [Point]) -> Text { points.map(at => "{at.x} {at.y}\n").join("") }

// The sketch's file, in millimeters on A4, with up to five holes. They range from specks to
// windows, and some cross themselves.
pub fn Sketch.with_holes(self) -> Text {
  plain = on_a4(@text())
  var rng = random.new(Int(@seed) + 1), text = lines_of(plain.border.edges.map(edge => edge.from))
  for _ in 0..60 {
    center = somewhere_in(plain.bounds(), edit rng)
    radius = 0.3 + 30.0 * rng.float()
    points = if rng.chance(0.7) {
      count = rng.between(3, 12)
      List.filled_by(count, i => direction(F64(i) / F64(count)).scale(0.7 + 0.3 * rng.float()))
    } else {
      List.filled_by(rng.between(3, 7), _ => direction(rng.float()))
    }

    hole = points.map(at => center + at.scale(radius))
    longer = text + "hole\n" + lines_of(if rng.chance(0.5) { hole } else { hole.reversed() })
    placed = on_a4(longer) catch _ { continue }
    text = longer
    if placed.holes.size == 5 { break }
  }

  text
}

// The same, with a start, a finish or both. Each is near a corner of a hole or of the outline.
pub fn Sketch.with_marks(self) -> Text {
  var rng = random.new(Int(@seed) + 2), text = @with_holes()
  placed = on_a4(text)
  left_off = rng.below(4)
  for index, word in ["start", "finish"] {
    if index == left_off { continue }
    at = if rng.chance(0.5) and rng.choice(placed.holes) is some(hole) {
      hole.edges[0].from.mix(hole.bounds.center(), rng.float())
    } else {
      corner = placed.border.edges[rng.below(placed.border.edges.size)].from
      somewhere_in(Bounds.of([corner]).grown(10.0), edit rng)
    }

    text.add("{word} {at.x} {at.y}\n")
  }

  text
}

// The sketch's file, in millimeters on A4, with a mark anywhere along its edge. Many of those
// are beside a bay or a slit.
pub fn Sketch.with_mark_on_edge(self, end: End) -> Text {
  var rng = random.new(Int(@seed) + 3)
  edges = on_a4(@text()).border.edges
  at = edges[rng.below(edges.size)].at(rng.float())
  lines_of(edges.map(edge => edge.from)) + "{end.name} {at.x} {at.y}\n"
}

// A square with a patch of up to a hundred small holes, like a strawberry's seeds. It may be
// hollow, or reach the edge, and some holes are long enough to be named.
pub fn seeded(seed: u32) -> Text {
  var rng = random.new(seed), text = "0 0\n170 0\n170 170\n0 170\n"
  (count, pitch) = (rng.between(3, 10), 7.0 + 4.0 * rng.float())
  spare = 168.0 - F64(count) * pitch
  origin = point(1.0, 1.0) + point(rng.float(), rng.float()).scale(spare)
  (is_hollow, share_long) = (rng.chance(0.3), [0.0, 0.0, 0.5, 1.0][rng.below(4)])
  for column in 0..count {
    for row in 0..count {
      if is_hollow and 0 < column < count - 1 and 0 < row < count - 1 { continue }
      corner = origin + point(F64(column), F64(row)).scale(pitch)
      side = if rng.chance(share_long) { 6.0 } else { 0.2 + 2.0 * rng.float() }
      text.add("hole\n" + lines_of([corner, corner + point(side, 0.0), corner + point(0.0, side)]))
    }
  }

  text
}

fn somewhere_in(area: Bounds, edit rng: Rng) -> Point {
  area.low + area.size().times(point(rng.float(), rng.float()))
}

fn direction(turns: F64) -> Point { point((tau * turns).cos(), (tau * turns).sin()) }

fn blob(edit rng: Rng) -> List<Point> {
  count = rng.between(5, 40)
  List.filled_by(count, i => direction(F64(i) / F64(count)).scale(0.4 + rng.float()))
}

fn comb(edit rng: Rng) -> List<Point> {
  var points = List<Point>(), left = 0.0
  while left < 120.0 {
    right = left + 1.0 + 40.0 * rng.float().powi(2)
    neck = if rng.chance(0.3) { left + (right - left) * rng.float() } else { right }
    knob = 10.0 + 30.0 * rng.float()
    top = knob + 60.0 * rng.float()
    points.extend([point(left, 0.0), point(left, top), point(right, top), point(right, knob)])
    points.extend([point(neck, knob), point(neck, 0.0)])
    left = right + 15.0 * rng.float().powi(2)
  }

  depth = 10.0 + 70.0 * rng.float()
  points + [point(left, 0.0), point(left, -depth), point(0.0, -depth)]
}

// A random walk through a grid of uneven blocks, with slits between those that it doesn't join.
fn snake(edit rng: Rng) -> List<Point> {
  columns = edges_of_blocks(edit rng)
  rows = edges_of_blocks(edit rng)
  var block = (rng.below(5), rng.below(5)), blocks: List<(Int, Int)> = [block]
  loop {
    (x, y) = block
    next = [(x, y - 1), (x + 1, y), (x, y + 1), (x - 1, y)]
    block = rng.choice(next.filter(it => 0 <= it.0 < 5 and 0 <= it.1 < 5 and not blocks.has(it)))
      else break
    blocks.push(block)
  }

  // Goes clockwise round each block's corners, and steps across wherever the walk did.
  var points = List<Point>(), at = 0, corner = 0
  loop {
    (x, y) = blocks[at]
    points.push(point(columns[2 * x + [0, 1, 1, 0][corner]], rows[2 * y + corner / 2]))
    beside = [(x, y - 1), (x + 1, y), (x, y + 1), (x - 1, y)][corner]
    if blocks.find(beside) is some(other) and (other - at).abs() == 1 {
      at = other
      corner = (corner + 3) % 4
    } else {
      corner = (corner + 1) % 4
    }

    if at == 0 and corner == 0 { return points }
  }
}

// Where each of five blocks begins and ends.
fn edges_of_blocks(edit rng: Rng) -> List<F64> {
  var edges: List<F64> = [0.0]
  for index in 0..9 {
    width = if index % 2 == 0 { 8.0 + 35.0 * rng.float() } else { 8.0 * rng.float().powi(2) }
    edges.push(edges[index] + width)
  }

  edges
}
