// Reads an outline with its holes and marks, places it on the page, and answers what's inside it.
import ./edge_tree { Edge, EdgeTree }
import ./geometry { Bounds, Point, Segment, point }

// A point as the editor wrote it, in her own units.
pub data Corner { at: Point, line: Int }

// A hole as the editor wrote it. `line` is the one that says "hole".
pub data Cutout { line: Int, corners: List<Corner> = [] }

// All that an outline's file says.
pub data Design {
  corners: List<Corner> = [],
  holes: List<Cutout> = [],
  start: Corner? = none,
  finish: Corner? = none,
}

// The two ends of a maze, by the words that mark them in the file.
pub type End = start | finish

// Each number is a line of the file.
pub type OutlineError =
  | bad_point(Int)
  | second_mark(Int, End)
  | too_few_points
  | flat
  | too_few_hole_points(Int)
  | misplaced_hole(Int)

pub fn OutlineError.message(self) -> Text {
  match self {
    :bad_point(line) => "line {line}: expected two numbers, as in 12.5 40"
    :second_mark(line, end) => "line {line}: there is already a {end.name}"
    :too_few_points => "an outline needs at least three points"
    :flat => "the outline has no width or no height"
    :too_few_hole_points(line) => "line {line}: a hole needs at least three points"
    :misplaced_hole(line) => "line {line}: a hole must lie inside the outline, clear of other holes"
  }
}

// Reads one point from each line, as `x y` or `x,y`. A # begins a comment. The points after a line
// that says "hole" are that hole's. A point after the word "start" or "finish" is a mark.
pub fn parse(text: Str) -> Design {
  var design = Design {}
  for index, line in text.trim_prefix("\u{feff}").lines() {
    content = line.cut('#').0.trim()
    if not content.is_blank() { design.read_line(content, index + 1) }
  }

  design
}

fn Design.read_line(edit self, content: Str, line: Int) {
  word = content.words().first() else panic("the line isn't blank")
  if End.from_name(word) is some(end) {
    edit mark = if end == :start { @start } else { @finish }
    if mark is not none { fail OutlineError.second_mark(line, end) }
    mark = parse_corner(content.trim_prefix(word), line)
  } else if content == "hole" {
    @holes.push(Cutout { line })
  } else if @holes.is_empty() {
    @corners.push(parse_corner(content, line))
  } else {
    @holes[@holes.size - 1].corners.push(parse_corner(content, line))
  }
}

fn parse_corner(text: Str, line: Int) -> Corner {
  at = parse_point(text) else fail OutlineError.bad_point(line)
  Corner { at, line }
}

fn parse_point(text: Str) -> Point? {
  numbers = if text.has(',') { text.split(',').list() } else { text.words().list() }
  [x, y] = numbers else return none
  at = point(try x.trim().to_float(), try y.trim().to_float())
  if at.is_finite() { at } else { none }
}

// A closed polygon on the page: the outline's own, or one that's cut out of it.
pub data Border {
  // The index of the hole that it goes round, or none for the outline's own.
  hole: Size?,
  // Edge i leads from corner i to the next, and the last one leads back to the first.
  edges: List<Segment>,
  // The line of the file that each corner came from.
  lines: List<Int>,
  bounds: Bounds,
}

fn Border.contains(self, at: Point) -> Bool { @bounds.has(at) and geometry.is_inside(@edges, at) }

// Where on the page the editor wants an end of the maze.
pub data Mark {
  at: Point,
  line: Int,
  // The index of the hole that it's in, or on the edge of.
  hole: Size?,
}

// A closed polygon on the page, less its holes. If it crosses itself, a part that's enclosed twice
// is outside.
pub type Outline {
  pub readonly border: Border,
  // In the file's order. Each is inside the polygon, and clear of the others.
  pub readonly holes: List<Border>,
  pub readonly start: Mark? = none,
  pub readonly finish: Mark? = none,
  // The polygon's edges and the holes'.
  pub readonly tree: EdgeTree,
}

pub fn Outline.bounds(self) -> Bounds { @border.bounds }

// The edges of the outline and its holes are drawn this many millimeters wide.
pub const edge_width = 0.6

// Things touch if they're closer than this many millimeters. Scaling rounds, so a point that was
// written on an edge may land just beside it.
pub const touching = 1e-9

// Makes the drawing as large as fits in `frame`, in its own proportions, and centers it.
pub fn Outline.place(design: Design, frame: Bounds) -> Outline {
  if design.corners.size < 3 { fail OutlineError.too_few_points }

  scaling = Scaling.of(design.corners, frame)
  border = Border.of(none, design.corners, scaling)

  // The first bad hole is the one to name, so those after one that's too short aren't needed.
  short = design.holes.find_where(cutout => cutout.corners.size < 3)
  holes = List.filled_by(short else design.holes.size, number => {
    Border.of(number, design.holes[number].corners, scaling)
  })

  var placed = Outline { tree: tree_of(border, holes), border, holes }

  for number, cutout in design.holes {
    if number == short { fail OutlineError.too_few_hole_points(cutout.line) }
    if not placed.has_room_for(number) { fail OutlineError.misplaced_hole(cutout.line) }
  }

  placed.start = design.start.map(corner => placed.mark_at(corner, scaling))
  placed.finish = design.finish.map(corner => placed.mark_at(corner, scaling))

  placed
}

// Takes the editor's units to the page. `low` and `longest` are halved, which keeps the width
// finite, however far apart the points are.
type Scaling { low: Point, longest: F64, scale: F64, origin: Point }

fn Scaling.of(corners: [Corner], frame: Bounds) -> Scaling {
  drawn = Bounds.of(corners.map(corner => corner.at.scale(0.5)))
  if drawn.size().x == 0.0 or drawn.size().y == 0.0 { fail OutlineError.flat }
  longest = drawn.size().max_abs_component()
  shape = drawn.size().map(side => side / longest)
  scale = min(frame.size().x / shape.x, frame.size().y / shape.y)
  Scaling { low: drawn.low, longest, scale, origin: frame.center() - shape.scale(scale / 2.0) }
}

// A point that's very far off the outline becomes infinite.
fn Scaling.apply(self, at: Point) -> Point {
  @origin + (at.scale(0.5) - @low).map(offset => offset / @longest * @scale)
}

fn Border.of(hole: Size?, corners: [Corner], scaling: Scaling) -> Border {
  points = corners.map(corner => scaling.apply(corner.at))
  Border {
    hole,
    edges: geometry.sides_of(points),
    lines: corners.map(corner => corner.line),
    bounds: Bounds.of(points),
  }
}

fn tree_of(border: Border, holes: [Border]) -> EdgeTree {
  var tagged = border.edges.map(line => Edge { line, hole: border.hole })
  for cut in holes {
    for line in cut.edges { tagged.push(Edge { line, hole: cut.hole }) }
  }

  EdgeTree.of(tagged, border.bounds)
}

// Whether a hole is inside the outline, and clear of the holes before it.
fn Outline.has_room_for(self, number: Size) -> Bool {
  hole = @holes[number]
  if not (@bounds().has(hole.bounds.low) and @bounds().has(hole.bounds.high)) { return false }

  near = @tree.within(hole.bounds.grown(touching)).filter(edge => edge.is_before(number))
  if geometry.comes_within(touching, hole.edges, near.map(edge => edge.line)) { return false }

  // No edges meet, so one corner tells where the whole of a hole is.
  others = Set.of(near.filter_map(edge => edge.hole))
  @tree.surrounds(hole.edges[0].from, edge => edge.is_before(number))
    and not others.any(other => hole.contains(@holes[other].edges[0].from))
}

fn Outline.mark_at(self, corner: Corner, scaling: Scaling) -> Mark {
  at = scaling.apply(corner.at)
  hole = @holes.find_where(hole => {
    hole.contains(at) or hole.edges.any(edge => edge.distance_to(at) < touching)
  })

  Mark { at, line: corner.line, hole }
}

// A point in a hole isn't contained.
pub fn Outline.contains(self, at: Point) -> Bool { @tree.surrounds(at, _ => true) }

// Whether a polygon is wholly inside, and at least `margin` from the edge and from every hole.
pub fn Outline.encloses(self, polygon: [Point], margin: F64) -> Bool {
  require polygon.size >= 3

  if not @contains(polygon[0]) { return false }

  // A small hole can be in the polygon without coming near a side.
  sides = geometry.sides_of(polygon)
  not @tree.any_reaches(sides, margin)
}
