// Reads an outline, places it on the page, and answers what's inside it.
import ./geometry { Bounds, Point, Segment, point }

// A point as the editor wrote it, in her own units.
pub data Corner { at: Point, line: Int }

pub type OutlineError = bad_point(Int) | too_few_points | flat

pub fn OutlineError.message(self) -> Text {
  match self {
    :bad_point(line) => "line {line}: expected two numbers, as in 12.5 40"
    :too_few_points => "an outline needs at least three points"
    :flat => "the outline has no width or no height"
  }
}

// Reads one point from each line, as `x y` or `x,y`. A # begins a comment.
pub fn parse(text: Str) -> List<Corner> {
  var corners = List<Corner>()
  for index, line in text.trim_prefix("\u{feff}").lines() {
    content = line.cut('#').0
    if content.is_blank() { continue }
    at = parse_point(content) else fail OutlineError.bad_point(index + 1)
    corners.push(Corner { at, line: index + 1 })
  }

  corners
}

fn parse_point(text: Str) -> Point? {
  numbers = if text.has(',') { text.split(',').list() } else { text.words().list() }
  [x, y] = numbers else return none
  at = point(try x.trim().to_float(), try y.trim().to_float())
  if at.is_finite() { at } else { none }
}

// A closed polygon on the page. If it crosses itself, a part that's enclosed twice is outside.
pub type Outline {
  // Edge i leads from corner i to the next, and the last one leads back to the first.
  pub readonly edges: List<Segment>,
  // The line of the file that each corner came from.
  pub readonly lines: List<Int>,
  pub readonly bounds: Bounds,
  // The edges that touch each horizontal strip, so that a traced outline's many edges aren't all
  // tested for every cell.
  strips: List<List<Segment>>,
}

const strip_count = 64

// Makes the drawing as large as fits in `frame`, in its own proportions, and centers it.
pub fn Outline.place(corners: [Corner], frame: Bounds) -> Outline {
  if corners.size < 3 { fail OutlineError.too_few_points }

  // Halving first keeps the width finite, however far apart the points are.
  halved = corners.map(corner => corner.at.scale(0.5))
  drawn = Bounds.of(halved)
  if drawn.size().x == 0.0 or drawn.size().y == 0.0 { fail OutlineError.flat }
  longest = drawn.size().max_abs_component()
  shape = drawn.size().map(side => side / longest)
  scale = min(frame.size().x / shape.x, frame.size().y / shape.y)
  origin = frame.center() - shape.scale(scale / 2.0)
  points = halved.map(at => origin + (at - drawn.low).map(offset => offset / longest * scale))

  var placed = Outline {
    edges: geometry.segments(points + [points[0]]),
    lines: corners.map(corner => corner.line),
    bounds: Bounds.of(points),
    strips: List.filled(strip_count, List<Segment>()),
  }

  for edge in copy placed.edges {
    for strip in placed.strip_at(edge.bounds().low.y)..=placed.strip_at(edge.bounds().high.y) {
      placed.strips[strip].push(edge)
    }
  }

  placed
}

// The first and last strips take in everything above and below the outline.
fn Outline.strip_at(self, y: F64) -> Int {
  ((y - @bounds.low.y) / @bounds.size().y * F64(strip_count)).to_int_clamped(0, strip_count - 1)
}

pub fn Outline.contains(self, at: Point) -> Bool {
  @strips[@strip_at(at.y)].count(edge => edge.is_right_of(at)) % 2 == 1
}

// Whether `test` passes any of the edges that reach into `area`.
pub fn Outline.any_edge_in(self, area: Bounds, test: fn(Segment) -> Bool) -> Bool {
  for strip in @strip_at(area.low.y)..=@strip_at(area.high.y) {
    if @strips[strip].any(edge => edge.bounds().overlaps(area) and test(edge)) { return true }
  }

  false
}

// Whether a polygon is wholly inside, and at least `margin` from the edge.
pub fn Outline.encloses(self, polygon: [Point], margin: F64) -> Bool {
  require polygon.size >= 3

  if not @contains(polygon[0]) { return false }

  // The outline is one unbroken line, so it can't get into the polygon without passing a side.
  sides = geometry.segments(polygon + [polygon[0]])
  not @any_edge_in(
    Bounds.of(polygon).grown(margin),
    edge => sides.any(side => side.is_within(margin, edge)),
  )
}
