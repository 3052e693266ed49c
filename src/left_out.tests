import math { tau }
import random
import ./board { CellSize, Wall }
import ./ruler { Line, Obstacles }
import ./shapes { Sketch, a4_frame, at_full_size }
import ./tiling { Shape }

// The first and last lines of each part.
fn lines_left_out(points: Str, shape: Shape) -> List<(Int, Int)> {
  outline = at_full_size(points)
  find(outline, board.fit(outline, shape, 8)).map(part => (part.from_line, part.to_line))
}

test "the fringe of a roomy shape isn't reported" {
  circle = List.filled_by(90, i => {
    angle = tau * F64(i) / 90.0
    "{50.0 * angle.cos()} {50.0 * angle.sin()}"
  })

  points = each("0 0; 91 0; 91 77; 0 77", circle.join(";"))
  expect lines_left_out(points, each(Shape.all)) == []
}

test "the jitter of a tracing isn't taken for narrow parts" {
  var rng = random.new(1)
  circle = List.filled_by(2000, i => {
    angle = tau * F64(i) / 2000.0
    radius = 85.0 + 0.3 * rng.float()
    "{radius * angle.cos()} {radius * angle.sin()}"
  })

  expect lines_left_out(circle.join(";"), each(Shape.all)) == []
}

test "a thin ear is one part, even if it's short or the file begins in it" {
  shape = each(Shape.all)
  expect lines_left_out("0 0; 40 0; 40 -12; 45 -12; 45 0; 90 0; 90 90; 0 90", shape) == [(2, 5)]
  expect lines_left_out("45 -40; 45 0; 90 0; 90 90; 0 90; 0 0; 40 0; 40 -40", shape) == [(7, 2)]
}

test "a whisker with no width is reported" {
  expect lines_left_out("0 0; 40 0; 40 -30; 40 0; 90 0; 90 90; 0 90", :square) == [(2, 4)]
}

test "a tail is reported, though it lies right beside the body" {
  points = "0 0; 84 0; 84 80; 85 80; 85 0; 87 0; 87 84; 0 84"
  expect lines_left_out(points, :square) == [(3, 7)]  // It begins at the foot of the slit.
}

test "a strip is reported, though only hairline slits part it from the body" {
  slit = each(0.0, 0.2)
  corners: List<Text> = [
    "0 0",
    "40 0",
    "40 70",
    "{40.0 + slit} 0",
    "45 0",
    "45 70",
    "{45.0 + slit} 0",
    "90 0",
    "90 90",
    "0 90",
  ]

  shape = each(Shape.all)
  expect lines_left_out(corners.join(";"), shape) == [(3, 6)]
  expect lines_left_out(corners.reversed().join(";"), shape) == [(5, 8)]
}

test "a room beyond a narrow neck is reported, with the neck" {
  points = "0 0; 60 0; 60 28; 80 28; 80 10; 120 10; 120 50; 80 50; 80 32; 60 32; 60 60; 0 60"
  expect lines_left_out(points, each(Shape.all)) == [(3, 10)]
}

test "an ear that's too narrow only for bold walls is reported with them" {
  outline = at_full_size("0 0; 34 0; 34 -40; 44 -40; 44 0; 78 0; 78 78; 0 78")
  expect find(outline, board.fit(outline, :square, 8)) == []
  parts = find(outline, board.fit(outline, :square, 8, 3.0))
  expect parts.map(part => (part.from_line, part.to_line)) == [(2, 5)]
}

test "a part says how long it is, and where" {
  outline = at_full_size("0 0; 40 0; 40 -40; 45 -40; 45 0; 90 0; 90 90; 0 90")
  [part] = find(outline, board.fit(outline, :square, 8)) else panic("there's one ear")
  expect 75.0 < part.length < 87.0
  expect geometry.distance(part.middle, geometry.point(42.5, -40.0)) < 5.0
}

const sheet = "0 0; 120 0; 120 120; 0 120"

test "a hole with room all round it isn't reported, even if it's a speck or a line" {
  hole = each(
    "58 58; 61 58; 60 61",
    "40 50; 60 70; 80 50; 60 70",
    "50 40; 70 40; 80 60; 70 80; 50 80; 40 60",
    "40 60; 50 80; 70 80; 80 60; 70 40; 50 40",
  )

  expect lines_left_out("{sheet}; hole; {hole}", each(Shape.all)) == []
}

test "a thin tongue that reaches into a hole is reported" {
  hole = "30 30; 58 30; 58 70; 62 70; 62 30; 90 30; 90 90; 30 90"
  expect lines_left_out("{sheet}; hole; {hole}", :square) == [(7, 10)]
}

test "a strip between two hairline cracks from a hole is reported, whichever way it goes round" {
  hole = "30 30; 58 30; 58 90; 58 30; 62 30; 62 90; 62 30; 90 30; 90 20; 30 20"
  expect lines_left_out("{sheet}; hole; {hole}", :square) == [(8, 11)]
  backward = hole.split(';').list().reversed().join(";")
  expect lines_left_out("{sheet}; hole; {backward}", :square) == [(10, 13)]
}

// Whether there's space among these holes in the sheet, in square cells of 8 mm.
fn has_space_among(holes: [Text]) -> Bool {
  outline = at_full_size("{sheet}; {holes.map(hole => "hole; {hole}").join(";")}")
  fitted = board.fit(outline, :square, 8)
  has_space_among_holes(outline, fitted, find(outline, fitted))
}

fn square_hole(x: F64, y: F64, side: F64) -> Text {
  "{x} {y}; {x + side} {y}; {x + side} {y + side}; {x} {y + side}"
}

test "the white of a large hole isn't space among the holes" {
  expect not has_space_among([square_hole(20.0, 20.0, 80.0)])
}

test "an island in a named hole is space among the holes only if it has a hole of its own" {
  moat = "20 20; 100 20; 100 100; 20 100; 20 61; 24 61; 24 96; 96 96; 96 24; 24 24; 24 59; 20 59"
  expect not has_space_among([moat])
  expect has_space_among([moat, square_hole(60.0, 60.0, 1.0)])
}

test "a mesh is reported, though every spot of the grid is in one of its holes" {
  pitch = 8.0 / 6.0
  corner = (18.0 - 0.5) * pitch + 0.1
  holes = List.filled_by(50 * 50, i => {
    square_hole(corner + F64(i % 50) * pitch, corner + F64(i / 50) * pitch, pitch - 0.2)
  })

  expect has_space_among(holes)
}

// The rest finds what's unused in another way: by pouring water from the cells over a grid of
// spots, and seeing which spots inside the outline stay dry.
type Spot = (Int, Int)

type Survey { step: F64, edges: List<Line>, banks: Obstacles }

const spots_per_cell = 3

// The grid is a little off the page's own, so that no spot is exactly on an edge.
fn Survey.at(self, spot: Spot) -> Point {
  geometry.point(F64(spot.0) + 0.137, F64(spot.1) + 0.291).scale(@step)
}

fn Survey.line(self, from: Spot, to: Spot) -> Line { Line { from: @at(from), to: @at(to) } }

fn beside(spot: Spot) -> List<Spot> {
  (x, y) = spot
  [(x - 1, y), (x + 1, y), (x, y - 1), (x, y + 1)]
}

// Takes out of `dry` the spots within this many steps of `sources`, and returns them.
fn Survey.pour(self, sources: [Spot], steps: Int, edit dry: Set<Spot>) -> List<Spot> {
  var wet = sources.filter(spot => dry.has(spot)).map(spot => (spot, 0)), done = 0
  for (spot, _) in wet { _ = dry.swap_remove(spot) }
  while wet.get(done) is some(next_wet) and next_wet.1 < steps {
    (spot, walked) = next_wet
    for next in beside(spot) {
      if dry.has(next) and @banks.first_within(1e-9, [@line(spot, next)]) is none {
        _ = dry.swap_remove(next)
        wet.push((next, walked + 1))
      }
    }

    done += 1
  }

  wet.map(((spot, _)) => spot)
}

// The areas of at least two cells that are over three and a half cells' walk from every center.
fn Survey.unused_areas(self, bounds: Bounds, fitted: Board) -> List<List<Spot>> {
  (low, high) = (@spot_near(bounds.low), @spot_near(bounds.high))
  var dry = Set<Spot>()
  for x in low.0..=high.0 {
    for y in low.1..=high.1 {
      if ruler.is_inside(@edges, @at((x, y))) { dry.add((x, y)) }
    }
  }

  _ = @pour(fitted.cells.map(cell => @spot_near(cell.center)), 7 * spots_per_cell / 2, edit dry)
  var areas = List<List<Spot>>()
  for spot in dry.keys() { areas.push(@pour([spot], Int.max_value(), edit dry)) }
  areas.filter(area => area.size >= 2 * spots_per_cell * spots_per_cell)
}

fn Survey.spot_near(self, at: Point) -> Spot {
  (
    (at.x / @step).round().to_int_clamped(-999, 999),
    (at.y / @step).round().to_int_clamped(-999, 999),
  )
}

// The edges of the outline, and then those of each hole.
fn borders(placed: Outline) -> List<List<Segment>> {
  [placed.border.edges] + placed.holes.map(hole => hole.edges)
}

// The same outline with a point every 3 mm or less, so that a line number names a place closely.
fn traced(placed: Outline) -> Outline {
  texts = borders(placed).map(edges => {
    points = edges.flat_map(edge => {
      pieces = (edge.length() / 3.0).to_int_clamped(0, 999) + 1
      List.filled_by(pieces, i => edge.at(F64(i) / F64(pieces)))
    })

    points.map(at => "{at.x} {at.y}").join(";")
  })

  at_full_size(texts.join(";hole;"))
}

// The edges between each part's two lines. A traced file has no lines but its points and `hole`.
fn named_edges(parts: [Part], placed: Outline) -> List<Line> {
  var named = List<Line>(), first_line = 1
  for edges in borders(placed) {
    for part in parts.filter(part => first_line <= part.from_line < first_line + edges.size) {
      expect (part.hole is none) == (first_line == 1)
      for i in 0..=(part.to_line - part.from_line - 1).floor_mod(edges.size) {
        edge = edges[(part.from_line - first_line + i) % edges.size]
        named.push(Line { from: edge.from, to: edge.to })
      }
    }

    first_line += edges.size + 1
  }

  named
}

fn crossings_of(edges: [Segment]) -> List<Point> {
  var found = List<Point>()
  for index, edge in edges {
    for other in edges[..index] {
      if other.to == edge.from or other.from == edge.to { continue }
      if edge.crossing(other) is some(along) { found.push(edge.at(along)) }
    }
  }

  found
}

fn expect_unused_is_reported(
  drawn: Outline,
  shape: Shape,
  cell_size: CellSize,
  wall: Wall? = none,
) {
  placed = traced(drawn)
  fitted = board.fit(placed, shape, cell_size, wall)
  size = F64(cell_size)
  all_borders = borders(placed).map(border => ruler.around(border.map(edge => edge.from)))
  edges = all_borders.flat_map(border => border)

  // A hole that's shorter all round than a cell needn't be named.
  specks = all_borders[1..].filter(hole => hole.sum(edge => edge.length()) < size)
  named = Obstacles.of(named_edges(find(placed, fitted), placed) + specks.flat_map(hole => hole))

  // Wherever a large dry area meets the outline, the report names the outline there. A stretch
  // that's shorter than a cell isn't reported, and between two crossings that can be a whole side.
  crossings = borders(drawn).flat_map(crossings_of)
  survey = Survey { step: size / F64(spots_per_cell), edges, banks: Obstacles.of(edges) }
  for area in survey.unused_areas(placed.bounds(), fitted) {
    steps = area.flat_map(spot => beside(spot).map(next => survey.line(spot, next)))
    shore = steps.filter(step => survey.banks.first_within(1e-9, [step]) is not none)
    unnamed = shore.filter(step => named.first_within(size / 2.0, [step]) is none)
    expect unnamed.size < shore.size

    // So can all that the area meets of a hole. A cell's length of edge cuts at most this many
    // steps.
    short_shores = all_borders[1..].flat_map(hole => {
      cut = shore.filter(step => hole.any(edge => edge.gap_to(step) < 1e-9))
      if cut.size <= 2 * spots_per_cell { cut } else { [] }
    })

    missed = unnamed.filter(step => not short_shores.has(step))
    expect missed.filter(step => crossings.count(at => step.distance_to(at) < size) < 2) == []
  }

  // A part may be too thin to hold a spot, so look for outline that's far from every cell too.
  // A part that goes all round a hole is named to the nearest sixth of a cell, where its ends meet.
  for index, edge in edges {
    if fitted.cells.all(cell => edge.distance_to(cell.center) > 3.0 * size) {
      seam = if index < placed.border.edges.size { 1e-9 } else { size / 12.0 }
      expect named.first_within(seam, [edge]) is not none
    }
  }
}

test "a twisted outline's unused parts are reported, beside a hairline or between two crossings" {
  hairline =
    "65.5 97.2; 122.7 134.7; 150.2 113.2; 37.7 192.2; 36.3 211.1; 190 214.8; 119.5 132.3; 20 208.1"
  expect_unused_is_reported(at_full_size(hairline), :hex, 6)
  crossed = "149.1 74; 20 125.3; 69.4 238; 72.3 125.6; 190 174.8; 143.2 174.9; 67.6 136.5"
  expect_unused_is_reported(at_full_size(crossed), :ring, 8)
}

type UsualSize = Int where 5 <= it <= 20

test "a large unused part of any outline is reported" (
  sketch: Sketch,
  shape: Shape,
  size: UsualSize,
) {
  set_time_limit(120s)
  expect_unused_is_reported(sketch.outline(a4_frame), shape, size)
}

test "a large unused part of any outline is reported, with the boldest walls" (
  sketch: Sketch,
  shape: Shape,
  size: UsualSize,
) {
  set_time_limit(120s)
  expect_unused_is_reported(sketch.outline(a4_frame), shape, size, 3.0)
}

test "an unused part is reported, though a short stretch of a hole beside it isn't" {
  (seed, shape, size) =
    each((3, Shape.ring, 7), (1727668264, Shape.square, 12), (44, Shape.square, 20))
  file = Sketch { kind: :snake, seed: u32(seed) }.with_holes()
  expect_unused_is_reported(at_full_size(file), shape, size)
}

test "a large unused part of any outline with holes is reported" (
  sketch: Sketch,
  shape: Shape,
  size: UsualSize,
) {
  set_time_limit(120s)
  expect_unused_is_reported(at_full_size(sketch.with_holes()), shape, size)
}
