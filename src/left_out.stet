// Finds the parts of the outline that the maze doesn't reach: those that are too narrow for a cell,
// and those beyond a neck that is. Whole cells always leave a ragged fringe, which doesn't count.
import ./board { Board }
import ./geometry { Bounds, Point, Segment, point }
import ./outline { Border, Outline }

// A stretch of the outline or of a hole's edge, which lies between two lines of the file. `hole`
// is its border's.
pub data Part { hole: Size?, from_line: Int, to_line: Int, length: F64, middle: Point }

// The outline is examined at this many points for each cell size of its length.
const samples_per_cell = 6

// How far the fringe can be from a cell's center, in cell sizes. It's farthest in a square corner.
const fringe = 2.25

// A line of sight skips this many millimeters, so as not to count the edge that it starts from, or
// the jitter of a tracing.
const jitter = 0.3

// A point on the outline or a hole, and the index of its edge.
type Sample {
  at: Point,
  edge: Size,
  // A step of 1 mm at right angles to the edge.
  across: Point,
  // Beside a slit that's thinner than `jitter`, this points to the sample's own side of it.
  own_side: Point?,
}

// The outline's parts come first, and then each hole's.
pub fn find(outline: Outline, board: Board) -> List<Part> {
  parts_along(outline, board, outline.border)
    + outline.holes.flat_map(hole => parts_along(outline, board, hole))
}

// A spot is empty if it's over this many cell sizes from every cell's center.
const empty_beyond = 3.0

// Whether the tint has an empty spot whose nearest edge is that of a hole with none of the `parts`.
// Holes that are each too small to name can keep the cells out of a large area between them.
pub fn has_space_among_holes(outline: Outline, board: Board, parts: [Part]) -> Bool {
  named = Set.of(parts.map(part => part.from_line))
  is_unnamed = outline.holes.map(hole => not hole.lines.any(line => named.has(line)))
  if not is_unnamed.has(true) { return false }

  size = F64(board.cell_size)
  (far, step) = (empty_beyond * size, size / F64(samples_per_cell))
  centers = board.cells.map(cell => cell.center)
  for y in steps(outline.bounds().low.y, outline.bounds().high.y, step) {
    near_row = centers.filter(center => (center.y - y).abs() <= far)
    for x in steps(outline.bounds().low.x, outline.bounds().high.x, step) {
      at = point(x, y)
      if not is_beyond(far, near_row, at) { continue }
      edge = outline.tree.nearest(at)
      if edge.hole is not some(hole) or not is_unnamed[hole] { continue }

      // The grid could fall in step with the holes, so a spot in one stands for the tint at its
      // edge.
      if outline.contains(at) or is_beyond(far, centers, edge.line.nearest_to(at)) { return true }
    }
  }

  false
}

fn steps(from: F64, to: F64, step: F64) -> List<F64> {
  count = ((to - from) / step).ceil().to_int() else panic("the picture is on the page")
  List.filled_by(count, i => from + F64(i) * step)
}

fn is_beyond(far: F64, centers: [Point], at: Point) -> Bool {
  centers.all(center => geometry.distance(center, at) > far)
}

fn parts_along(outline: Outline, board: Board, border: Border) -> List<Part> {
  step = F64(board.cell_size) / F64(samples_per_cell)
  samples = samples_of(outline, border, step)
  is_left_out = samples.map(sample => not is_reached(outline, board, sample))
  runs(is_left_out).map(run => {
    last = samples[run[run.size - 1]]
    Part {
      hole: border.hole,
      from_line: border.lines[samples[run[0]].edge],
      to_line: border.lines[(last.edge + 1) % border.lines.size],
      length: F64(run.size) * step,
      middle: samples[run[run.size / 2]].at,
    }
  })
}

fn samples_of(outline: Outline, border: Border, step: F64) -> List<Sample> {
  is_clockwise = border.edges.sum(edge => edge.from.cross(edge.to)) > 0.0
  is_shape_on_right = is_clockwise == (border.hole is none)
  var samples = List<Sample>(), along = step / 2.0
  for index, edge in border.edges {
    inward = across(edge).scale(if is_shape_on_right { 1.0 } else { -1.0 })
    while along < edge.length() {
      at = edge.at(along / edge.length())
      samples.push(Sample {
        at,
        edge: index,
        across: inward,
        own_side: side_of_slit(outline, at, inward),
      })

      along += step
    }

    along -= edge.length()
  }

  samples
}

// Returns none unless the shape goes on just past the edge. `inward` is the side that the outline's
// direction suggests. It's wrong in a twisted part, but a slit with no width gives no other clue.
fn side_of_slit(outline: Outline, at: Point, inward: Point) -> Point? {
  if not [jitter, -jitter].all(step => outline.contains(at + inward.scale(step))) { return none }
  if outline.contains(at + inward.scale(1e-6)) { inward } else { inward.scale(-1.0) }
}

// A step of 1 mm to the right of an edge, for someone who walks along it.
fn across(edge: Segment) -> Point { (edge.to - edge.from).perpendicular().normalize_or_zero() }

// Whether a cell is close by, and in plain view. A tail may curl up beside the body, so distance
// alone isn't enough.
fn is_reached(outline: Outline, board: Board, sample: Sample) -> Bool {
  size = F64(board.cell_size)
  board.cells.any(cell => {
    away = geometry.distance(sample.at, cell.center)
    away <= fringe * size
      and (away <= size or is_wide(outline, sample, size))
      and is_clear(outline, sample, cell.center - sample.at)
  })
}

// Whether the shape is at least `width` across, straight in from the sample.
fn is_wide(outline: Outline, sample: Sample, width: F64) -> Bool {
  move = sample.across.scale(width)
  is_clear(outline, sample, move) or is_clear(outline, sample, move.scale(-1.0))
}

// Whether a move from a sample stays inside the outline.
fn is_clear(outline: Outline, sample: Sample, move: Point) -> Bool {
  if sample.own_side is some(inward) and inward.dot(move) <= 0.0 { return false }
  line = Segment { from: sample.at + move.normalize_or_zero().scale(jitter), to: sample.at + move }
  not outline.tree.any_crosses(line) and outline.contains(line.to)
}

// Groups the indexes of the set flags, which are in a circle. A gap of up to a cell's length, such
// as the blunt tip of an ear, doesn't end a group, and a group that's shorter than that is dropped.
fn runs(flags: [Bool]) -> List<List<Size>> {
  var found = List<List<Size>>(), previous = 0
  for index, is_set in flags {
    if not is_set { continue }
    if found.is_empty() or index - previous > samples_per_cell { found.push([]) }
    found[found.size - 1].push(index)
    previous = index
  }

  if found.size > 1 and found[0][0] + flags.size - previous <= samples_per_cell {
    first = found.remove(0)
    found[found.size - 1].append(first)
  }

  found.filter(run => run.size >= samples_per_cell)
}
