// Measures the picture along straight lines that lead out from the side of a cell.
import ./geometry { Bounds, Point, Segment }
import ./outline { Outline, touching }
import ./tiling { Side }

// A step of 1 mm away from the cell.
pub fn outward_from(side: Side) -> Point {
  (side.first() - side.last()).perpendicular().normalize_or_zero()
}

// Three lines along a path from this side. The outer two are just inside the path's edges, so that
// walls alongside it don't block it.
pub fn rays_from(side: Side, length: F64) -> List<Segment> {
  opening = Segment { from: side.first(), to: side.last() }
  far = outward_from(side).scale(length)
  [0.01, 0.5, 0.99].map(at => Segment { from: opening.at(at), to: opening.at(at) + far })
}

// How far along the ray it last crosses the edge of a hole, or with no hole, of the outline.
pub fn last_crossing(outline: Outline, hole: Size?, ray: Segment) -> F64 {
  var last = 0.0
  for edge in outline.tree.along(ray, 0.0) {
    if edge.hole == hole and ray.crossing(edge.line) is some(at) { last = max(last, at) }
  }

  last * ray.length()
}

// How far it is from a point in `area` to its edge, by steps of `direction`.
pub fn distance_out_of(area: Bounds, from: Point, direction: Point) -> F64 {
  steps = (area.low - from).over(direction).max((area.high - from).over(direction))
  min(steps.x, steps.y)
}

// A white stretch of a line that begins in the picture, by its distances along that line. It has no
// end, and `to` is infinite, if the line never comes back.
pub data Gap { from: F64, to: F64 }

// A line hasn't left the picture if it's back in less than this many millimeters.
const least_gap = 1.0

// Where a line first leaves the picture for a hole, or with no hole, for the outside.
pub fn first_gap(outline: Outline, hole: Size?, from: Point, outward: Point) -> Gap? {
  ray = Segment { from, to: from + outward.scale(outline.bounds().size().length()) }
  edges = outline.tree.along(ray, 0.0).filter(edge => edge.hole == hole)
  distances = edges.filter_map(edge => edge.line.distance_along(from, outward)).sorted_by(it => it)
  distances.chunks(2)
    .map(ends => Gap { from: ends[0], to: ends.get(1) else F64.infinity() })
    .first_where(gap => gap.to - gap.from >= least_gap - touching)
}

// Lines along a path are at most this many millimeters apart, which is less than an edge's width.
const lane_width = 0.25

// How far a path from this side can run before any line along it comes back into the picture.
pub fn to_second_part(outline: Outline, hole: Size?, side: Side) -> F64 {
  opening = Segment { from: side.first(), to: side.last() }
  lanes = (opening.length() / lane_width).ceil().to_int() else panic("a door is on the page")
  var least = F64.infinity()
  for lane in 0..=lanes {
    from = opening.at(F64(lane) / F64(lanes))
    if first_gap(outline, hole, from, outward_from(side)) is some(gap) {
      least = min(least, gap.to)
    }
  }

  least
}
