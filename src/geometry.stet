// Points and lines on the page, in millimeters. x runs to the right, and y runs down.
import vectors { Vec2 }

pub type Point = Vec2<F64>

pub fn point(x: F64, y: F64) -> Point { vectors.vec2(x, y) }

pub fn distance(a: Point, b: Point) -> F64 { (a - b).length() }

pub data Bounds { low: Point, high: Point }

pub fn Bounds.of(points: [Point]) -> Bounds {
  require points.size > 0

  var low = points[0], high = points[0]
  for each_point in points {
    low = low.min(each_point)
    high = high.max(each_point)
  }

  Bounds { low, high }
}

pub fn Bounds.size(self) -> Point { @high - @low }

pub fn Bounds.center(self) -> Point { @low.mix(@high, 0.5) }

// How far the corners are from the center.
pub fn Bounds.radius(self) -> F64 { @size().length() / 2.0 }

pub fn Bounds.distance_to(self, at: Point) -> F64 { distance(at.max(@low).min(@high), at) }

pub fn Bounds.grown(self, margin: F64) -> Bounds {
  Bounds { low: @low - point(margin, margin), high: @high + point(margin, margin) }
}

pub fn Bounds.has(self, at: Point) -> Bool { @overlaps(Bounds { low: at, high: at }) }

pub fn Bounds.overlaps(self, other: Bounds) -> Bool {
  @low.x <= other.high.x
    and other.low.x <= @high.x
    and @low.y <= other.high.y
    and other.low.y <= @high.y
}

pub data Segment { from: Point, to: Point }

// The segments that join each point to the next.
pub fn segments(points: [Point]) -> List<Segment> {
  List.filled_by(max(points.size - 1, 0), i => Segment { from: points[i], to: points[i + 1] })
}

// The sides of a polygon. Side i leads from corner i to the next, and the last leads back to the
// first.
pub fn sides_of(corners: [Point]) -> List<Segment> { segments(corners + [corners[0]]) }

pub fn Segment.length(self) -> F64 { distance(@from, @to) }

// The point at this fraction of the way along.
pub fn Segment.at(self, fraction: F64) -> Point { @from.mix(@to, fraction) }

pub fn Segment.bounds(self) -> Bounds { Bounds { low: @from.min(@to), high: @from.max(@to) } }

pub fn Segment.nearest_to(self, target: Point) -> Point {
  along = @to - @from
  if along.length_squared() == 0.0 { return @from }
  @at(((target - @from).dot(along) / along.length_squared()).clamp(0.0, 1.0))
}

pub fn Segment.distance_to(self, target: Point) -> F64 { distance(@nearest_to(target), target) }

// The fraction of the way along at which `other` crosses or touches this, unless they're parallel.
pub fn Segment.crossing(self, other: Segment) -> F64? {
  along = @to - @from
  across = other.to - other.from
  turn = along.cross(across)
  if turn == 0.0 { return none }
  here = (other.from - @from).cross(across) / turn
  there = (other.from - @from).cross(along) / turn
  if 0.0 <= here <= 1.0 and 0.0 <= there <= 1.0 { here } else { none }
}

// Whether the two come closer than `gap` anywhere.
pub fn Segment.is_within(self, gap: F64, other: Segment) -> Bool {
  if not @bounds().grown(gap).overlaps(other.bounds()) { return false }
  @crossing(other) is not none
    or min(@distance_to(other.from), @distance_to(other.to)) < gap
    or min(other.distance_to(@from), other.distance_to(@to)) < gap
}

// Whether a ray to the right of `start` crosses this. An end that's level with the ray counts as
// above it, so a ray through a polygon's corner isn't counted twice.
pub fn Segment.is_right_of(self, start: Point) -> Bool {
  (@from.y > start.y) != (@to.y > start.y)
    and @at((start.y - @from.y) / (@to.y - @from.y)).x > start.x
}

// How many millimeters a ray from `start` goes before it crosses this, if `direction` is a step of
// one. Here too, an end that's on the ray counts as being to one side.
pub fn Segment.distance_along(self, start: Point, direction: Point) -> F64? {
  (first, last) = (direction.cross(@from - start), direction.cross(@to - start))
  if (first > 0.0) == (last > 0.0) { return none }
  ahead = direction.dot(@at(first / (first - last)) - start)
  if ahead > 0.0 { ahead } else { none }
}

// Whether a point is inside the polygon that has these sides. A part that's enclosed twice isn't.
pub fn is_inside(sides: [Segment], at: Point) -> Bool {
  sides.count(side => side.is_right_of(at)) % 2 == 1
}

// Whether any of this is inside the polygon that has these sides, or closer to it than `gap`.
pub fn Segment.reaches(self, sides: [Segment], gap: F64) -> Bool {
  sides.any(side => side.is_within(gap, self)) or is_inside(sides, @from)
}

// Whether any segment of `line` comes closer than `gap` to one of `others`. Each half of the line
// is tried only against what's near it, since both may be tracings of many thousands of points.
pub fn comes_within(gap: F64, line: [Segment], others: [Segment]) -> Bool {
  if line.is_empty() or others.is_empty() { return false }
  if line.size == 1 { return others.any(other => line[0].is_within(gap, other)) }

  area = Bounds.of(line.flat_map(piece => [piece.from, piece.to])).grown(gap)
  near = others.filter(other => other.bounds().overlaps(area))
  comes_within(gap, line[..line.size / 2], near) or comes_within(gap, line[line.size / 2..], near)
}
