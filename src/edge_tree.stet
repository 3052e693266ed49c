// Finds edges by where they are, so that a traced outline's many edges aren't all tested for every
// cell and door.
import ./geometry { Bounds, Point, Segment }

// `hole` is the index of the hole that it's an edge of, or none for the outline's own.
pub data Edge { line: Segment, hole: Size? }

// Whether it's the outline's, or an earlier hole's.
pub fn Edge.is_before(self, hole: Size) -> Bool { @hole is not some(own) or own < hole }

// A box around some edges. It holds them itself if they're few, and otherwise has two halves.
pub type EdgeTree { box: Bounds, edges: List<Edge> = [], halves: List<EdgeTree> = [] }

const most_in_a_box = 16

// A box's distance is rounded differently from an edge's, by far less than this.
const slack = 1e-9

// The tree is quick if most of the edges are in `area`.
pub fn EdgeTree.of(take edges: List<Edge>, area: Bounds) -> EdgeTree {
  require edges.size > 0

  edges.sort_by_int(edge => z_order((edge.line.from - area.low).over(area.size())))
  halve(edges)
}

// Numbers the points of a unit square by quarters, so that a run of numbers is close together.
fn z_order(at: Point) -> Int {
  [x, y] = [at.x, at.y].map(share => (share * 65536.0).to_int_clamped(0, 65535))
    else panic("there are two")
  var order = 0
  for bit in reverse 0..16 { order = 4 * order + 2 * ((y >> bit) & 1) + ((x >> bit) & 1) }
  order
}

fn halve(edges: [Edge]) -> EdgeTree {
  if edges.size <= most_in_a_box {
    box = Bounds.of(edges.flat_map(edge => [edge.line.from, edge.line.to]))
    return EdgeTree { box, edges: copy edges }
  }

  halves: List<EdgeTree> = [halve(edges[..edges.size / 2]), halve(edges[edges.size / 2..])]
  EdgeTree { box: Bounds.of(halves.flat_map(half => [half.box.low, half.box.high])), halves }
}

// Whether `test` passes any edge. `may_hold` has to pass every box around such an edge.
fn EdgeTree.any(self, may_hold: fn(Bounds) -> Bool, test: fn(Segment) -> Bool) -> Bool {
  may_hold(@box)
    and (@edges.any(edge => test(edge.line)) or @halves.any(half => half.any(may_hold, test)))
}

// The edges whose own boxes pass `may_hold`, which has to pass every box around those too.
fn EdgeTree.gather(self, may_hold: fn(Bounds) -> Bool, edit found: List<Edge>) {
  if not may_hold(@box) { return }
  for edge in @edges {
    if may_hold(edge.line.bounds()) { found.push(edge) }
  }

  for half in @halves { half.gather(may_hold, edit found) }
}

// The edges whose boxes overlap `area`.
pub fn EdgeTree.within(self, area: Bounds) -> List<Edge> {
  var found = List<Edge>()
  @gather(box => box.overlaps(area), edit found)
  found
}

// Every edge that comes within `gap` of a line, and maybe some others.
pub fn EdgeTree.along(self, line: Segment, gap: F64) -> List<Edge> {
  var found = List<Edge>()
  @gather(box => may_be_within(gap, line, box), edit found)
  found
}

fn may_be_within(gap: F64, line: Segment, box: Bounds) -> Bool {
  line.bounds().grown(gap + slack).overlaps(box)
    and line.distance_to(box.center()) <= gap + box.radius() + slack
}

// Whether a point is inside the polygons whose edges `counts` passes. A part that's enclosed twice
// isn't.
pub fn EdgeTree.surrounds(self, at: Point, counts: fn(Edge) -> Bool) -> Bool {
  var level = List<Edge>()
  @gather(box => box.low.y <= at.y < box.high.y and at.x <= box.high.x + slack, edit level)
  level.count(edge => counts(edge) and edge.line.is_right_of(at)) % 2 == 1
}

// Whether any edge is closer to a point than `gap`.
pub fn EdgeTree.any_near(self, gap: F64, at: Point) -> Bool {
  @any(box => box.distance_to(at) < gap + slack, edge => edge.distance_to(at) < gap)
}

pub fn EdgeTree.any_crosses(self, line: Segment) -> Bool {
  @any(
    box => may_be_within(0.0, line, box),
    edge => {
      edge.bounds().overlaps(line.bounds()) and line.crossing(edge) is not none
    },
  )
}

// Whether any edge is inside the polygon that has these sides, or closer to it than `gap`.
pub fn EdgeTree.any_reaches(self, sides: [Segment], gap: F64) -> Bool {
  area = Bounds.of(sides.map(side => side.from)).grown(gap)
  @any(
    box => box.overlaps(area)
      and (sides.any(side => may_be_within(gap, side, box))
        or geometry.is_inside(sides, box.center())),
    edge => edge.bounds().overlaps(area) and edge.reaches(sides, gap),
  )
}

pub fn EdgeTree.nearest(self, at: Point) -> Edge {
  var best: Edge? = none, least = F64.infinity()
  @approach(at, edit best, edit least)
  best else panic("a tree has an edge")
}

// Improves on the `best` edge so far, which is `least` away. The nearer half goes first, so that it
// can rule out the other.
fn EdgeTree.approach(self, at: Point, edit best: Edge?, edit least: F64) {
  if @box.distance_to(at) > least + slack { return }
  for edge in @edges {
    away = edge.line.distance_to(at)
    if away < least {
      best = edge
      least = away
    }
  }

  nearer = @halves.find_min_by(half => half.box.distance_to(at)) else return
  for half in [nearer, 1 - nearer] { @halves[half].approach(at, edit best, edit least) }
}
