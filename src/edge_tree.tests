import random { Rng }
import ./geometry { point }

const area = Bounds { low: point(0.0, 0.0), high: point(100.0, 100.0) }

// Whole numbers make ties, and put edges exactly on the sides of boxes. Some are outside the area.
fn anywhere(edit rng: Rng) -> Point { point(F64(rng.between(-9, 109)), F64(rng.between(-9, 109))) }

fn any_line(edit rng: Rng) -> Segment {
  from = anywhere(edit rng)
  Segment { from, to: from.mix(anywhere(edit rng), [0.0, 0.0625, 0.0625, 1.0][rng.below(4)]) }
}

test "the tree agrees with a look at every edge" (seed: u32) {
  var rng = random.new(seed)
  edges = List.filled_by(rng.between(1, 300), i => Edge { line: any_line(edit rng), hole: i })
  tree = EdgeTree.of(edges, area)
  for _ in 0..20 {
    (line, gap) = (any_line(edit rng), F64(rng.below(6)))
    at = line.from
    least = edges.map(edge => edge.line.distance_to(at)).min() else panic("there's an edge")
    expect tree.nearest(at).line.distance_to(at) == least
    expect tree.any_near(gap, at) == (least < gap)
    expect tree.surrounds(at, _ => true) == geometry.is_inside(edges.map(edge => edge.line), at)
    expect tree.within(line.bounds()).sorted_by(edge => edge.hole else -1)
      == edges.filter(edge => edge.line.bounds().overlaps(line.bounds()))

    corners = List.filled_by(3, _ => at.mix(anywhere(edit rng), 0.25))
    sides = geometry.sides_of(corners)
    expect tree.any_reaches(sides, gap) == edges.any(edge => edge.line.reaches(sides, gap))
    expect tree.any_crosses(line) == edges.any(edge => line.crossing(edge.line) is not none)

    near = tree.along(line, gap)
    expect edges.all(edge => near.has(edge) or not edge.line.is_within(gap, line))
  }
}
