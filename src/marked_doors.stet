// Finds the doors that a start or a finish could have. Each leads to the first white space ahead.
import ./board { Board }
import ./door { Door, edge_clearance, reach, sign_center, sign_radius, strip_overrun }
import ./geometry { Point, Segment }
import ./outline { Mark, Outline, touching }
import ./rays { Gap, first_gap, last_crossing, outward_from, rays_from, to_second_part }
import ./rim { is_blocked, rim_of }

// The outer sides that face room for a sign in the mark's hole, or else outside, with no wall,
// other hole or second part of the picture in the way.
pub fn find(mark: Mark, board: Board, outline: Outline) -> List<Door> {
  claim every door in result { door.is_on(board) and door.hole == mark.hole }

  hole = mark.hole
  rim = rim_of(board)
  var found = List<Door>()
  for (cell, side) in rim {
    if hole is none and geometry.distance(side.middle(), mark.at) > reach + touching { continue }

    outward = outward_from(side)
    gap = first_gap(outline, hole, side.middle(), outward) else continue
    sign_offset = room_for_sign(outline, side.middle(), outward, gap) else continue

    // A side of the path may leave the picture later than its middle, or miss a small hole
    // altogether.
    var path_length = sign_offset
    for ray in rays_from(side, sign_offset + sign_center) {
      path_length = max(path_length, last_crossing(outline, hole, ray))
    }

    // The whole strip has to get out before it meets a second part.
    path_length =
      min(path_length, to_second_part(outline, hole, side) - edge_clearance - strip_overrun)
    if path_length < gap.from { continue }

    // This path has an end, where a cell's corner could reach in between the rays.
    door = Door { cell, side, hole, outward, path_length, sign_offset }
    rays = rays_from(side, door.length() + strip_overrun)
    lines = rays + [Segment { from: rays[0].to, to: rays[2].to }]
    if is_blocked(rim, side, lines) { continue }
    if not door.covers(outline, edge => edge.hole != hole) { found.push(door) }
  }

  found
}

// The least `sign_offset`, in steps of half a millimeter from the start of a gap, that puts a sign
// in that gap and clear of every edge.
fn room_for_sign(outline: Outline, from: Point, outward: Point, gap: Gap) -> F64? {
  var offset = gap.from
  while offset + sign_center < gap.to {
    center = from + outward.scale(offset + sign_center)
    if not outline.tree.any_within(sign_radius, center) { return offset }
    offset += 0.5
  }

  none
}
