// Finds the doors that a start or a finish could have. Each leads to the first white space ahead.
import ./board { Board }
import ./door { Door, edge_clearance, reach, sign_center, sign_radius, strip_overrun }
import ./geometry { Point, Segment }
import ./outline { Mark, Outline, touching }
import ./rays { Gap, first_gap, last_crossing, outward_from, rays_from, to_second_part }
import ./rim { Rim, is_blocked, rim_of }
import ./tiling { Side }

// The outer sides that face room for a sign in the mark's hole, or else outside, with no wall,
// other hole or second part of the picture in the way.
pub fn find(mark: Mark, board: Board, outline: Outline) -> List<Door> {
  claim every door in result { door.is_on(board) and door.hole == mark.hole }

  rim = rim_of(board)
  var found = List<Door>()
  for (cell, side) in rim {
    if is_out_of_reach(side, mark) { continue }
    door = door_into(outline, mark.hole, cell, side) else continue
    if is_clear(door, rim, outline) { found.push(door) }
  }

  found
}

fn is_out_of_reach(side: Side, mark: Mark) -> Bool {
  mark.hole is none and geometry.distance(side.middle(), mark.at) > reach + touching
}

// The door from this side into a hole, or with no hole, to the outside. Returns none unless the
// first gap ahead has room for the sign, and the path can get to that gap.
fn door_into(outline: Outline, hole: Size?, cell: Size, side: Side) -> Door? {
  outward = outward_from(side)
  gap = try first_gap(outline, hole, side.middle(), outward)
  sign_offset = try room_for_sign(outline, side.middle(), outward, gap)
  path_length = path_length_to(outline, hole, side, sign_offset)
  if path_length < gap.from { return none }
  Door { cell, side, hole, outward, path_length, sign_offset }
}

// The least `sign_offset`, in steps of half a millimeter from the start of a gap, that puts a sign
// in that gap and clear of every edge.
fn room_for_sign(outline: Outline, from: Point, outward: Point, gap: Gap) -> F64? {
  var offset = gap.from
  while offset + sign_center < gap.to {
    center = from + outward.scale(offset + sign_center)
    if not outline.tree.any_near(sign_radius, center) { return offset }
    offset += 0.5
  }

  none
}

// A path runs as far as the room for its sign, and on until its whole width has left the picture.
// But its strip has to end before it meets a second part.
fn path_length_to(outline: Outline, hole: Size?, side: Side, sign_offset: F64) -> F64 {
  // A side of the path may leave the picture later than its middle, or miss a small hole
  // altogether.
  var length = sign_offset
  for ray in rays_from(side, sign_offset + sign_center) {
    length = max(length, last_crossing(outline, hole, ray))
  }

  min(length, to_second_part(outline, hole, side) - edge_clearance - strip_overrun)
}

// Whether the door's way is free of walls, and of every edge but the one that it leads through.
fn is_clear(door: Door, rim: Rim, outline: Outline) -> Bool {
  // This path has an end, where a cell's corner could reach in between the rays.
  rays = rays_from(door.side, door.length() + strip_overrun)
  end = Segment { from: rays[0].to, to: rays[2].to }
  not is_blocked(rim, door.side, rays + [end])
    and not door.covers(outline, edge => edge.hole != door.hole)
}
