// Finds the doors that an end with no mark could have. They all lead past the whole picture.
import ./board { Board, usual_wall }
import ./door { Door, sign_radius }
import ./outline { Outline }
import ./rays { distance_out_of, last_crossing, outward_from, rays_from }
import ./rim { has_wall_near, is_blocked, rim_of }

// The room for a sign begins at most this far outside the outline's bounds, and is 12 mm long. A
// page has 15 mm to spare.
const overhang = 3.0

// The outer sides from which nothing of the maze blocks the way, or would be under the sign. A hole
// may still be in the way.
pub fn find(board: Board, outline: Outline) -> List<Door> {
  claim every door in result { door.is_on(board) and door.hole is none }

  // A thin wall gets the usual room, so that it doesn't move a door.
  room = sign_radius + max(board.wall_width, usual_wall(board.cell_size)) / 2.0
  rim = rim_of(board)
  var found = List<Door>()
  for (cell, side) in rim {
    outward = outward_from(side)
    rays = rays_from(side, outline.bounds().size().length())
    if is_blocked(rim, side, rays) { continue }

    var path_length = 0.0
    for ray in rays {
      path_length = max(path_length, last_crossing(outline, none, ray))
    }

    to_margin = distance_out_of(outline.bounds().grown(overhang), side.middle(), outward)
    door = Door { cell, side, outward, path_length, sign_offset: min(path_length, to_margin) }
    if not has_wall_near(rim, side, door.sign(), room) { found.push(door) }
  }

  found
}
