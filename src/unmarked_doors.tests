// Where the path of a door with no mark may lead.
import ./doors { choose }
import ./geometry
import ./shapes { Scribble, at_full_size }
import ./tiling { Shape }

test "a door's path leads out of the outline, and through no cell" (drawn: Scribble, shape: Shape) {
  outline = drawn.outline()
  fitted = board.fit(outline, shape, 10)
  if fitted.cells.size < 2 {
    expect choose(fitted, outline) fails :no_room
    return
  }

  doors = choose(fitted, outline)
  for door in [doors.entrance, doors.exit] {
    expect fitted.cells[door.cell].sides.has(door.side)
    for millimeters in 1..60 {
      expect not outline.contains(door.in_sign_room(F64(millimeters)))
      at = door.side.middle() + door.outward.scale(F64(millimeters))
      for cell in fitted.cells {
        pieces = cell.sides.flat_map(side => geometry.segments(side.points))
        expect pieces.count(piece => piece.is_right_of(at)) % 2 == 0
      }
    }
  }
}

test "a door's path doesn't cross a hole, however small" {
  corridor = "0 0; 56 0; 56 19; 0 19"
  plain = at_full_size(corridor)
  fitted = board.fit(plain, :square, 10)
  expect choose(fitted, plain).entrance.outward.x == -1.0

  // The second lies between the middle of the path and its side, and the third just beside it.
  hole = each("1 2; 1.5 9; 1 17", "1 7; 1.2 7; 1 7.2", "0.5 3; 1.5 3; 1 4.3")
  holed = at_full_size("{corridor}; hole; {hole}")
  expect choose(fitted, holed).entrance.outward.x == 0.0
}

// Every paper has 15 mm free around its frame, before the captions or the 5 mm that can't be
// printed.
test "a sign stays within 15 mm of the picture, however wide its door is" (
  drawn: Scribble,
  shape: Shape,
) {
  set_time_limit(120s)
  outline = drawn.outline()
  for cell_size in [10, 14, 18, 22, 26, 30, 40] {
    doors = choose(board.fit(outline, shape, cell_size), outline) catch :no_room { continue }
    for at in [doors.entrance.sign(), doors.exit.sign()] {
      expect [at.x, at.y].all(middle => -15.0 < middle - 5.2 and middle + 5.2 < 115.0)
    }
  }
}
