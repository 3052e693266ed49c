// The outer wall of a board, where its doors can be.
import ./board { Board }
import ./door { is_on_rim }
import ./geometry { Point, Segment }
import ./tiling { Side }

// The sides that have no cell beyond them, each with the number of its own cell.
pub type Rim = List<(Size, Side)>

pub fn rim_of(board: Board) -> Rim {
  claim every outer in result { is_on_rim(board, outer.0, outer.1) }

  var rim = Rim()
  for number, cell in board.cells {
    for side in cell.sides {
      if board.beyond(side) is none { rim.push((number, side)) }
    }
  }

  rim
}

// Whether a side of the rim, other than the `opening`, crosses any of the lines.
pub fn is_blocked(rim: Rim, opening: Side, lines: [Segment]) -> Bool {
  rim.any(((_, wall)) => wall != opening and lines.any(line => blocks(wall, line)))
}

fn blocks(wall: Side, line: Segment) -> Bool {
  geometry.segments(wall.points).any(piece => line.crossing(piece) is not none)
}

// Whether a side of the rim, other than the `opening`, is closer to a point than `distance`.
pub fn has_wall_near(rim: Rim, opening: Side, at: Point, distance: F64) -> Bool {
  rim.any(((_, wall)) => {
    wall != opening
      and geometry.segments(wall.points).any(piece => piece.distance_to(at) < distance)
  })
}
