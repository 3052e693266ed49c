// A door: its opening, the path that leads from it, and the room for its arrow or star.
import ./board { Board }
import ./edge_tree { Edge }
import ./geometry { Bounds, Point, Segment }
import ./outline { Mark, Outline, edge_width, touching }
import ./tiling { Side }

// An open side of a cell, with a straight path from it to the outside of the outline, or to a hole.
pub data Door {
  cell: Size,
  side: Side,
  // The index of the hole that it opens into.
  hole: Size? = none,
  // A step of 1 mm away from the cell.
  outward: Point,
  // How far the path runs before it's clear of the outline, or in its hole.
  path_length: F64,
  // How far from the door the room for its sign begins. That's the end of the path, unless the path
  // is so wide and slanting that it runs on beside the sign, or it stops short of a second part of
  // the picture.
  sign_offset: F64,
}

// The point in line with the door that's this far into the room for its sign.
pub fn Door.in_sign_room(self, distance: F64) -> Point {
  @side.middle() + @outward.scale(@sign_offset + distance)
}

// The sign, which is the arrow or the star, is drawn within `sign_radius` of this point.
pub fn Door.sign(self) -> Point { @in_sign_room(sign_center) }

pub const sign_center = 6.5
pub const sign_radius = 5.5

// The white strip runs this many millimeters past the end of the path, to clear the edge's line.
pub const strip_overrun = 1.0

// The corners of the white strip from a door across the silhouette, and just past its edge.
pub fn Door.strip(self) -> List<Point> {
  across = @outward.scale(@path_length + strip_overrun)
  @side.points + [@side.last() + across, @side.first() + across]
}

// The strip is drawn with a line this wide round it, so that no seam shows.
pub const seam_width = 0.1

// A strip that's this far from an edge doesn't cover its line.
pub const edge_clearance = (edge_width + seam_width) / 2.0

// Whether the strip or the sign would cover any edge that `counts` passes, as it's drawn.
pub fn Door.covers(self, outline: Outline, counts: fn(Edge) -> Bool) -> Bool {
  corners = @strip()
  sides = geometry.sides_of(corners)
  sign = @sign()
  area = Bounds.of(corners + [sign]).grown(sign_radius)
  outline.tree.within(area).any(edge => {
    counts(edge)
      and (edge.line.reaches(sides, edge_clearance) or edge.line.distance_to(sign) < sign_radius)
  })
}

// How far it is to the end of the path, or to the room for the sign if that's farther.
pub fn Door.length(self) -> F64 { max(@path_length, @sign_offset) }

// The path and the sign are within `half_width` of this line.
fn Door.center_line(self) -> Segment {
  Segment { from: @side.middle(), to: @side.middle() + @outward.scale(@length() + sign_center) }
}

fn Door.half_width(self) -> F64 {
  max(geometry.distance(@side.middle(), @side.first()), sign_radius)
}

// Two doors' paths and signs keep this many millimeters apart. If they met, a child could get from
// the arrow to the star without going into the maze.
const spacing = 1.0

fn Door.is_apart_from(self, other: Door) -> Bool {
  not @center_line().is_within(@half_width() + other.half_width() + spacing, other.center_line())
}

pub fn Door.can_lead_to(self, exit: Door) -> Bool { @cell != exit.cell and @is_apart_from(exit) }

// A door is only as near as the farther of its opening and its sign.
pub fn Door.distance_from(self, mark: Mark) -> F64 {
  max(geometry.distance(@side.middle(), mark.at), geometry.distance(@sign(), mark.at))
}

// Whether the sign is nearer one mark than the other. A tie that rounding has tipped isn't nearer.
pub fn Door.is_nearer(self, mark: Mark, other: Mark) -> Bool {
  geometry.distance(@sign(), mark.at) < geometry.distance(@sign(), other.at) - touching
}

// How far an outside door may be from its mark, in millimeters.
pub const reach = 30.0

pub fn Door.serves(self, mark: Mark) -> Bool {
  @hole == mark.hole and (@hole is not none or @distance_from(mark) <= reach + touching)
}

// Whether the door is a side of its own cell, with no cell beyond it.
pub spec fn Door.is_on(self, board: Board) -> Bool { is_on_rim(board, @cell, @side) }

pub spec fn is_on_rim(board: Board, cell: Size, side: Side) -> Bool {
  cell < board.cells.size
    and (any own in board.cells[cell].sides { identical(own, side) })
    and board.beyond(side) is none
}

// Whether the door is where the editor asked: in her mark's hole, or else outside, with both its
// opening and its sign within 30 mm of the mark. With no mark, it leads outside.
pub spec fn Door.is_at(self, wanted: Mark?) -> Bool {
  mark = wanted else return @hole is none
  if mark.hole is some(hole) { return @hole == hole }
  @hole is none
    and geometry.distance(@side.middle(), mark.at) <= 30.0 + 1e-9
    and geometry.distance(@sign(), mark.at) <= 30.0 + 1e-9
}
