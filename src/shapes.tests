// Outlines for tests.
import ./geometry { Bounds, point }
import ./outline { Outline }

// Places the points, which are separated by semicolons, so that their units are millimeters.
pub fn at_full_size(points: Str) -> Outline {
  corners = outline.parse(points.replace(";", "\n"))
  Outline.place(corners, Bounds.of(corners.map(corner => corner.at)))
}

pub type Coordinate = Int where 0 <= it <= 100

// Any polygon at all in a 100 mm square. It may cross itself, or repeat a point.
pub data Scribble { points: List<(Coordinate, Coordinate)> } where points.size <= 12

pub fn Scribble.text(self) -> Text {
  "0 0\n100 0\n100 100\n" + @points.map(((x, y)) => "{x} {y}\n").join("")
}

pub fn Scribble.outline(self) -> Outline { at_full_size(@text()) }

pub const house = "70 0; 140 60; 125 60; 125 150; 15 150; 15 60; 0 60"
