import ./shapes { Scribble, at_full_size }

test "a rectangle holds every square that fits, in its middle" {
  board = fit(at_full_size("0 0; 56 0; 56 47; 0 47"), :square, 10)
  expect board.cells.size == 5 * 4
  expect geometry.Bounds.of(board.cells.map(cell => cell.center)).center() == point(28.0, 23.5)
}

test "a wall costs cells only if it would cover the outline's edge" {
  // The five squares have 1.5 mm to spare on each side, and the edge's line takes 0.3 of that.
  strip = at_full_size("0 0; 53 0; 53 13; 0 13")
  expect fit(strip, :square, 10, Wall(each(0.2, 1.0, 2.39))).cells.size == 5
  expect fit(strip, :square, 10, 2.41).cells.is_empty()
}

test "rings are centered in a circle" {
  points = List.filled_by(60, i => {
    angle = F64(6 * i).to_radians()
    "{85.0 * angle.cos()} {85.0 * angle.sin()}"
  })

  disc = fit(at_full_size(points.join(";")), :ring, 8).cells[0]
  expect disc.place == (0, 0) and disc.center.length() < 0.001
}

// Whether each cell is in the middle of its ring, if those are 8 mm wide and centered on `hub`.
fn Board.is_around(self, hub: Point) -> Bool {
  @cells.size > 50 and @cells.all(cell => {
    (geometry.distance(cell.center, hub) - 8.0 * (F64(cell.place.0) + 0.2)).abs() < 1e-9
  })
}

test "rings are laid around the finish's hole, even if a neck cuts something off" {
  dumbbell =
    "0 0; 120 0; 120 48; 130 48; 130 10; 170 10; 170 90; 130 90; 130 52; 120 52; 120 100; 0 100"
  holed = "{dumbbell}; hole; 90 80; 95 80; 95 85; hole; 20 20; 44 20; 30 42; 29 42"
  hub = point(32.0, 31.0)
  expect fit(at_full_size("{holed}; finish 22 21"), :ring, 8).is_around(hub)
  expect not fit(at_full_size("{holed}; start 22 21"), :ring, 8).is_around(hub)
}

test "a room beyond a narrow neck is dropped" {
  dumbbell =
    at_full_size("0 0; 60 0; 60 28; 80 28; 80 10; 120 10; 120 50; 80 50; 80 32; 60 32; 60 60; 0 60")
  board = fit(dumbbell, each(Shape.all), 6)
  expect board.cells.size > 40
  expect board.cells.all(cell => cell.center.x < 60.0)
}

test "nothing fits in a sliver, or if the cells are huge" {
  shape = each(Shape.all)
  expect fit(at_full_size("0 0; 100 0; 100 4; 0 4"), shape, 5).cells.is_empty()
  expect fit(at_full_size("0 0; 100 0; 100 90"), shape, Int.max_value()).cells.is_empty()
}

test "cells stay inside any outline, and are connected" (drawn: Scribble, shape: Shape) {
  outline = drawn.outline()
  board = fit(outline, shape, 12)
  for cell in board.cells {
    for side in cell.sides {
      for piece in geometry.segments(side.points) {
        for at in [piece.from, piece.at(0.3), piece.at(0.7)] {
          expect outline.contains(at)
          expect outline.border.edges.all(edge => edge.distance_to(at) >= 1.199)
        }
      }
    }
  }

  joined =
    graph.Graph.of(board.neighbors(), (edges, nexts) => for next in nexts { edges.add(next) })
  expect joined.connected_components().count <= 1
}
