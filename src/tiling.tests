import ./geometry { distance }

const area = Bounds { low: point(0.0, 0.0), high: point(150.0, 120.0) }

fn sample(shape: Shape) -> List<Cell> { cells(shape, 5.0, point(41.3, 30.7), area) }

test "neighbors share exactly one side, point for point" {
  all = sample(each(Shape.all))
  by_place = Map.of(all, cell => (cell.place, cell))
  expect by_place.size == all.size
  for cell in all {
    for side in cell.sides {
      if by_place.get(side.beyond) is some(neighbor) {
        expect neighbor.sides.filter(back => back.beyond == cell.place).map(back => back.points)
          == [side.points.reversed()]
      } else {
        expect not area.grown(-8.0).overlaps(Bounds.of([cell.center]))
      }
    }
  }
}

test "a cell's sides are long enough, and go clockwise round its center with no gap" {
  for cell in sample(each(Shape.all)) {
    for i, side in cell.sides {
      expect distance(side.first(), side.last()) >= 3.333
      expect side.last() == cell.sides[(i + 1) % cell.sides.size].first()
      expect (side.first() - cell.center).cross(side.last() - cell.center) > 0.0
    }
  }
}

test "a cell's narrowest gap is its shortest side, unless it tapers" {
  expect sample(:square).all(cell => (cell.narrowest_gap() - 5.0).abs() < 1e-9)
  expect sample(:hex).all(cell => (cell.narrowest_gap() - 10.0 / 3.0).abs() < 1e-9)

  // The second ring's middle corners are 13.5 mm out, and 15 degrees round from its straight sides.
  for cell in sample(:ring) {
    expect cell.narrowest_gap() >= 3.333
    if cell.place.0 == 2 {
      expect (cell.narrowest_gap() - 13.5 * (pi / 12.0).sin()).abs() < 1e-9
    }
  }
}

test "each shape has about as many cells as squares would" {
  expect 600 <= sample(each(Shape.all)).size <= 780
}

test "rings double their cells as they grow" {
  expect [0, 1, 2, 3, 5, 6, 10, 11].map(cell_count) == [1, 6, 12, 24, 24, 48, 48, 96]
}
