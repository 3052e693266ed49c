import ./grids

fn corner_to_corner(columns: Size, rows: Size) -> Site {
  exit = columns * rows - 1
  Site {
    neighbors: grids.neighbors(columns, rows),
    entrance: 0,
    exit,
    exit_distances: grids.exit_distances(columns, rows, exit),
  }
}

test "a move closes one passage and opens one" (columns: grids.Side, rows: grids.Side, seed: u32) {
  site = corner_to_corner(columns, rows)
  var rng = random.new(seed)
  var maze = carve(site, edit rng)
  for _ in 0..20 {
    moved = move_wall(site, maze, edit rng) else continue
    var closed = 0, opened = 0
    for cell in 1..maze.size() {
      if not moved.joins(cell, maze.parents[cell]) { closed += 1 }
      if not maze.joins(cell, moved.parents[cell]) { opened += 1 }
    }

    expect closed == 1 and opened == 1
    maze = moved
  }
}

test "adjusting reaches every grade, with nothing hidden past the exit" {
  wanted = each(Grade.all)
  side = [8, 12, 16, 22, 28][Int(wanted)]
  site = corner_to_corner(side, side)
  var rng = random.new(each(1, 2))
  maze = adjust(site, carve(site, edit rng), wanted, 20_000, edit rng)
  expect site.measure(maze).suits(wanted)
  expect not maze.parents.has(maze.exit)
}

test "a corridor can't be adjusted, and is still a maze" {
  site = corner_to_corner(9, 1)
  var rng = random.new(1)
  maze = adjust(site, carve(site, edit rng), :first, 100, edit rng)
  expect site.measure(maze) == Measures { forks: 0, deepest: 0, temptation: 0, past_exit: 0 }
}

test "an adjusted maze keeps long passages, with few dead ends" {
  site = corner_to_corner(24, 24)
  var rng = random.new(each(1, 2, 3))
  maze = adjust(site, carve(site, edit rng), :medium, 20_000, edit rng)

  // Nearly a third of the cells are dead ends in a maze whose walls were moved at random.
  expect dead_ends(maze) * 5 < maze.size()
}
