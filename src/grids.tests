// Plain rectangular grids for tests. Cells are numbered row by row.
import ./maze { Neighbors }

pub type Side = Int where 1 <= it <= 7

pub fn neighbors(columns: Size, rows: Size) -> Neighbors {
  List.filled_by(columns * rows, cell => {
    var found = List<Size>()
    if cell >= columns { found.push(cell - columns) }
    if cell % columns > 0 { found.push(cell - 1) }
    if cell % columns < columns - 1 { found.push(cell + 1) }
    if cell / columns < rows - 1 { found.push(cell + columns) }
    found
  })
}

// The square of each cell's distance from `exit`.
pub fn exit_distances(columns: Size, rows: Size, exit: Size) -> List<Int> {
  List.filled_by(columns * rows, cell => {
    (cell % columns - exit % columns).pow(2) + (cell / columns - exit / columns).pow(2)
  })
}
