// What the command tells the editor.
import ./door
import ./geometry { Bounds, Point }
import ./grade { Grade, Measures }
import ./left_out
import ./puzzle { Miss, NoPuzzle, Puzzle, Request }

pub fn lines(puzzle: Puzzle) -> List<Text> {
  measures = puzzle.measures()
  route = puzzle.maze.route_to(puzzle.maze.exit)
  var printed: List<Text> = [
    "Maze: {puzzle.maze.size()} {puzzle.shape.name} cells of {puzzle.board.cell_size} mm, "
      + "seed {puzzle.seed}, with {route.size} on the route",
    "Grade: ages {measures.grade().ages} ({describe(measures)})",
  ]
  parts = left_out.find(puzzle.outline, puzzle.board)
  for part in parts {
    border = if part.hole is none { "outline" } else { "hole" }
    printed.push(
      "Left out as too narrow: {part.length.to_fixed(0)} mm of the {border} "
        + "at the {region(part.middle, puzzle.outline.bounds())}, "
        + "from line {part.from_line} to line {part.to_line}"
    )
  }

  if left_out.has_space_among_holes(puzzle.outline, puzzle.board, parts) {
    printed.push("Left out as too narrow: the space among the holes")
  }

  printed
}

const regions: List<List<Text>> = [
  ["top left", "top", "top right"],
  ["left", "middle", "right"],
  ["bottom left", "bottom", "bottom right"],
]

fn region(at: Point, picture: Bounds) -> Text {
  thirds = (at - picture.low).over(picture.size()).scale(3.0)
  regions[thirds.y.to_int_clamped(0, 2)][thirds.x.to_int_clamped(0, 2)]
}

fn describe(measures: Measures) -> Text {
  forks = measures.forks.with_noun("fork", "forks")
  "{forks}, dead ends up to {measures.deepest} deep, temptation {measures.temptation}"
}

pub fn refusal(problem: NoPuzzle, request: Request) -> Text {
  match problem {
    :no_room => "the outline is too narrow everywhere for cells this wide"
    :no_door(end, mark) if mark.hole is none =>
      "no door within {door.reach} mm of the {end.name} on line {mark.line}"
    :no_door(end, mark) => "no room for a door at the {end.name} on line {mark.line}"
    :thick_walls(width) => "walls of {width} mm leave no room for a pencil between them. "
      + "Try a thinner --wall, or a larger --cell-size"
    :unsuitable(miss) => describe_miss(miss, request.grade)
  }
}

fn describe_miss(miss: Miss, wanted: Grade) -> Text {
  upper_end = if wanted.next() is some(older) {
    "to {older.from_temptation - 1}"
  } else {
    "or more"
  }

  overrun = if miss.measures.runs_on_too_far(wanted) {
    "It ran on for {miss.measures.past_exit} steps past the exit, "
      + "and the most is {wanted.deepest.high}. "
  } else {
    ""
  }

  "found no maze for ages {wanted.ages}, who need {wanted.forks.low} to {wanted.forks.high} forks, "
    + "a deepest dead end of {wanted.deepest.low} to {wanted.deepest.high} "
    + "and temptation of {wanted.from_temptation} {upper_end}. "
    + "The best in {miss.cell_count} cells of {miss.cell_size} mm had {describe(miss.measures)}. "
    + overrun
    + "Try another age, seed, cell shape or cell size"
}
