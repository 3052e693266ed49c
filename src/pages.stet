// Draws the puzzle page and its key as SVG. Both print well in gray.
import markup
import math { tau }
import unicode
import ./board { usual_wall }
import ./door { Door, seam_width }
import ./geometry { Bounds, Point, point }
import ./outline { Border, edge_width }
import ./puzzle { Puzzle }
import ./tiling { Side }

// Sizes are in millimeters.
pub table Paper | width: F64 | height: F64 {
  a4            | 210.0      | 297.0
  letter        | 215.9      | 279.4
}

// Where the outline may go. The margins hold the text, the arrow and the star.
pub fn Paper.frame(self) -> Bounds {
  Bounds { low: point(20.0, 45.0), high: point(@width - 20.0, @height - 30.0) }
}

pub data Layout { paper: Paper, title: Text }

pub fn puzzle_page(puzzle: Puzzle, layout: Layout) -> Text {
  hint = "Go in at the arrow, and find your way to the star."
  page(layout.paper, 1.0, [
    picture(puzzle),
    caption(layout.paper, layout.title, 20.0, 10.0),
    caption(layout.paper, hint, 28.0, 4.5),
    caption(layout.paper, small_print(puzzle), layout.paper.height - 10.0, 3.0),
  ])
}

// The key is half as wide and half as tall as the puzzle, so four fit on a page.
pub fn key_page(puzzle: Puzzle, layout: Layout) -> Text {
  bends = bends_of(puzzle)
  width = number(route_width(puzzle, bends))
  route: Html = """
    <path id="route" d="{route_path(puzzle, bends)}" fill="none" stroke="#e03131" stroke-width="{width}"/>

    """
  page(layout.paper, 0.5, [
    picture(puzzle),
    route,
    caption(layout.paper, "Key: {layout.title}", 24.0, 10.0),
    caption(layout.paper, small_print(puzzle), layout.paper.height - 10.0, 5.0),
  ])
}

// Tells which key belongs to which puzzle, by giving the options that make the maze again. Other
// walls than the usual ones can give another maze, so it names those too.
fn small_print(puzzle: Puzzle) -> Text {
  cells = "{puzzle.shape.name} cells of {puzzle.board.cell_size} mm"
  drawn = number(puzzle.board.wall_width)
  walls = if drawn == number(usual_wall(puzzle.board.cell_size)) {
    ""
  } else {
    ", walls {drawn} mm"
  }

  "Ages {puzzle.measures().grade().ages} · {cells}, seed {puzzle.seed}{walls}"
}

fn page(paper: Paper, scale: F64, parts: [Html]) -> Text {
  size = point(paper.width, paper.height).scale(scale)
  svg: Html = """
    <svg xmlns="http://www.w3.org/2000/svg" width="{number(size.x)}mm" height="{number(size.y)}mm"
      viewBox="0 0 {number(paper.width)} {number(paper.height)}" font-family="sans-serif"
      text-anchor="middle" stroke-linecap="round" stroke-linejoin="round">
    <rect width="100%" height="100%" fill="#fff"/>
    {parts}</svg>

    """
  svg.xml()
}

// A centered line of text, which shrinks if it would be too long for the page.
fn caption(paper: Paper, text: Str, y: F64, height: F64) -> Html {
  size = number(min(height, paper.frame().size().x / (0.65 * F64(unicode.display_width(text)))))
  """
    <text x="{number(paper.width / 2.0)}" y="{number(y)}" font-size="{size}">{text}</text>

    """
}

// The outline is a tinted silhouette, and the holes and the cells are cut out of it in white.
fn picture(puzzle: Puzzle) -> Html {
  holes = puzzle.outline.holes.map(hole => border_path(hole)).join("")
  silhouette = border_path(puzzle.outline.border) + holes
  floor = puzzle.board.cells.map(cell => closed_path(cell.polygon())).join("")
  paths = closed_path(puzzle.doors.entrance.strip()) + closed_path(puzzle.doors.exit.strip())
  walls = standing_walls(puzzle).map(side => open_path(side.points)).join("")
  wall_width = number(puzzle.board.wall_width)
  """
    <path id="outline" d="{silhouette}" fill="#a5d8e6" fill-rule="evenodd" stroke="#3b8499" stroke-width="{number(edge_width)}"/>
    <path id="floor" d="{floor}" fill="#fff"/>
    <path id="doors" d="{paths}" fill="#fff" stroke="#fff" stroke-width="{number(seam_width)}"/>
    <path id="walls" d="{walls}" fill="none" stroke="#16303a" stroke-width="{wall_width}"/>
    <path id="arrow" d="{arrow(puzzle.doors.entrance)}" fill="#2f9e44"/>
    <path id="star" d="{star(puzzle.doors.exit)}" fill="#ffd43b" stroke="#16303a" stroke-width="0.4"/>

    """
}

// Every side that's neither a passage nor a door, once each.
fn standing_walls(puzzle: Puzzle) -> List<Side> {
  var walls = List<Side>()
  for index, cell in puzzle.board.cells {
    for side in cell.sides {
      is_standing = if puzzle.board.beyond(side) is some(neighbor) {
        index < neighbor and not puzzle.maze.joins(index, neighbor)
      } else {
        side != puzzle.doors.entrance.side and side != puzzle.doors.exit.side
      }

      if is_standing { walls.push(side) }
    }
  }

  walls
}

fn arrow(door: Door) -> Text {
  sideways = door.outward.perpendicular()
  shape = [(1.0, 0.0), (6.0, 3.5), (6.0, 1.3), (11.0, 1.3), (11.0, -1.3), (6.0, -1.3), (6.0, -3.5)]
  closed_path(shape.map(((back, aside)) => door.in_sign_room(back) + sideways.scale(aside)))
}

fn star(door: Door) -> Text {
  closed_path(List.filled_by(10, i => {
    angle = tau * F64(i) / 10.0
    door.sign() + point(angle.sin(), -angle.cos()).scale(if i % 2 == 0 { 5.0 } else { 2.2 })
  }))
}

// The route's way through one cell. It runs between the middles of two openings, and bends toward
// the cell's center.
data Bend { cell: Size, from: Point, to: Point }

fn bends_of(puzzle: Puzzle) -> List<Bend> {
  route = puzzle.maze.route_to(puzzle.maze.exit)
  var bends = List<Bend>(), from = puzzle.doors.entrance.side.middle()
  for step, cell in route {
    opening = if route.get(step + 1) is some(next) {
      puzzle.board.cells[cell].sides.first_where(side => puzzle.board.beyond(side) == next)
        else panic("a passage goes through a shared side")
    } else {
      puzzle.doors.exit.side
    }

    bends.push(Bend { cell, from, to: opening.middle() })
    from = opening.middle()
  }

  bends
}

fn route_path(puzzle: Puzzle, bends: [Bend]) -> Text {
  open_path([puzzle.doors.entrance.in_sign_room(0.0), puzzle.doors.entrance.side.middle()])
    + bends.map(bend => "Q{pair(puzzle.board.cells[bend.cell].center)} {pair(bend.to)}").join("")
    + "L{pair(puzzle.doors.exit.in_sign_room(1.0))}"
}

// The route's line keeps this many millimeters from the walls.
const route_clearance = 0.1

// The line narrows if it would touch a bold wall. It comes nearest to them at the cells' corners.
fn route_width(puzzle: Puzzle, bends: [Bend]) -> F64 {
  var nearest = F64.infinity()
  for bend in bends {
    cell = puzzle.board.cells[bend.cell]
    for step in 0..=32 {
      along = F64(step) / 32.0
      at = bend.from.mix(cell.center, along).mix(cell.center.mix(bend.to, along), along)
      for side in cell.sides { nearest = min(nearest, geometry.distance(at, side.first())) }
    }
  }

  room = 2.0 * (nearest - route_clearance) - puzzle.board.wall_width
  min(F64(puzzle.board.cell_size) * 0.3, room)
}

fn border_path(border: Border) -> Text { closed_path(border.edges.map(edge => edge.from)) }

fn open_path(points: [Point]) -> Text { "M" + points.map(pair).join(" ") }

fn closed_path(points: [Point]) -> Text { open_path(points) + "Z" }

fn pair(at: Point) -> Text { "{number(at.x)},{number(at.y)}" }

fn number(millimeters: F64) -> Text { "{millimeters.round_to(2)}" }
