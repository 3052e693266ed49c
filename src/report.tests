import ./grade { Grade }
import ./puzzle { Miss }
import ./ruler { Line }
import ./tiling { Shape }
import ./shapes

// Whether a number is in the range that some words give, as "2 to 6" or "400 or more".
fn is_in(range: Str, number: Int) -> Bool {
  match range.words().filter_map(word => word.to_int()) {
    [low, high] => low <= number <= high
    [low] => range.contains("or more") and low <= number
    else => panic("a range has one or two numbers")
  }
}

test "a maze that has all that a refusal asks for suits the age, and no other does" {
  wanted = each(Grade.all)
  nothing = Measures { forks: 0, deepest: 0, temptation: 0, past_exit: 0 }
  message = refusal(:unsuitable(Miss { cell_size: 5, cell_count: 2, measures: nothing }), Request {
    shape: :square,
    grade: wanted,
    seed: 1,
  })

  sentence = (message.cut_text("who need ").1 else panic("it says what's needed")).cut('.').0
  listed = sentence.replace(" and ", ",")
  needs = listed.split(',').list()
  for temptation in [0, 29, 30, 79, 80, 179, 180, 399, 400, 9999] {
    for forks in wanted.forks.low - 1..=wanted.forks.high + 1 {
      for deepest in wanted.deepest.low - 1..=wanted.deepest.high + 1 {
        has_all = [("forks", forks), ("dead end", deepest), ("temptation", temptation)].all(
          ((name, number)) => needs.all(need => not need.contains(name) or is_in(need, number))
        )

        expect has_all == Measures { forks, deepest, temptation, past_exit: 0 }.suits(wanted)
      }
    }
  }
}

test "a refusal names the steps past the exit only if there are too many" {
  (age, most) = each((4, 6), (6, 12), (8, 20), (10, 32), (12, 60))
  request = Request { shape: :square, grade: Grade.for_age(age), seed: 1 }
  [at_limit, over] = [most, most + 1].map(past_exit => {
    measures = Measures { forks: 1, deepest: 99, temptation: 99, past_exit }
    refusal(:unsuitable(Miss { cell_size: 5, cell_count: 200, measures }), request)
  }) else panic("there are two lengths")

  expect at_limit.contains("temptation 99. Try another")
  expect over.contains(
    "99. It ran on for {most + 1} steps past the exit, and the most is {most}. Try another"
  )
}

const among_holes = "Left out as too narrow: the space among the holes"

fn distance_to(edges: [Line], at: Point) -> F64 {
  edges.map(edge => edge.distance_to(at)).min() else F64.infinity()
}

// The most, in cell sizes, by which any spot of a grid is one to report: tinted, over three cells
// from every center, and nearest to a hole that no line names. So are all the spots that close to
// it.
fn clearest_empty_spot(made: Puzzle, printed: [Text]) -> F64 {
  var named = ruler.around(made.outline.border.edges.map(edge => edge.from)), unnamed = List<Line>()
  for hole in made.outline.holes {
    is_named = hole.lines.any(line => printed.any(text => text.contains("from line {line} ")))
    edit edges = if is_named { named } else { unnamed }
    edges.extend(ruler.around(hole.edges.map(edge => edge.from)))
  }

  (size, all_edges) = (F64(made.board.cell_size), named + unnamed)
  var most = -F64.infinity()
  for x in 0..170 by 2 {
    for y in 0..170 by 2 {
      at = geometry.point(F64(x) + 1.03, F64(y) + 1.07)
      centers = made.board.cells.map(cell => (cell.center - at).length())
      far = (centers.min() else panic("a maze has cells")) - 3.0 * size
      if far < -size { continue }
      nearer = (distance_to(named, at) - distance_to(unnamed, at)) / 2.0
      tinted = distance_to(all_edges, at) * if ruler.is_inside(all_edges, at) { 1.0 } else { -1.0 }
      most = max(most, min(far, min(nearer, tinted)) / size)
    }
  }

  most
}

test "the report ends with the space among the holes just when there is some" (
  seed: u32,
  shape: Shape,
) {
  set_time_limit(120s)
  request = Request { shape, grade: :easy, seed: 1, cell_size: 10 }
  made = puzzle.make(shapes.at_full_size(shapes.seeded(seed)), request) catch _ { return }
  printed = lines(made)
  expect not printed[..printed.size - 1].has(among_holes)

  // A patch that's half a cell across may not be missed. Every spot is within 0.15 cells of the
  // grid.
  clearest = clearest_empty_spot(made, printed)
  expect if printed.has(among_holes) { clearest > -0.15 } else { clearest < 0.25 }
}
