// Tests the pages of outlines, holes, marks and walls. soundness.tests says what sound pages are.
import ./board { CellSize, Wall }
import ./drawing { Drawing, KeyLine }
import ./grade { Grade }
import ./outline { End, Outline }
import ./puzzle { Request }
import ./ruler
import ./samples { cat, doughnut, fish, fish_with_eye }
import ./shapes { Sketch, house, on_a4, windows }
import ./soundness {
  covers, expect_gaps_wide, expect_key_marks_route, expect_sound_pages, layout, pencil, rounding,
}
import ./tiling { Shape }

fn puzzle_in(
  points: Str,
  shape: Shape,
  grade: Grade,
  cell_size: CellSize? = none,
  wall: Wall? = none,
) -> Puzzle {
  puzzle.make(on_a4(points), Request { shape, grade, seed: 3, cell_size, wall })
}

fn house_puzzle(shape: Shape, grade: Grade) -> Puzzle { puzzle_in(house, shape, grade) }

fn expect_sound_if_made(
  placed: Outline,
  shape: Shape,
  wanted: Grade,
  seed: Int,
  paper: Paper = :a4,
) {
  // With one cell size, an outline that holds no maze is given up quickly.
  request = Request { shape, grade: wanted, seed, cell_size: [14, 11, 8, 6, 5][Int(wanted)] }
  made = puzzle.make(placed, request) catch _ { return }
  expect_sound_pages(made, wanted, paper)
}

// Checks a sample's pages at every age and in every shape of cell, and returns what they show.
fn sound_sample(file: [u8]) -> Drawing {
  wanted = each(Grade.all)
  made = puzzle_in(file.utf8_lossy(), each(Shape.all), wanted)
  expect_sound_pages(made, wanted)
  Drawing.read(puzzle_page(made, layout))
}

// The house with the boldest wall that's allowed, in cells from 6 to 9 mm and of every shape.
fn boldest_house() -> Puzzle {
  (shape, cell_size) = (each(Shape.all), CellSize(each(6..=9)))

  // The search begins a little above the limit, since each try takes a while.
  share = match shape {
    :square => 1.0
    :hex => 0.67
    :ring => 0.705
  }

  for hundredths in reverse 20..=300 {
    wall = Wall(F64(hundredths) / 100.0)
    if F64(cell_size) * share - wall < pencil { continue }
    return puzzle_in(house, shape, :medium, cell_size, wall) catch :thick_walls(_) { continue }
  }

  panic("the thinnest wall is allowed")
}

type Hundredths = Int where 20 <= it <= 300

// What a page holds

// The tests above read only the paths' points and widths. This one sees a transform, a change of
// color or order, or anything new that could move the maze or cover it.
test "a page holds nothing but its paths and captions" {
  made = house_puzzle(:square, :easy)
  both = """
      viewBox="0 0 210 297" font-family="sans-serif"
      text-anchor="middle" stroke-linecap="round" stroke-linejoin="round">
    <rect width="100%" height="100%" fill="#fff"/>
    <path id="outline" fill="#a5d8e6" fill-rule="evenodd" stroke="#3b8499" stroke-width="0.6"/>
    <path id="floor" fill="#fff"/>
    <path id="doors" fill="#fff" stroke="#fff" stroke-width="0.1"/>
    <path id="walls" fill="none" stroke="#16303a" stroke-width="1"/>
    <path id="arrow" fill="#2f9e44"/>
    <path id="star" fill="#ffd43b" stroke="#16303a" stroke-width="0.4"/>
    """
  expect drawing.without_points(puzzle_page(made, layout)) == """
    <svg xmlns="http://www.w3.org/2000/svg" width="210mm" height="297mm"
    {both}
    <text x="105" y="20" font-size="10">Home</text>
    <text x="105" y="28" font-size="4.5">Go in at the arrow, and find your way to the star.</text>
    <text x="105" y="287" font-size="3">Ages 6-7 · square cells of 10 mm, seed 3</text>
    </svg>

    """
  expect drawing.without_points(key_page(made, layout)) == """
    <svg xmlns="http://www.w3.org/2000/svg" width="105mm" height="148.5mm"
    {both}
    <path id="route" fill="none" stroke="#e03131" stroke-width="3"/>
    <text x="105" y="24" font-size="10">Key: Home</text>
    <text x="105" y="287" font-size="5">Ages 6-7 · square cells of 10 mm, seed 3</text>
    </svg>

    """
}

test "a title can't break the SVG" {
  svg = puzzle_page(house_puzzle(:square, :first), Layout { ..layout, title: "<Cat & dog\u{1}" })
  expect svg.contains(">&lt;Cat &amp; dog\u{fffd}</text>")
}

test "a title in wide characters shrinks to fit the page" {
  // Each of these is as wide as the font is tall.
  title = each("ね", "迷", "🐱").repeat(24)
  svg = caption(:a4, title, 20.0, 10.0).xml()
  size = svg.cut_text(`font-size="`).1 else panic("a caption has a size")
  expect size.cut('"').0.to_float() is some(height) and 24.0 * height <= 170.0
}

// Plain outlines

test "a house's pages are sound, for every age and shape of cell" {
  wanted = each(Grade.all)
  expect_sound_pages(house_puzzle(each(Shape.all), wanted), wanted)
}

test "the fish's rings run on past the star, and only what a child meets before it is graded" {
  made = puzzle.make(on_a4(fish.utf8_lossy()), Request { shape: :ring, grade: :first, seed: 1 })
  expect made.measures().past_exit > 0
  expect_sound_pages(made, :first)
}

test "the star isn't squeezed into a narrow bay, where it would cover a wall" {
  curl = "0 0; 65 0; 65 35; 35 35; 35 135; 135 135; 135 36; 134 36; 134 134; 36 134; 36 36; 90 36;"
    + "90 110; 91 110; 91 35; 73 35; 73 0; 170 0; 170 170; 0 170"
  expect_sound_pages(puzzle_in(curl, :ring, :expert), :expert)
}

test "the star of a wide, slanting door isn't pushed to the edge of the paper" {
  made = puzzle_in("5 0; 170 7; 163 196; 0 196", :ring, :first, 25)
  expect_sound_pages(made, :first)
}

test "any outline's pages are sound" (
  sketch: Sketch,
  shape: Shape,
  wanted: Grade,
  paper: Paper,
  seed: Int,
) {
  set_time_limit(120s)
  expect_sound_if_made(sketch.outline(paper.frame()), shape, wanted, seed, paper)
}

// Holes

test "a house with a window and a keyhole has sound pages" {
  holes = "hole; 35 70; 70 70; 70 100; 35 100; hole; 100 120; 101 121; 100 122"
  made = puzzle_in("{house}; {holes}", each(Shape.all), :medium)
  expect made.outline.holes.size == 2
  expect_sound_pages(made, :medium)
}

test "any outline with holes has sound pages" (
  sketch: Sketch,
  shape: Shape,
  wanted: Grade,
  seed: Int,
) {
  set_time_limit(120s)
  expect_sound_if_made(on_a4(sketch.with_holes()), shape, wanted, seed)
}

// Marks

test "the fish with an eye is solved from its mouth to its tail" {
  set_time_limit(120s)
  seen = sound_sample(fish_with_eye)
  expect seen.holes.size == 1
  expect ruler.centroid(seen.arrow).x < 30.0 and ruler.centroid(seen.star).x > 180.0
}

test "a house's pages are sound, wherever its start and finish are" {
  (one, other) = each(("70 0", "50 85"), ("50 85", "95 120"), ("125 150", "0 60"))
  marks = each("start {one}; finish {other}", "start {other}; finish {one}", "finish {other}")
  made = puzzle_in("{house}; {windows}; {marks}", each(Shape.all), :medium)
  expect_sound_pages(made, :medium)
}

test "a start beside the bay of a letter U has its arrow in the bay" {
  letter = "0 0; 50 0; 50 150; 120 150; 120 0; 170 0; 170 200; 0 200"
  made = puzzle_in("{letter}; start 50 {each(60, 20)}", :square, :medium)
  expect_sound_pages(made, :medium)
  start = made.outline.start else panic("it's marked")
  aside = made.doors.entrance.sign() - start.at
  expect (aside.x - 6.5).abs() < 1e-9 and aside.y.abs() <= 4.0
}

test "a start on the cat's tail has its arrow before the tail, which stays whole" {
  made = puzzle_in("{cat.utf8_lossy()}; start 114 98", :ring, :medium)
  expect_sound_pages(made, :medium)

  // The tail is drawn by lines 15 to 27 of the file.
  seen = Drawing.read(puzzle_page(made, layout))
  expect not covers(seen.strips[0], seen.outline[14..25])
}

test "marks that are close together on the cat each have their own sign" {
  (one, other) = ("112 149", "101 154")
  marks = each("start {one}; finish {other}", "start {other}; finish {one}")
  made = puzzle_in("{cat.utf8_lossy()}; {marks}", :ring, :expert)
  expect_sound_pages(made, :expert)

  seen = Drawing.read(puzzle_page(made, layout))
  start = made.outline.start else panic("it's marked")
  expect (ruler.centroid(seen.arrow) - start.at).length()
    < (ruler.centroid(seen.star) - start.at).length()
}

test "any outline with a mark on its edge has sound pages" (
  sketch: Sketch,
  end: End,
  shape: Shape,
  wanted: Grade,
) {
  set_time_limit(120s)
  expect_sound_if_made(on_a4(sketch.with_mark_on_edge(end)), shape, wanted, 1)
}

// Marks in holes

test "the doughnut has its star in its hole" {
  set_time_limit(120s)
  seen = sound_sample(doughnut)
  expect seen.star.all(side => ruler.is_inside(seen.holes[0], side.from))
}

test "two doors may face each other in a line, each with its sign in its own hole" {
  file = Sketch { kind: :blob, seed: 279829131 }.with_marks()
  made = puzzle.make(on_a4(file), Request { shape: :hex, grade: :medium, seed: 0, cell_size: 6 })
  expect made.doors.entrance.outward.dot(made.doors.exit.outward) == -1.0
  expect_sound_pages(made, :medium)
}

test "the arrow's tip may come close to the edge of its own hole" {
  // The way into the hole is along a crack, whose mouth is just beside the tip.
  hole = "hole; 63 63; 107 63; 107 107; 63 107; 63 87.4; 60 87.4; 60 87; 63 87"
  made = puzzle_in("0 0; 170 0; 170 170; 0 170; {hole}; start 60 87.2", :square, :easy, 10)
  seen = Drawing.read(puzzle_page(made, layout))
  expect covers(seen.arrow, seen.holes[0])
  expect_sound_pages(made, :easy)
}

test "a path into a hole cuts no part of the picture that reaches into that hole" {
  // The hole is a thin arm, a tongue of the picture, and then a room. The cells are all on the
  // left.
  hook = "hole; 100 4; 103 4; 103 164; 107 164; 107 4; 166 4; 166 166; 100 166"
  file = "0 0; 170 0; 170 170; 0 170; {hook}; finish 130 60"
  expect puzzle_in(file, :square, :medium) fails :no_door(:finish, _)
}

test "a start in a twisted hole gets no door across the tint between its loops" {
  file = Sketch { kind: :blob, seed: 5352 }.with_marks()
  expect puzzle_in(file, :hex, :easy, 9) fails :no_door(:start, _)
}

test "any outline with holes and marks has sound pages" (
  sketch: Sketch,
  shape: Shape,
  wanted: Grade,
  seed: Int,
) {
  set_time_limit(120s)
  expect_sound_if_made(on_a4(sketch.with_marks()), shape, wanted, seed)
}

// Walls

test "bold walls stay inside the outline, out of its holes and clear of the signs" {
  marks = each("", "start 70 0; finish 50 85")
  made = puzzle_in("{house}; {windows}; {marks}", each(Shape.all), :easy, 10, 1.9)
  expect Drawing.read(puzzle_page(made, layout)).wall_width == 1.9
  expect_sound_pages(made, :easy)
}

test "the boldest walls leave room for a pencil, and for the key's line" {
  set_time_limit(120s)
  made = boldest_house()
  seen = Drawing.read(puzzle_page(made, layout))
  expect_gaps_wide(seen)

  key = KeyLine.read(key_page(made, layout))
  expect_key_marks_route(key, seen)
  expect key.width >= 1.0
}

test "the key's line keeps its usual width between bold walls, if it fits" {
  made = puzzle_in(house, each(Shape.square, Shape.hex), :medium, 9, 3.0)
  expect KeyLine.read(key_page(made, layout)).width == 2.7
}

test "a thin wall changes nothing on either page but the walls' width and the small print" {
  (file, shape) = ("{house}; {windows}", each(Shape.all))
  (asked, drawn) = each((0.2, "0.2"), (0.754, "0.75"), (0.756, "0.76"), (0.996, "1"), (1.0, "1"))
  usual = puzzle_in(file, shape, :easy, 10)
  thin = puzzle_in(file, shape, :easy, 10, Wall(asked))
  (before, after) = (`"#16303a" stroke-width="1"`, "\"#16303a\" stroke-width=\"{drawn}\"")
  plain = "Ages 6-7 · {shape.name} cells of 10 mm, seed 3"
  named = if drawn == "1" { plain } else { "{plain}, walls {drawn} mm" }
  for (page, usual_page, height) in [
    (puzzle_page(thin, layout), puzzle_page(usual, layout), 3.0),
    (key_page(thin, layout), key_page(usual, layout), 5.0),
  ] {
    // Longer small print may shrink, so the whole caption is replaced.
    (was, now) = (caption(:a4, plain, 287.0, height), caption(:a4, named, 287.0, height))
    expect page == usual_page.replace(before, after).replace(was.xml(), now.xml())
  }
}

test "any outline has sound pages with any wall" (
  sketch: Sketch,
  shape: Shape,
  wanted: Grade,
  seed: Int,
  hundredths: Hundredths,
) {
  set_time_limit(120s)
  wall = Wall(F64(hundredths) / 100.0)

  // The cells are small for the age, or just large enough for the wall. The test's pencil moves in
  // straight strokes, so it needs a little to spare in a ring. The boldest houses have none.
  (share, spare) = match shape {
    :square => (1.0, rounding)
    :hex => (2.0 / 3.0, rounding)
    :ring => (0.677, 0.1)
  }

  needed = ((pencil + wall + spare) / share).ceil().to_int() else panic("it's under 10")
  cell_size = CellSize(max(needed, [14, 9, 6, 5, 5][Int(wanted)]))
  placed = on_a4(sketch.with_marks())
  made = puzzle.make(placed, Request { shape, grade: wanted, seed, cell_size, wall }) catch reason {
    expect reason is not :thick_walls(_)
    return
  }

  expect Drawing.read(puzzle_page(made, layout)).wall_width == wall
  expect_sound_pages(made, wanted)
}
