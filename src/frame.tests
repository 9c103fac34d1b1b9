// These tests read the pixels of whole plates, and compare them with what happened in the story.
import ./canvas { Color, color }
import ./field
import ./fleet { Hull }
import ./outline { Point, point }
import ./species

const seed = 1960
const count = 300

// No twig of a shrub is farther than this from its root.
const shrub_radius = 13.0

fn Canvas.on_plain(self, cell: Int) -> Color {
  @pixel(plate.plain_left + cell % field.width, plate.plain_top + cell / field.width)
}

fn cells_near(at: Point, radius: F64) -> List<Int> {
  (column, row, span) = (at.x.to_int_clamped(), at.y.to_int_clamped(), radius.to_int_clamped() + 1)
  var cells = List<Int>()
  for y in row - span..=row + span {
    for x in column - span..=column + span {
      if field.has(x, y) and (field.center(field.index(x, y)) - at).length() <= radius {
        cells.push(field.index(x, y))
      }
    }
  }

  cells
}

fn cover(edit is_covered: [Bool], at: Point, radius: F64) {
  for cell in cells_near(at, radius) { is_covered[cell] = true }
}

// A boat's shadow falls a little outside its hull.
fn with_shadow(hull: Hull) -> F64 { F64(hull.kind.reach) * 1.16 + 1.0 }

fn is_rusty(pixel: Color) -> Bool {
  Int(pixel.red) > Int(pixel.blue) + 20 and pixel.red > pixel.green
}

fn is_nearly(a: Color, b: Color) -> Bool {
  [(a.red, b.red), (a.green, b.green), (a.blue, b.blue)].all(((x, y)) => (Int(x) - y).abs() <= 4)
}

fn is_green(pixel: Color) -> Bool { pixel.green > pixel.red and pixel.green > pixel.blue }
fn is_blue(pixel: Color) -> Bool { Int(pixel.blue) > Int(pixel.red) + 40 }

// The cells of water that have land beside them.
fn coast(depths: [Int]) -> List<Int> {
  List
    .filled_by(field.area, cell => cell)
    .filter(cell => depths[cell] > 0 and field.neighbors(cell).any(next => depths[next] == 0))
}

// Every furrow that's in view is rust, and salt that no boat has marked is as white as ever.
fn check_trails(sheet: Canvas, blank: Canvas, tale: Story, is_last: Bool) {
  var is_hidden = List.filled(field.area, false)
  for hull in tale.plain.boats.hulls { cover(edit is_hidden, hull.at.point(), with_shadow(hull)) }
  for shrub in tale.grove.shrubs {
    // It grows upward from its root.
    cover(edit is_hidden, field.center(shrub.cell) - point(0, 4), 10.5)
  }

  if is_last {
    for cell in coast(tale.plain.boats.seabed.depths) {
      cover(edit is_hidden, field.center(cell), 3.0)
    }
  }

  expect is_hidden.count(hidden => hidden) < field.area / 6
  for cell, patch in tale.plain.crust.patches {
    if is_hidden[cell] { continue }
    if patch.cropped == 0 and patch.rust == 0 {
      expect sheet.on_plain(cell) == blank.on_plain(cell)
    }

    if patch.rust >= 100 { expect is_rusty(sheet.on_plain(cell)) }
  }
}

// Each hull is in its kind's color, on top of all else, and lies along its heading.
fn check_boats(sheet: Canvas, tale: Story) {
  for boat in tale.sightings() {
    (at, kind) = (boat.hull.at.point(), boat.hull.kind)
    paint = color(species.rust(kind))
    painted = cells_near(at, F64(kind.reach)).filter(cell => sheet.on_plain(cell) == paint)

    // A skiff that lies exactly between two rows of pixels has a trace of its outline on both.
    is_tinted =
      kind is :skiff and cells_near(at, 1.0).any(cell => is_nearly(sheet.on_plain(cell), paint))
    expect is_tinted or not painted.is_empty()
    expect painted.all(cell => {
      (field.center(cell) - at).cross(boat.heading).abs() < 0.36 * F64(kind.reach)
    })
  }
}

// Returns how many of the grown shrubs were in view.
fn check_shrubs(sheet: Canvas, tale: Story) -> Int {
  var seen = 0
  for shrub in tale.grove.shrubs {
    root = field.center(shrub.cell)
    is_hidden = tale.plain.boats.hulls.any(hull => {
      (hull.at.point() - root).length() < with_shadow(hull) + shrub_radius
    })

    if is_hidden or tale.step - shrub.rooted_at < 500 { continue }
    expect cells_near(root - point(0, 4), 4.0).any(cell => is_green(sheet.on_plain(cell)))
    seen += 1
  }

  seen
}

// Around the plain are the margin and the captions, and nothing else.
fn check_surround(sheet: Canvas, blank: Canvas, step: Int) {
  var expected = copy blank
  margin.draw(edit expected)
  captions.draw_standing(edit expected, seed)
  captions.draw_chapter(edit expected, step)
  for y in 0..plate.height {
    for x in 0..plate.width {
      if field.has(x - plate.plain_left, y - plate.plain_top) { continue }
      expect sheet.pixel(x, y) == expected.pixel(x, y)
    }
  }
}

test "a plate shows the story's trails, boats and shrubs where they are, and nothing else" {
  set_time_limit(120s)
  (blank, standing) = (plate.blank(), background(seed))
  var tale = Story(seed)
  for number in [1, 40, count - 1, count] {
    var sheet = copy standing
    draw(edit sheet, edit tale, story.step_of_frame(number, count))
    expect tale.step == story.step_of_frame(number, count)
    check_trails(sheet, blank, tale, number == count)
    check_boats(sheet, tale)
    expect (check_shrubs(sheet, tale) > 50) == (number > 40)
    check_surround(sheet, blank, tale.step)

    // Only a boat or a shrub may hide a little of the true shore.
    shore_cells = coast(tale.plain.boats.seabed.depths)
    blue = shore_cells.count(cell => is_blue(sheet.on_plain(cell)))
    expect if number == count { blue * 100 >= shore_cells.size * 99 } else { blue == 0 }
  }
}
